import test_tabs { BrowserTab, css, wait }
import ./helpers { open_phone, pixel, text_of }

with test_tabs

// The thumb is finger 1. It stays down while finger 2 taps.
fn rest_thumb(tab: BrowserTab, place: Str) {
  if place != "sea" { return tab.finger_down(place, 20.0, 10.0) }
  (x, y) = pixel(tab, 20.0, 4.2)
  tab.finger_down(css("canvas"), x, y)
}

fn second_tap(tab: BrowserTab, button: Str) {
  tab.finger_down(button, 15.0, 15.0, finger: 2)
  tab.finger_up(finger: 2)
}

fn open_dive() -> BrowserTab {
  tab = open_phone(800, 380)
  tab.tap("Dive")
  wait(1s)
  tab
}

test "a second finger starts over, with a thumb on the sea or on Hold to push" {
  set_time_limit(120s)
  tab = open_dive()
  for (place, breaths) in [("sea", "1 breath"), ("Hold to push", "2 breaths")] {
    rest_thumb(tab, place)
    wait(500ms)
    second_tap(tab, "Start over")
    expect text_of(tab, ".air span") == "30.0 s" and text_of(tab, ".breaths") == breaths
    wait(1s)
    tab.finger_up()
    wait(500ms)
    expect tab.count(css(".raised")) == 0 and text_of(tab, ".breaths") == breaths
  }

  rest_thumb(tab, "Hold to push")
  wait(300ms)
  expect tab.texts(css(".raised b")) == ["Ripple"]
}

test "a second finger's tap on Surface brings her up, and doesn't skip ahead too" {
  tab = open_dive()
  rest_thumb(tab, "Hold to push")
  wait(500ms)
  second_tap(tab, "Surface")
  tab.finger_up()
  wait(2s)
  expect text_of(tab, ".breaths") == "1 breath" and tab.is_visible("Skip ahead")
}

test "a second finger opens the list of floes, which stays open as both lift" {
  tab = open_dive()
  rest_thumb(tab, "sea")
  second_tap(tab, "Floes")
  expect tab.count(css(".floes")) == 1
  tab.finger_up()
  wait(500ms)
  expect tab.count(css(".floes")) == 1
}

// This presses each kind of control, in a dive, a demo, a dialog and a replay. One that answered
// twice would undo itself, take two breaths, or press the button that comes in its place.
const tour: List<Text> = [
  "Dive", "Turn sound off", "Turn sound on", "How to play", "Close", "Floes", "Close", "Start over",
  "Surface", "Skip ahead", "Pause", "Timing rings", "Show me", "Skip ahead", "Dive", "Floes",
  ".floes button:nth-child(2)", "Show me", "Start over",
]

// What the other fingers do during a tap.
type Company = stays | comes_late | leaves_early | comes_and_goes | slides | is_two_more

fn tap_in_company(tab: BrowserTab, target: Str, company: Company) {
  rest = css(if tab.count(css("dialog")) > 0 { "dialog" } else { "canvas" })
  if company is :stays | :leaves_early | :is_two_more { tab.finger_down(rest, 8.0, 40.0) }
  if company == :is_two_more { tab.finger_down(rest, 8.0, 140.0, finger: 3) }

  // Off the sea, the browser takes over a finger that slides.
  if company == :slides {
    strip = if tab.count(css("dialog")) > 0 { rest } else { css(".waves") }
    tab.finger_down(strip, 8.0, 15.0)
    tab.finger_move(strip, 108.0, 15.0)
  }

  tab.finger_down(target, 10.0, 10.0, finger: 2)
  if company is :comes_late | :comes_and_goes { tab.finger_down(rest, 8.0, 40.0) }
  if company is :leaves_early | :comes_and_goes { tab.finger_up() }
  tab.finger_up(finger: 2)
  if company is not :leaves_early | :comes_and_goes { tab.finger_up() }
  if company == :is_two_more { tab.finger_up(finger: 3) }
}

test "whatever other fingers do, a tap does just what a click does" {
  set_time_limit(120s)
  company = each([none] + Company.all.map(it => some(it)))
  tapped = open_phone(800, 380)
  clicked = open_phone(800, 380, browser: "other")
  for label in tour {
    target = if label.starts_with(".") { css(label) } else { label }
    if company is some(others) {
      tap_in_company(tapped, target, others)
    } else {
      tapped.tap(target)
    }

    clicked.click(target)
    expect (label, tapped.screen()) == (label, clicked.screen())
  }
}

test "a finger that slides off any button of a dive, or is interrupted, isn't a tap" {
  set_time_limit(120s)
  tab = open_dive()
  has_thumb = each(false, true)
  before = tab.screen()
  for button in ["Floes", "Turn sound off", "How to play", "Start over", "Surface"] {
    for ending in ["just off", "far off", "off and back", "interrupted"] {
      if has_thumb { rest_thumb(tab, "sea") }
      tab.finger_down(button, 4.0, 15.0, finger: 2)
      if ending == "interrupted" {
        tab.cancel_touch()
      } else {
        tab.finger_move(button, -4.0, 15.0, finger: 2)
        if ending != "just off" { tab.finger_move(css("canvas"), 400.0, 120.0, finger: 2) }
        if ending == "off and back" { tab.finger_move(button, 15.0, 15.0, finger: 2) }
        tab.finger_up(finger: 2)
        if has_thumb { tab.finger_up() }
      }

      expect (button, ending, tab.screen()) == (button, ending, before)
    }
  }
}

test "a second finger dismisses the notice that saving failed" {
  tab = open_dive()
  tab.set_storage_full(true)
  rest_thumb(tab, "sea")
  second_tap(tab, "Start over")
  expect tab.is_visible("Dismiss")
  second_tap(tab, "Dismiss")
  expect not tab.is_visible("Dismiss") and text_of(tab, ".breaths") == "1 breath"
}

test "fingers that scroll or pinch the list of floes choose none of them" {
  tab = open_phone(568, 320)
  tab.tap("Floes")
  (left, right) = (css(".floes button:nth-child(2)"), css(".floes button:nth-child(3)"))
  tab.finger_down(left, 80.0, 80.0)
  tab.finger_down(right, 80.0, 80.0, finger: 2)
  if each("scroll", "pinch") == "scroll" {
    top = tab.bounding_box(left).y
    for _ in 0..2 {
      tab.finger_move(left, 80.0, 40.0)
      tab.finger_move(right, 80.0, 40.0, finger: 2)
    }

    expect tab.bounding_box(left).y < top
  } else {
    tab.finger_move(left, 30.0, 80.0)
    tab.finger_move(right, 130.0, 80.0, finger: 2)
  }

  tab.finger_up(finger: 2)
  tab.finger_up()
  expect tab.count(css(".floes")) == 1
}

test "taps go on working under a thumb whose own button has gone" {
  tab = open_dive()
  rest_thumb(tab, "Hold to push")
  for button in ["Surface", "Skip ahead", "Dive again", "Start over"] { second_tap(tab, button) }

  tab.finger_up()
  tab.tap("Start over")
  expect text_of(tab, ".breaths") == "3 breaths"
}

test "a second finger pushes until it lifts, wherever the first rests or has slid" {
  tab = open_dive()
  (rest, y) = each((css("canvas"), 115.0), (css("h1"), 10.0), (css(".waves"), 10.0))
  tab.finger_down(rest, 100.0, y)
  if each("rests", "slides") == "slides" { tab.finger_move(rest, 200.0, y) }
  tab.finger_down("Hold to push", 15.0, 15.0, finger: 2)
  wait(300ms)
  expect text_of(tab, ".hint") == "Keep holding until the dial is full."
  tab.finger_up(finger: 2)
  wait(200ms)
  expect text_of(tab, ".hint") == "This lane is spent. Go deeper for a faster wave."
}

// Only the mouse can hold an emulated button in its pressed look, as a real finger does.
test "a button that shrinks as it's pressed still takes the tap" {
  tab = open_dive()
  width = tab.bounding_box("Start over").width
  rest_thumb(tab, "sea")
  tab.finger_down("Start over", 15.0, 15.0, finger: 2)
  tab.hover("Start over")
  tab.pointer_down()
  wait(500ms)
  expect tab.bounding_box("Start over").width < width
  tab.finger_up(finger: 2)
  expect text_of(tab, ".breaths") == "1 breath"
}
