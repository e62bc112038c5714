import test_tabs { BrowserTab, css, wait }
import ./helpers { open_phone, pixel, text_of }

with test_tabs

// The thumb is finger 1. It stays down while finger 2 taps.
fn rest_thumb(tab: BrowserTab, place: Str) {
  if place != "sea" { return tab.finger_down(place, 20.0, 10.0) }
  (x, y) = pixel(tab, 20.0, 4.2)
  tab.finger_down(css("canvas"), x, y)
}

fn second_tap(tab: BrowserTab, button: Str) {
  tab.finger_down(button, 15.0, 15.0, finger: 2)
  tab.finger_up(finger: 2)
}

fn open_dive() -> BrowserTab {
  tab = open_phone(800, 380)
  tab.tap("Dive")
  wait(1s)
  tab
}

test "a second finger starts over, with a thumb on the sea or on Hold to push" {
  set_time_limit(120s)
  tab = open_dive()
  for (place, breaths) in [("sea", "1 breath"), ("Hold to push", "2 breaths")] {
    rest_thumb(tab, place)
    wait(500ms)
    second_tap(tab, "Start over")
    expect text_of(tab, ".air span") == "30.0 s" and text_of(tab, ".breaths") == breaths
    wait(1s)
    tab.finger_up()
    wait(500ms)
    expect tab.count(css(".raised")) == 0 and text_of(tab, ".breaths") == breaths
  }

  rest_thumb(tab, "Hold to push")
  wait(300ms)
  expect tab.texts(css(".raised b")) == ["Ripple"]
}

test "a second finger's tap on Surface brings her up, and doesn't skip ahead too" {
  tab = open_dive()
  rest_thumb(tab, "Hold to push")
  wait(500ms)
  second_tap(tab, "Surface")
  tab.finger_up()
  wait(2s)
  expect text_of(tab, ".breaths") == "1 breath" and tab.is_visible("Skip ahead")
}

test "a second finger opens the list of floes, which stays open as both lift" {
  tab = open_dive()
  rest_thumb(tab, "sea")
  second_tap(tab, "Floes")
  expect tab.count(css(".floes")) == 1
  tab.finger_up()
  wait(500ms)
  expect tab.count(css(".floes")) == 1
}
