// What fits, and what stays in view, in windows of many sizes.
import test_tabs { BoundingBox, BrowserTab, css, wait }
import ./helpers {
  is_inside, open_at, open_game, open_phone, pick, pixel, play_runs, point_to, raise_ripple,
  send_roller, skip_demo, text_of, win_first_floe, window_sizes,
}
import ./paint/camera { Camera }
import ./rules/floe { Floe }
import ./rules/helpers as rules { Run, slides_the_pup, slow_trio, tips_the_pup_last }
import ./rules/lane { Lane }

with test_tabs

fn layout_fault(tab: BrowserTab) -> Text? {
  card = tab.bounding_box(css(".notice"))
  sea = tab.bounding_box(css("canvas"))
  crate_top = sea.y + sea.height * 0.4 - 22.0
  if card.x + card.width > sea.x and card.y + card.height > crate_top { return "it hides water" }
  if card.y + card.height > sea.y + sea.height { return "it hides the controls" }
  if sea.width < 240.0 or sea.height < 150.0 { return "the sea is too small" }
  if tab.overflows_horizontally(css("html")) { return "the page is too wide" }
  none
}

fn opening_fault(tab: BrowserTab, floe: Floe) -> Text? {
  card = tab.bounding_box(css(".notice"))
  sea = tab.bounding_box(css("canvas"))

  // Each figure's place, how far it reaches to its left, and how high it stands, all in meters.
  // Figures are drawn up to 1.3 times too large, and never at less than 8 pixels a meter. The crate
  // gets 0.4 m to spare, which makes 26 pixels on a phone.
  across = sea.width / 86.0
  meter = max(max(across, 8.0), min(1.3 * across, 1.2 * 0.6 * sea.height / 22.6))
  for (name, place, reach, top) in [
    ("orca", 24.0, 4.1, 2.0),
    ("floe", 72.0, 1.04 * F64(floe.width) / 2_000.0, 0.7),
    ("crate", 72.0, 1.0, 3.3),
  ] {
    is_beside = card.x + card.width <= sea.x + max(0.0, place * across - reach * meter)
    is_above = card.y + card.height <= sea.y + sea.height * 0.4 - top * meter
    if not is_beside and not is_above { return "it hides the {name}" }
  }

  cut_off_fault(tab)
}

fn cut_off_fault(tab: BrowserTab) -> Text? {
  card = tab.bounding_box(css(".notice"))
  for part in tab.bounding_boxes(css(".notice :is(button, label)")) {
    if not is_inside(part, card) { return "a control is cut off" }
  }

  if not is_inside(tab.bounding_box(css(".notice h2")), card) { return "its title is cut off" }
  none
}

// A pup that has fallen off the left of its ice reaches 2 m farther, drawn at up to 1.3 times that.
// The card has to be clear of that whole column of sky, since a wave can lift it high.
fn pup_fault(tab: BrowserTab, floe: Floe) -> Text? {
  edge = F64(try floe.pup_place) / 1_000.0 - 2.05
  card = tab.bounding_box(css(".notice"))
  sea = tab.bounding_box(css("canvas"))
  is_beside = card.x + card.width <= sea.x + (edge - 2.0 * 1.3) * sea.width / 86.0
  if is_beside or card.y + card.height <= sea.y { none } else { "it hides the pup" }
}

test "the page fits a phone either way up, and the card leaves the crate in view" {
  (width, height) = each((360, 700), (800, 380))
  tab = open_phone(width, height)
  tab.tap("Dive")
  tab.tap("Surface")
  tab.tap("Skip ahead")
  expect not tab.overflows_horizontally(css("html"))
  footer = tab.bounding_box(css("main > footer"))
  expect footer.y + footer.height <= F64(height) + 0.5

  card = tab.bounding_box(css(".notice"))
  (x, y) = pixel(tab, 72.0, 0.0)
  sea = tab.bounding_box(css("canvas"))
  expect card.x + card.width < sea.x + x - 40.0 or card.y + card.height < sea.y + y - 22.0
}

test "in a window of any size, the opening card can be used, and hides nothing that it speaks of" {
  set_time_limit(120s)
  floe = each(Floe.all)

  // A mouse gets more words, so it's tried too, at the floe that has the most.
  has_mouse = floe == :dawn and each(false, true)
  tab = if has_mouse { open_game() } else { open_phone(375, 553) }
  pick(tab, floe)
  for (width, height) in window_sizes() {
    tab.resize(width, height)
    fault = layout_fault(tab) else opening_fault(tab, floe) else pup_fault(tab, floe) else "none"
    expect (width, height, fault) == (width, height, "none")
  }
}

test "in a window of any size, the card leaves all of the replay's water in view" {
  set_time_limit(120s)
  tab = open_phone(375, 553)
  match each("win", "loss", "demo") {
    "win" => win_first_floe(tab)
    "loss" => {
      raise_ripple(tab)
      send_roller(tab, 1s)
    }
    else => skip_demo(tab)
  }

  for (width, height) in window_sizes() {
    tab.resize(width, height)
    expect (width, height, layout_fault(tab)) == (width, height, none)
  }
}

// These slide both the crate and the pup, and are too weak, so they get the most words.
const wordiest_loss: List<Run> = slow_trio[..2].list() + [(Lane.roller, 12_000, 9_400)]

test "in a window of any size, the longest cards leave the water and the pup in view" {
  set_time_limit(120s)
  (floe, runs) = each(
    (Floe.hush, wordiest_loss),
    (Floe.aurora, wordiest_loss),
    (Floe.nursery, slides_the_pup),
    (Floe.nursery, tips_the_pup_last),
  )

  tab = open_at(floe)
  play_runs(tab, runs)
  var faults = List<Text>()
  for (width, height) in window_sizes() + [(1_279, 700), (1_280, 700), (1_279, 821)] {
    tab.resize(width, height)
    fault = layout_fault(tab) else pup_fault(tab, floe) else cut_off_fault(tab) else continue
    faults.push("{width}x{height} {fault}")
  }

  expect faults.join("; ") == ""
}

test "in a window of any size, the longest hint is above a pup that's afloat on all five waves" {
  set_time_limit(120s)
  tab = open_at(:hush)
  tab.click("Dive")
  point_to(tab, 20.0, 18.6)
  wait(3s)
  expect text_of(tab, ".hint") == "Nothing can catch a wave from this deep. Start higher up."
  for (width, height) in window_sizes() {
    tab.resize(width, height)
    (hint, sea) = (tab.bounding_box(css(".hint")), tab.bounding_box(css("canvas")))
    pup_top = sea.y + Camera(sea.width, sea.height, pup_place: 52_000).y_of_height(4_250 + 900)
    expect (width, height, hint.y + hint.height <= pup_top) == (width, height, true)
  }
}

fn strip_fault(tab: BrowserTab, width: Int, height: Int) -> Text? {
  window = BoundingBox { x: 0.0, y: 0.0, width: F64(width), height: F64(height) }
  targets = ["Start over", css(".air progress"), css(".air span"), "Surface", "Hold to push"]
  parts = targets.map(target => tab.bounding_box(target))
  for i, part in parts {
    if not is_inside(part, window) { return "{targets[i]} is cut off" }
    if parts[..i].any(other => other.overlaps(part)) { return "{targets[i]} overlaps another" }
  }

  (start_over, air_bar, push) = (parts[0], parts[1], parts[4])
  if air_bar.width < 60.0 { return "the air's bar is too short" }
  if push.x - (start_over.x + start_over.width) < 120.0 { return "it's too near Hold to push" }
  none
}

test "on a phone, Start over leaves room for the air, and is well away from Hold to push" {
  set_time_limit(120s)
  tab = open_phone(375, 553)
  tab.tap("Dive")
  for (width, height) in window_sizes() + [(479, 700), (480, 700)] {
    tab.resize(width, height)
    expect (width, height, strip_fault(tab, width, height)) == (width, height, none)
  }
}

fn is_white(tab: BrowserTab, x: F64, y: F64) -> Bool {
  color = tab.color_at(css("canvas"), x, y)
  color.r + color.g + color.b == 3 * 255
}

// Finds the white label over `place`, by the ends that its words leave bare. It may be 4 px out.
fn label_box(tab: BrowserTab, place: F64) -> BoundingBox? {
  sea = tab.bounding_box(css("canvas"))
  x = sea.width * place / 86.0
  rows = List
    .filled_by((sea.height / 8.0).to_int_clamped(0, 500), i => F64(i) * 8.0)
    .filter(y => [x - 57.0, x + 57.0].all(end => is_white(tab, end, y)))
  middle = ((try rows.first()) + (try rows.last())) / 2.0
  BoundingBox { x: sea.x + x - 64.0, y: sea.y + middle - 13.0, width: 128.0, height: 26.0 }
}

test "the card doesn't cover the label of a meeting that's far short of the floe" {
  set_time_limit(120s)
  tab = open_game()
  play_runs(tab, [(:ripple, 24_000, 1_000), (:chop, 28_000, 3_000)])
  expect text_of(tab, ".summary").starts_with("Two waves met 32 m short of the floe")
  place = 39.8
  for (width, height) in [
    (1_280, 720), (1_000, 700), (1_920, 700), (1_000, 821), (761, 821), (375, 553),
  ] {
    tab.resize(width, height)
    wait(200ms)
    card = tab.bounding_box(css(".notice"))
    label = label_box(tab, place) else panic("there's no label at {width} by {height}")
    is_clear = label.x >= card.x + card.width or label.y >= card.y + card.height
    expect (width, height, is_clear) == (width, height, true)
    expect is_inside(label, tab.bounding_box(css("canvas")))
  }
}

test "a label that the card leaves alone stays above the water" {
  tab = open_game()
  win_first_floe(tab)
  wait(200ms)
  label = label_box(tab, 72.3) else panic("there's no label")
  expect label.y + label.height < tab.bounding_box(css("canvas")).y + pixel(tab, 72.0, 0.0).1
}
