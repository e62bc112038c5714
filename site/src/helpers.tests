import test_tabs { BoundingBox, BrowserTab, css, open_blank_tab, open_tab, wait }
import ./rules/floe { Floe }
import ./rules/helpers as rules { Run }

// Ten frames a second is the slowest rate at which the game keeps real time.
pub fn open_game() -> BrowserTab {
  tab = open_tab("/")
  tab.set_frame_rate(10)
  wait(200ms)
  tab
}

pub fn open_at(floe: Floe) -> BrowserTab {
  tab = open_game()
  pick(tab, floe)
  tab
}

pub fn open_phone(width: Int, height: Int, browser: Str = "tab") -> BrowserTab {
  tab = open_blank_tab(browser: browser)
  tab.add_touch_screen()
  tab.resize(width, height)
  tab.visit("/")
  tab.set_frame_rate(10)
  wait(200ms)
  tab
}

pub fn pick(tab: BrowserTab, floe: Floe) {
  tab.click("Floes")
  pick_from_list(tab, floe)
}

pub fn pick_from_list(tab: BrowserTab, floe: Floe) { tab.click(css(".floes b", text: floe.title)) }

// After a win, the card's first button is for the next floe.
pub fn dive_button(tab: BrowserTab) -> Text {
  if tab.is_visible("Play again") { "Play again" } else { css(".notice .primary") }
}

// Brings her up, and skips to the replay.
pub fn end_dive(tab: BrowserTab) {
  tab.click("Surface")
  tab.click("Skip ahead")
}

pub fn lose_dive(tab: BrowserTab) {
  tab.click(dive_button(tab))
  end_dive(tab)
}

pub fn skip_demo(tab: BrowserTab) {
  tab.click("Show me")
  tab.click("Skip ahead")
}

pub fn text_of(tab: BrowserTab, selector: Str) -> Text { tab.texts(css(selector)).join(" | ") }

// The stars at all of the floes together.
pub fn count_stars(tab: BrowserTab) -> Int {
  tab.click("Floes")
  count = tab.count(css(".best .earned"))
  tab.click("Close")
  count
}

// The fewest breaths at each floe, which is blank where it hasn't been won.
pub fn bests(tab: BrowserTab) -> List<Text> {
  tab.click("Floes")
  texts = tab.texts(css(".best"))
  tab.click("Close")
  texts
}

// The count in the header, and then the best at each floe that has been won.
pub fn counts(tab: BrowserTab) -> Text {
  ([text_of(tab, ".breaths")] + bests(tab).filter(best => not best.is_empty())).join(", best ")
}

pub fn is_inside(part: BoundingBox, whole: BoundingBox) -> Bool {
  whole.x <= part.x
    and whole.y <= part.y
    and part.x + part.width <= whole.x + whole.width
    and part.y + part.height <= whole.y + whole.height
}

// Whether this part of the open dialog can be seen without scrolling.
pub fn is_in_dialog(tab: BrowserTab, selector: Str) -> Bool {
  part = tab.bounding_box(css(selector))
  part.y >= 0.0 and is_inside(part, tab.bounding_box(css("dialog")))
}

// Where a place and a depth, in meters, are on the canvas when it shows the whole sea. This is
// worked out here, so that it checks the camera.
pub fn pixel(tab: BrowserTab, place: F64, depth: F64) -> (F64, F64) {
  box = tab.bounding_box(css("canvas"))
  (box.width * place / 86.0, box.height * (0.4 + 0.6 * depth / 22.6))
}

pub fn point_to(tab: BrowserTab, place: F64, depth: F64) {
  (x, y) = pixel(tab, place, depth)
  tab.point_at(css("canvas"), x, y)
}

pub fn is_orca_at(tab: BrowserTab, place: F64, depth: F64) -> Bool {
  (x, y) = pixel(tab, place, depth)
  color = tab.color_at(css("canvas"), x, y)
  color.g < 35 and color.b < 50
}

pub fn hold_key(tab: BrowserTab, key: Str, time: Duration) {
  tab.key_down(key)
  wait(time)
  tab.key_up(key)
}

pub fn is_colored(tab: BrowserTab, at: (F64, F64), rgb: (Int, Int, Int)) -> Bool {
  color = tab.color_at(css("canvas"), at.0, at.1)
  (color.r - rgb.0).abs() + (color.g - rgb.1).abs() + (color.b - rgb.2).abs() < 40
}

// Dives, and raises a whole ripple from 24 m, one second in. It's due 15.7 s after that.
pub fn raise_ripple(tab: BrowserTab) {
  tab.press("enter")
  wait(1s)
  hold_key(tab, "space", 1_300ms)
}

// Follows the ripple with a whole roller from 20 m, which is on time if it starts 2.9 s after this
// is called.
pub fn raise_roller(tab: BrowserTab, after: Duration) {
  point_to(tab, 20.0, 11.4)
  wait(after)
  tab.pointer_down()
  wait(1_300ms)
  tab.pointer_up()
}

// Raises that roller, and skips to the replay.
pub fn send_roller(tab: BrowserTab, after: Duration) {
  raise_roller(tab, after)
  end_dive(tab)
}

// Dives at First light, and leaves her under with a set on its way that will win.
pub fn raise_winning_set(tab: BrowserTab) {
  raise_ripple(tab)
  raise_roller(tab, 2_900ms)
}

pub fn win_first_floe(tab: BrowserTab) {
  raise_winning_set(tab)
  end_dive(tab)
}

// Whether the surface on the first floe's sea is within 0.15 m of `height` at `place`. There, the
// air is redder than the water.
pub fn is_surface_at(tab: BrowserTab, place: F64, height: F64) -> Bool {
  (x, calm) = pixel(tab, place, 0.0)
  meter = 1.3 * pixel(tab, 1.0, 0.0).0
  above = tab.color_at(css("canvas"), x, calm - (height + 0.15) * meter)
  below = tab.color_at(css("canvas"), x, calm - (height - 0.15) * meter)
  above.r > 120 and below.r < 120
}

// Dives, makes each run whole at its place and time, and presses Surface. Returns the time by then.
pub fn make_runs(tab: BrowserTab, runs: [Run]) -> Int {
  tab.set_frame_rate(20)
  wait(200ms)
  tab.click(dive_button(tab))
  var now = 0
  for (lane, place, start) in runs {
    point_to(tab, F64(place) / 1_000.0, F64(lane.middle()) / 1_000.0)
    wait(Duration.from_ms(start - now))
    hold_key(tab, "space", 1_250ms)
    now = start + 1_250
  }

  if tab.is_visible("Surface") { tab.click("Surface") }
  tab.set_frame_rate(10)
  now
}

// Makes those runs, and skips to the replay.
pub fn play_runs(tab: BrowserTab, runs: [Run]) {
  _ = make_runs(tab, runs)
  tab.click("Skip ahead")
}

// These lie on each side of the style sheet's breakpoints, and at real phones'.
pub fn window_sizes() -> List<(Int, Int)> {
  heights = [320, 380, 520, 521, 568, 699, 700, 820, 821]
  [320, 375, 568, 760, 761, 999, 1_000, 1_920]
      .flat_map(width => heights.map(height => (width, height)))
      .filter(((width, height)) => width + height >= 880)
    + [(375, 553), (800, 380)]
}
