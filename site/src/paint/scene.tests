// These read the canvas, and compare it with a dive that's played here. Where each thing should be
// is worked out without any of the code that paints it.
import test_tabs { BrowserTab, css, wait }
import ../helpers { hold_key, is_colored, open_game, pixel, point_to, raise_ripple, send_roller }
import ../rules/coach { plan_for }
import ../rules/dive { Controls }
import ../rules/floe { Floe }
import ../rules/helpers as rules { hold, played }
import ../rules/lane { Lane }
import ../rules/wave { Wave }

with test_tabs

// How the canvas shows the sea: where the floe's place and calm water are, and the pixels in a
// meter across, up and down.
data Sight { floe_x: F64, calm_y: F64, across: F64, up: F64, down: F64 }

fn whole_sea(tab: BrowserTab) -> Sight {
  (floe_x, calm_y) = pixel(tab, 72.0, 0.0)
  across = floe_x / 72.0
  Sight { floe_x, calm_y, across, up: 1.3 * across, down: pixel(tab, 0.0, 1.0).1 - calm_y }
}

// As the set arrives, the camera shows 17 m from top to bottom, with nothing enlarged.
fn close_up(tab: BrowserTab) -> Sight {
  box = tab.bounding_box(css("canvas"))
  meter = box.height / 17.0
  Sight {
    floe_x: box.width * 0.6,
    calm_y: box.height * 0.56,
    across: meter,
    up: meter,
    down: meter,
  }
}

fn meters(length: Int) -> F64 { F64(length) / 1_000.0 }

fn place_under(sight: Sight, x: F64) -> Int {
  72_000 + ((x - sight.floe_x) / sight.across * 1_000.0).to_int_clamped(-72_000, 72_000)
}

fn open_demo(floe: Floe) -> BrowserTab {
  tab = open_game()
  tab.click("Floes")
  tab.click(css(".floes b", text: floe.title))
  tab.click("Show me")
  tab
}

fn seek(tab: BrowserTab, time: Time) {
  tab.type("Replay time", "{time}")
  wait(100ms)
}

table look_of(lane: Lane) -> (F64, (Int, Int, Int)) {
  :ripple => (4.2, (255, 228, 102))
  :chop   => (7.8, (255, 160, 90))
  :roller => (11.4, (255, 122, 168))
  :surge  => (15.0, (195, 162, 255))
  :swell  => (18.6, (102, 240, 192))
}

// A line is smoothed, so it may be at its full color only in the next row.
fn has_line(tab: BrowserTab, x: F64, y: F64, rgb: (Int, Int, Int)) -> Bool {
  [0.0, -1.0, 1.0].any(rows => is_colored(tab, (x, y + rows), rgb))
}

// The replay also lays each wave over the surface, where its line hides whatever is behind it.
fn is_overlaid(sight: Sight, waves: [Wave], time: Time, spot: (F64, F64)) -> Bool {
  place = place_under(sight, spot.0)
  waves.any(wave => {
    line = sight.calm_y - meters(wave.height_at(place, time)) * sight.up
    (wave.crest_at(time) - place).abs() < wave.lane.length and (line - spot.1).abs() < 2.0
  })
}

// Reads across the sea every 32 pixels, and lists each line that isn't where it should be.
fn misplaced_lines(tab: BrowserTab, waves: [Wave], time: Time) -> List<Text> {
  sight = whole_sea(tab)
  var misplaced = List<Text>()
  for column in 4..40 {
    x = F64(column * 32)
    place = place_under(sight, x + 0.5)
    rises = waves.map(wave => meters(wave.height_at(place, time)) * sight.up)
    for i, wave in waves {
      (depth, rgb) = look_of(wave.lane)
      if not has_line(tab, x, sight.calm_y + depth * sight.down - rises[i], rgb) {
        misplaced.push("{wave.lane.name} at {place}")
      }
    }

    y = sight.calm_y - rises.sum()
    if not has_line(tab, x, y, (242, 253, 255)) and not is_overlaid(sight, waves, time, (x, y)) {
      misplaced.push("surface at {place}")
    }
  }

  misplaced
}

test "the replay draws all five waves, and a surface that's their sum" {
  waves = played(:aurora, plan_for(:aurora)).sea.waves
  expect waves.size == 5
  tab = open_demo(:aurora)
  tab.click("Skip ahead")

  // The swell is half grown at the first of these, and the crests are together at the last.
  for time in [11_950, 17_000, 21_150] {
    seek(tab, time)
    expect misplaced_lines(tab, waves, time) == []
  }
}

test "the replay draws no line for a lane that she didn't use" {
  tab = open_game()
  raise_ripple(tab)
  send_roller(tab, 2_900ms)
  seek(tab, 0)
  shown = Lane.all.filter(lane => {
    (depth, rgb) = look_of(lane)
    (x, y) = pixel(tab, 50.0, depth)
    has_line(tab, x, y, rgb)
  })

  expect shown == [Lane.ripple, :roller]
}

// The pixel that's `run` pixels along the ice from its middle, and `above` meters over its
// waterline. The ice lies along the line through the water under its two halves.
fn on_floe(sight: Sight, dive: Dive, time: Time, run: F64, above: F64) -> (F64, F64) {
  quarter = dive.floe.width / 4
  left = meters(dive.sea.height_at(72_000 - quarter, time)) * sight.up
  right = meters(dive.sea.height_at(72_000 + quarter, time)) * sight.up
  lean = (right - left).atan2(meters(2 * quarter) * sight.across)
  rise = above * sight.up
  (
    sight.floe_x + run * lean.cos() - rise * lean.sin(),
    sight.calm_y - (left + right) / 2.0 - run * lean.sin() - rise * lean.cos(),
  )
}

// Lists each part of the floe and the crate that isn't where it should be at this time.
fn misplaced_parts(tab: BrowserTab, sight: Sight, dive: Dive, time: Time) -> List<Text> {
  quarter = meters(dive.floe.width / 4) * sight.across
  crate = meters(dive.frame_at(time).crate.offset) * sight.across
  snow = (255, 255, 255)
  dark_wood = (124, 63, 26)
  parts: List<(Str, F64, F64, (Int, Int, Int))> = [
    ("the snow on the left", -quarter, 0.45, snow),
    ("the snow on the right", quarter, 0.45, snow),
    ("the crate's middle", crate, 1.35, dark_wood),
    ("the crate's top left", crate - 0.66 * sight.up, 2.01, dark_wood),
    ("the crate's top right", crate + 0.66 * sight.up, 2.01, dark_wood),
  ]

  var misplaced = List<Text>()
  for (name, run, above, rgb) in parts {
    spot = on_floe(sight, dive, time, run, above)
    if not is_colored(tab, spot, rgb) and not is_overlaid(sight, dive.sea.waves, time, spot) {
      misplaced.push("{name} at {time}")
    }
  }

  misplaced
}

test "in the replay, each floe tilts with the water, and its crate slides down it" {
  floe = each(Floe.dawn, :dusk, :aurora)
  dive = played(floe, plan_for(floe))
  last = (dive.crate_fell_at else panic("the coach should win")) / 50 * 50 - 50
  expect dive.frame_at(last - 700).crate.offset == 0 and dive.frame_at(last).crate.offset > 2_000

  tab = open_demo(floe)
  tab.click("Skip ahead")
  for time in [0, last - 1_400, last - 700, last - 200, last] {
    seek(tab, time)
    expect misplaced_parts(tab, whole_sea(tab), dive, time) == []
  }
}

// Plays a ripple and half a roller, which is a little early, both here and on the page.
fn rock_without_winning(tab: BrowserTab) -> Dive {
  raise_ripple(tab)
  point_to(tab, 20.0, 11.4)
  wait(2_600ms)
  hold_key(tab, "space", 600ms)
  tab.click("Surface")

  var dive = Dive(:dawn)
  hold(edit dive, Controls { x: 24_000, depth: 4_200 }, 1_000)
  hold(edit dive, Controls { x: 24_000, depth: 4_200, is_pushing: true }, 1_300)
  hold(edit dive, Controls { x: 20_000, depth: 11_400 }, 2_600)
  hold(edit dive, Controls { x: 20_000, depth: 11_400, is_pushing: true }, 600)
  dive.come_up()
  while not dive.is_over() { dive.step(Controls { x: 20_000, depth: 11_400 }) }

  dive
}

test "a crate that slides one way and then the other is drawn so, in the dive and in its replay" {
  tab = open_game()
  dive = rock_without_winning(tab)
  times = [16_000, 16_300, 17_100, 17_400]
  offsets = times.map(time => dive.frame_at(time).crate.offset)
  expect offsets[1] > 400 and offsets[3] < -2_000 and not dive.is_won()

  var now = 5_500
  for time in times {
    wait(Duration.from_ms(time - now))
    now = time
    expect misplaced_parts(tab, close_up(tab), dive, time) == []
  }

  tab.click("Skip ahead")
  for time in times {
    seek(tab, time)
    expect misplaced_parts(tab, whole_sea(tab), dive, time) == []
  }
}
