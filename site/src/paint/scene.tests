// These read the canvas, and compare it with a dive that's played here. Where each thing should be
// is worked out without any of the code that paints it.
import test_tabs { BrowserTab, css, open_blank_tab, open_tab, wait }
import ../helpers {
  end_dive, hold_key, is_colored, is_surface_at, make_runs, open_at, open_game, pixel, play_runs,
  point_to, raise_ripple, send_roller, win_first_floe,
}
import ../rules/coach { plan_for }
import ../rules/dive { Controls }
import ../rules/floe { Floe }
import ../rules/helpers as rules { dive_of, hold, played, slides_the_pup, tips_the_pup_first }
import ../rules/lane { Lane }
import ../rules/wave { Wave }

with test_tabs

// How the canvas shows the sea: where the floe's place and calm water are, and the pixels in a
// meter across, up and down.
pub data Sight { floe_x: F64, calm_y: F64, across: F64, up: F64, down: F64 }

pub fn whole_sea(tab: BrowserTab) -> Sight {
  (floe_x, calm_y) = pixel(tab, 72.0, 0.0)
  across = floe_x / 72.0
  Sight { floe_x, calm_y, across, up: 1.3 * across, down: pixel(tab, 0.0, 1.0).1 - calm_y }
}

// As the set arrives, the camera shows 17 m from top to bottom, with nothing enlarged.
fn close_up(tab: BrowserTab) -> Sight {
  box = tab.bounding_box(css("canvas"))
  meter = box.height / 17.0
  Sight {
    floe_x: box.width * 0.6,
    calm_y: box.height * 0.56,
    across: meter,
    up: meter,
    down: meter,
  }
}

fn meters(length: Int) -> F64 { F64(length) / 1_000.0 }

fn place_under(sight: Sight, x: F64) -> Int {
  72_000 + ((x - sight.floe_x) / sight.across * 1_000.0).to_int_clamped(-72_000, 72_000)
}

fn open_demo(floe: Floe) -> BrowserTab {
  tab = open_at(floe)
  tab.click("Show me")
  tab
}

fn seek(tab: BrowserTab, time: Time) {
  tab.type("Replay time", "{time}")
  wait(100ms)
}

table look_of(lane: Lane) -> (F64, (Int, Int, Int)) {
  :ripple => (4.2, (255, 228, 102))
  :chop   => (7.8, (255, 160, 90))
  :roller => (11.4, (255, 122, 168))
  :surge  => (15.0, (195, 162, 255))
  :swell  => (18.6, (102, 240, 192))
}

// A line is smoothed, so it may be at its full color only in the next row.
fn has_line(tab: BrowserTab, x: F64, y: F64, rgb: (Int, Int, Int)) -> Bool {
  [0.0, -1.0, 1.0].any(rows => is_colored(tab, (x, y + rows), rgb))
}

// The replay also lays each wave over the surface, where its line hides whatever is behind it.
fn is_overlaid(sight: Sight, waves: [Wave], time: Time, spot: (F64, F64)) -> Bool {
  place = place_under(sight, spot.0)
  waves.any(wave => {
    line = sight.calm_y - meters(wave.height_at(place, time)) * sight.up
    (wave.crest_at(time) - place).abs() < wave.lane.length and (line - spot.1).abs() < 2.0
  })
}

// Lines are read every 32 pixels across the canvas, clear of the labels on its left.
const columns_read = List.filled_by(36, i => F64(i + 4) * 32.0)

// Lists each place where a wave's own line isn't where it should be.
fn misplaced_layers(tab: BrowserTab, sight: Sight, waves: [Wave], time: Time) -> List<Text> {
  var misplaced = List<Text>()
  for wave in waves {
    (depth, rgb) = look_of(wave.lane)
    for x in columns_read {
      rise = meters(wave.height_at(place_under(sight, x + 0.5), time)) * sight.up
      if not has_line(tab, x, sight.calm_y + depth * sight.down - rise, rgb) {
        misplaced.push("{wave.lane.name} at {x}")
      }
    }
  }

  misplaced
}

// Lists each column where the surface isn't the sum of these waves.
pub fn misplaced_surface(tab: BrowserTab, sight: Sight, waves: [Wave], time: Time) -> List<F64> {
  columns_read.filter(x => {
    sum = waves.sum(wave => wave.height_at(place_under(sight, x + 0.5), time))
    y = sight.calm_y - meters(sum) * sight.up
    not has_line(tab, x, y, (242, 253, 255)) and not is_overlaid(sight, waves, time, (x, y))
  })
}

test "the replay draws all five waves, and a surface that's their sum" {
  waves = played(:aurora, plan_for(:aurora)).sea.waves
  expect waves.size == 5
  tab = open_demo(:aurora)
  tab.click("Skip ahead")

  // The swell is half grown at the first of these, and the crests are together at the last.
  for time in [11_950, 17_000, 21_150] {
    seek(tab, time)
    expect misplaced_layers(tab, whole_sea(tab), waves, time) == []
    expect misplaced_surface(tab, whole_sea(tab), waves, time) == []
  }
}

test "the dive itself has a surface that's the sum of all five waves" {
  set_time_limit(120s)
  waves = played(:aurora, plan_for(:aurora)).sea.waves
  tab = open_demo(:aurora)
  wait(14s)
  expect misplaced_surface(tab, whole_sea(tab), waves, 14_000) == []
  wait(7s)
  expect misplaced_surface(tab, close_up(tab), waves, 21_000) == []
}

test "the replay draws no line for a lane that she didn't use" {
  tab = open_game()
  win_first_floe(tab)
  seek(tab, 0)
  shown = Lane.all.filter(lane => {
    (depth, rgb) = look_of(lane)
    (x, y) = pixel(tab, 50.0, depth)
    has_line(tab, x, y, rgb)
  })

  expect shown == [Lane.ripple, :roller]
}

// The pixel that's `run` pixels along the ice from its middle, and `above` meters over its
// waterline. The ice lies along the line through the water under its two halves.
fn on_floe(
  sight: Sight,
  dive: Dive,
  time: Time,
  run: F64,
  above: F64,
  is_pups: Bool = false,
) -> (F64, F64) {
  (middle, quarter) = if is_pups { (56_000, 1_000) } else { (72_000, dive.floe.width / 4) }
  left = meters(dive.sea.height_at(middle - quarter, time)) * sight.up
  right = meters(dive.sea.height_at(middle + quarter, time)) * sight.up
  lean = (right - left).atan2(meters(2 * quarter) * sight.across)
  rise = above * sight.up
  (
    sight.floe_x + meters(middle - 72_000) * sight.across + run * lean.cos() - rise * lean.sin(),
    sight.calm_y - (left + right) / 2.0 - run * lean.sin() - rise * lean.cos(),
  )
}

// Lists each part of the floe and the crate that isn't where it should be at this time.
pub fn misplaced_parts(tab: BrowserTab, sight: Sight, dive: Dive, time: Time) -> List<Text> {
  quarter = meters(dive.floe.width / 4) * sight.across
  crate = meters(dive.crate.offset_at(time)) * sight.across
  snow = (255, 255, 255)
  dark_wood = (124, 63, 26)
  parts: List<(Str, F64, F64, (Int, Int, Int))> = [
    ("the snow on the left", -quarter, 0.45, snow),
    ("the snow on the right", quarter, 0.45, snow),
    ("the crate's middle", crate, 1.35, dark_wood),
    ("the crate's top left", crate - 0.66 * sight.up, 2.01, dark_wood),
    ("the crate's top right", crate + 0.66 * sight.up, 2.01, dark_wood),
  ]

  var misplaced = List<Text>()
  for (name, run, above, rgb) in parts {
    spot = on_floe(sight, dive, time, run, above)
    if not is_colored(tab, spot, rgb) and not is_overlaid(sight, dive.sea.waves, time, spot) {
      misplaced.push("{name} at {time}")
    }
  }

  misplaced
}

test "in the replay, each floe tilts with the water, and its crate slides off it" {
  set_time_limit(120s)
  floe = each(Floe.dawn, :dusk, :aurora)
  dive = played(floe, plan_for(floe))
  last = (dive.crate.fell_at else panic("the coach should win")) / 50 * 50 - 50
  expect dive.crate.offset_at(last - 700) == 0 and dive.crate.offset_at(last) > 2_000

  tab = open_demo(floe)
  tab.click("Skip ahead")
  for time in [0, last - 1_400, last - 700, last - 200, last] {
    seek(tab, time)
    expect misplaced_parts(tab, whole_sea(tab), dive, time) == []
  }

  expect not has_sunken_crate(tab, floe)
  seek(tab, last + 3_000)
  expect has_sunken_crate(tab, floe)
}

// Looks for orange wood in the water, from 4 m down, and just past the floe's right end.
fn has_sunken_crate(tab: BrowserTab, floe: Floe) -> Bool {
  sight = whole_sea(tab)
  for across in 0..8 {
    for down in 0..8 {
      x = sight.floe_x + meters(floe.width / 2) * sight.across + F64(across) * 0.6 * sight.up
      y = sight.calm_y + (4.0 + F64(down) * 0.6) * sight.up
      if is_colored(tab, (x, y), (217, 128, 58)) { return true }
    }
  }

  false
}

// Plays a ripple and half a roller, which is a little early, both here and on the page.
fn rock_without_winning(tab: BrowserTab) -> Dive {
  raise_ripple(tab)
  point_to(tab, 20.0, 11.4)
  wait(2_600ms)
  hold_key(tab, "space", 600ms)
  tab.click("Surface")

  var dive = Dive(:dawn)
  hold(edit dive, Controls { x: 24_000, depth: 4_200 }, 1_000)
  hold(edit dive, Controls { x: 24_000, depth: 4_200, is_pushing: true }, 1_300)
  hold(edit dive, Controls { x: 20_000, depth: 11_400 }, 2_600)
  hold(edit dive, Controls { x: 20_000, depth: 11_400, is_pushing: true }, 600)
  dive.come_up()
  while not dive.is_over() { dive.step(Controls { x: 20_000, depth: 11_400 }) }

  dive
}

test "a crate that slides one way and then the other is drawn so, in the dive and in its replay" {
  tab = open_game()
  dive = rock_without_winning(tab)
  times = [16_000, 16_300, 17_100, 17_400]
  offsets = times.map(time => dive.crate.offset_at(time))
  expect offsets[1] > 400 and offsets[3] < -2_000 and not dive.is_won()

  var now = 5_500
  for time in times {
    wait(Duration.from_ms(time - now))
    now = time
    expect misplaced_parts(tab, close_up(tab), dive, time) == []
  }

  tab.click("Skip ahead")
  for time in times {
    seek(tab, time)
    expect misplaced_parts(tab, whole_sea(tab), dive, time) == []
  }
}

test "the replay shows the orca where she was, on each run" {
  dive = played(:dawn, plan_for(:dawn))
  tab = open_demo(:dawn)
  tab.click("Skip ahead")
  sight = whole_sea(tab)

  // Her white chin is 2.5 m ahead of her middle, which is under the crest that she's raising.
  chins = dive.sea.waves.map(wave => {
    (x, y) = pixel(tab, meters(wave.crest_at(wave.born + 1_000)), look_of(wave.lane).0)
    (x + 2.5 * sight.up, y + 0.6 * sight.up)
  })

  for run, wave in dive.sea.waves {
    seek(tab, (wave.born + 1_000) / 50 * 50)
    expect chins.map(chin => is_colored(tab, chin, (244, 249, 251))) == [run == 0, run == 1]
  }
}

test "a meeting that's short of the floe is marked where it was" {
  tab = open_game()
  raise_ripple(tab)
  send_roller(tab, 2s)

  // The roller starts near 20.1 m, and 20.1 + 4.504 (t - 4.3) = 24 + 3.06 (t - 1) when t is 14.0.
  tab.click("Go to the meeting")
  wait(100ms)
  expect tab.texts(css(".readout span"))[0] == "14.0 s"

  // That's at 63.7 m, and the beam is 2.4 m wide.
  reds = [62.0, 62.9, 64.5, 65.4, 72.0].map(place => {
    (x, y) = pixel(tab, place, 17.0)
    tab.color_at(css("canvas"), x, y).r
  })

  expect reds.map(red => red > 25) == [false, true, true, false, false]
}

const pup_coat = (214, 203, 184)

fn pup_offset(dive: Dive, time: Time) -> Int {
  dive.pup?.offset_at(time) else panic("there's no pup")
}

// How the nursery's pup looks on its ice, going by its back, and by the red mark of its fright.
pub fn pup_on_ice(tab: BrowserTab, sight: Sight, dive: Dive, time: Time) -> Str {
  run = meters(pup_offset(dive, time)) * sight.across
  back = on_floe(sight, dive, time, run, 1.0, is_pups: true)
  mark = on_floe(sight, dive, time, run + 0.05 * sight.up, 2.1, is_pups: true)
  if not has_line(tab, back.0, back.1, pup_coat) { return "gone" }
  if is_colored(tab, mark, (255, 59, 48)) { "startled" } else { "asleep" }
}

test "the replay has the pup where it was, startled as it slides and asleep otherwise" {
  set_time_limit(120s)
  dive = dive_of(:nursery, slides_the_pup)
  times = List.filled_by(dive.now / 50, i => i * 50)
  farthest = times.max_by(time => pup_offset(dive, time).abs()) else panic("no times")
  expect pup_offset(dive, farthest).abs() > 800

  tab = open_at(:nursery)
  play_runs(tab, slides_the_pup)
  for (time, look) in [(0, "asleep"), (farthest, "startled"), (20_000, "asleep")] {
    seek(tab, time)
    expect (time, pup_on_ice(tab, whole_sea(tab), dive, time)) == (time, look)
  }
}

// Whether the pup's head is above the water, just past the right end of its ice.
fn is_pup_afloat(tab: BrowserTab, sight: Sight, dive: Dive, time: Time) -> Bool {
  x = sight.floe_x - 13.956 * sight.across + 1.1 * sight.up
  water = sight.calm_y - meters(dive.sea.height_at(place_under(sight, x), time)) * sight.up
  [0.5, 0.6, 0.7, 0.8].any(
    height => is_colored(tab, (x - 0.3 * sight.up, water - height * sight.up), pup_coat)
  )
}

test "a pup that has fallen bobs beside its floe, and is back on it for the next dive" {
  set_time_limit(120s)
  dive = dive_of(:nursery, tips_the_pup_first)
  tab = open_at(:nursery)
  wait(Duration.from_ms(15_000 - make_runs(tab, tips_the_pup_first)))

  // Here the close-up runs from 14 m left of the pup to 12.8 m right of the crate.
  box = tab.bounding_box(css("canvas"))
  meter = box.width / 42.8
  near = Sight {
    floe_x: 30.0 * meter,
    calm_y: box.height * 0.56,
    across: meter,
    up: meter,
    down: meter,
  }

  expect is_pup_afloat(tab, near, dive, 15_000)
    and pup_on_ice(tab, near, Dive(:nursery), 0) == "gone"

  tab.click("Skip ahead")
  for (time, is_afloat) in [(5_000, false), (16_500, true)] {
    seek(tab, time)
    expect is_pup_afloat(tab, whole_sea(tab), dive, time) == is_afloat
  }

  tab.click("Dive again")
  wait(200ms)
  expect pup_on_ice(tab, whole_sea(tab), Dive(:nursery), 0) == "asleep"
}

test "the page opens on a calm sea under a morning sky" {
  tab = open_tab("/")
  wait(100ms)
  waterline = tab.bounding_box(css("canvas")).height * 0.4
  for x in [20.0, 550.0, 800.0] {
    expect tab.color_at(css("canvas"), x, waterline - 4.0).r > 200
    expect tab.color_at(css("canvas"), x, waterline + 4.0).r < 120
  }
}

test "the crate is drawn on the ice until it falls" {
  tab = open_game()
  (x, y) = pixel(tab, 72.0, 0.0)
  middle = (x - 7.0, y - 1.35 * 1.3 * pixel(tab, 1.0, 0.0).0)
  expect is_colored(tab, middle, (217, 128, 58))
  win_first_floe(tab)
  tab.press_in("Replay time", "end")
  wait(200ms)
  expect not is_colored(tab, middle, (217, 128, 58))
  tab.press_in("Replay time", "home")
  wait(200ms)
  expect is_colored(tab, middle, (217, 128, 58))
}

test "the surface has the same crests and troughs in the dive and in its replay" {
  tab = open_game()
  raise_ripple(tab)
  wait(3_700ms)

  // Six seconds in, the crest is at 39.3 m. It's read a little to one side of its tag.
  shape = [(30.0, 0.0), (36.3, -0.27), (38.7, 0.36), (42.3, -0.27), (50.0, 0.0)]
  for (place, height) in shape { expect is_surface_at(tab, place, height) }

  end_dive(tab)
  tab.type("Replay time", "6000")
  wait(200ms)
  for (place, height) in shape { expect is_surface_at(tab, place, height) }
}

test "the tilt dial's needle leans the way that the floe does" {
  tab = open_blank_tab()
  tab.set_reduced_motion(true)
  tab.visit("/")
  tab.set_frame_rate(10)
  wait(200ms)
  raise_ripple(tab)
  tab.click("Surface")

  // At 16.2 s the floe leans 13° to the right. With less motion, the camera hasn't moved.
  wait(13_900ms)
  (x, calm) = pixel(tab, 72.0, 0.0)
  pivot = calm - 6.2 * 1.3 * pixel(tab, 1.0, 0.0).0 - 14.0
  expect is_colored(tab, (x + 23.0 * 0.232, pivot - 23.0 * 0.973), (255, 255, 255))
}

test "the replay draws each wave in its color, where its speed had taken it" {
  tab = open_game()
  win_first_floe(tab)
  tab.type("Replay time", "10000")
  wait(200ms)

  // A meter of height is drawn as 1.3 meters across.
  meter = 1.3 * pixel(tab, 1.0, 0.0).0
  ripple = pixel(tab, 24.0 + 9.0 * 3.06, 4.2)
  roller = pixel(tab, 20.0 + 4.8 * 4.504, 11.4)
  expect is_colored(tab, (ripple.0, ripple.1 - 0.45 * meter), (255, 228, 102))
  expect is_colored(tab, (roller.0, roller.1 - 0.8 * meter), (255, 122, 168))

  // At the meeting, the surface is as high as the two together.
  tab.click("Go to the meeting")
  wait(200ms)
  (x, calm) = pixel(tab, 72.0, 0.0)
  expect is_colored(tab, (x, calm - 1.25 * meter), (242, 253, 255))
  expect tab.color_at(css("canvas"), x, pixel(tab, 72.0, 17.0).1).r
    > tab.color_at(css("canvas"), x - 40.0, pixel(tab, 72.0, 17.0).1).r + 15
}
