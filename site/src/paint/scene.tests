// These read the canvas, and compare it with a dive that's played here. Where each thing should be
// is worked out without any of the code that paints it.
import test_tabs { BrowserTab, css, wait }
import ../helpers { is_colored, open_game, pixel, raise_ripple, send_roller }
import ../rules/coach { plan_for }
import ../rules/floe { Floe }
import ../rules/helpers as rules { played }
import ../rules/lane { Lane }
import ../rules/wave { Wave }

with test_tabs

// How the canvas shows the sea: where the floe's place and calm water are, and the pixels in a
// meter across, up and down.
data Sight { floe_x: F64, calm_y: F64, across: F64, up: F64, down: F64 }

fn whole_sea(tab: BrowserTab) -> Sight {
  (floe_x, calm_y) = pixel(tab, 72.0, 0.0)
  across = floe_x / 72.0
  Sight { floe_x, calm_y, across, up: 1.3 * across, down: pixel(tab, 0.0, 1.0).1 - calm_y }
}

fn meters(length: Int) -> F64 { F64(length) / 1_000.0 }

fn open_demo(floe: Floe) -> BrowserTab {
  tab = open_game()
  tab.click("Floes")
  tab.click(css(".floes b", text: floe.title))
  tab.click("Show me")
  tab
}

fn seek(tab: BrowserTab, time: Time) {
  tab.type("Replay time", "{time}")
  wait(100ms)
}

table look_of(lane: Lane) -> (F64, (Int, Int, Int)) {
  :ripple => (4.2, (255, 228, 102))
  :chop   => (7.8, (255, 160, 90))
  :roller => (11.4, (255, 122, 168))
  :surge  => (15.0, (195, 162, 255))
  :swell  => (18.6, (102, 240, 192))
}

// A line is smoothed, so it may be at its full color only in the next row.
fn has_line(tab: BrowserTab, x: F64, y: F64, rgb: (Int, Int, Int)) -> Bool {
  [0.0, -1.0, 1.0].any(rows => is_colored(tab, (x, y + rows), rgb))
}

// Reads across the sea every 32 pixels, and lists each line that isn't where it should be.
fn misplaced_lines(tab: BrowserTab, waves: [Wave], time: Time) -> List<Text> {
  sight = whole_sea(tab)
  var misplaced = List<Text>()
  for column in 4..40 {
    x = F64(column * 32)
    place = ((x + 0.5) / sight.across * 1_000.0).to_int_clamped(0, 86_000)
    rises = waves.map(wave => meters(wave.height_at(place, time)) * sight.up)
    for i, wave in waves {
      (depth, rgb) = look_of(wave.lane)
      if not has_line(tab, x, sight.calm_y + depth * sight.down - rises[i], rgb) {
        misplaced.push("{wave.lane.name} at {place}")
      }
    }

    // Each wave is also laid over the surface, and hides it where the two run together.
    is_hidden = rises.any(rise => (rise - rises.sum()).abs() < 3.0)
      and waves.any(wave => (wave.crest_at(time) - place).abs() < wave.lane.length)
    if not is_hidden and not has_line(tab, x, sight.calm_y - rises.sum(), (242, 253, 255)) {
      misplaced.push("surface at {place}")
    }
  }

  misplaced
}

test "the replay draws all five waves, and a surface that's their sum" {
  waves = played(:aurora, plan_for(:aurora)).sea.waves
  expect waves.size == 5
  tab = open_demo(:aurora)
  tab.click("Skip ahead")

  // The swell is half grown at the first of these, and the crests are together at the last.
  for time in [11_950, 17_000, 21_150] {
    seek(tab, time)
    expect misplaced_lines(tab, waves, time) == []
  }
}

test "the replay draws no line for a lane that she didn't use" {
  tab = open_game()
  raise_ripple(tab)
  send_roller(tab, 2_900ms)
  seek(tab, 0)
  shown = Lane.all.filter(lane => {
    (depth, rgb) = look_of(lane)
    (x, y) = pixel(tab, 50.0, depth)
    has_line(tab, x, y, rgb)
  })

  expect shown == [Lane.ripple, :roller]
}
