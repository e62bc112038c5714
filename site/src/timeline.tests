import test_tabs { BrowserTab, css, wait }
import ./helpers {
  end_dive, hold_key, open_at, open_game, pixel, play_runs, point_to, raise_ripple, skip_demo,
  text_of, win_first_floe,
}
import ./rules/floe { Floe }
import ./rules/helpers as rules {
  Run, slides_the_pup, spares_the_pup, tips_the_pup_first, wakes_the_sleeper,
}

with test_tabs

test "a set that's on time wins, and the replay stops where it met" {
  tab = open_game()
  win_first_floe(tab)
  expect text_of(tab, "h2") == "The fish are hers in 1 breath"

  // The ripple and the roller add up to 1.25 m, and the grip is a slope of 0.3.
  expect text_of(tab, ".summary").starts_with("Two waves met at the floe, 1.3 m high.")
  expect text_of(tab, ".summary").ends_with("and the crate slips past 17°.")
  expect tab.texts(css(".raised p")) == ["First wave", "On time"]

  // The roller starts at 20.06 m, and 20.06 + 4.504 (t - 5.2) = 24 + 3.06 (t - 1) when t is 16.8.
  wait(4s)
  expect tab.is_visible("Play") and tab.texts(css(".readout span"))[0] == "16.8 s"
}

test "the replay can be paused, dragged and played again, and takes no breath" {
  tab = open_game()
  win_first_floe(tab)
  tab.type("Replay time", "2000")
  wait(1s)
  expect text_of(tab, ".readout span") == "2.0 s | Tilt 0°"
  tab.click("Play")
  wait(1s)
  tab.click("Pause")
  wait(1s)
  expect text_of(tab, ".readout span") == "3.0 s | Tilt 0°"

  tab.press_in("Replay time", "end")
  tab.click("Play")
  wait(500ms)
  expect text_of(tab, ".readout span") == "0.5 s | Tilt 0°"
  expect text_of(tab, ".breaths") == "1 breath"
}

test "the demo meets at every floe, and its replay can be drawn from start to end" {
  tab = open_at(each(Floe.all))
  skip_demo(tab)
  for time in 0..25_000 by 3_100 {
    tab.type("Replay time", "{min(time, last_time(tab))}")
    wait(100ms)
  }

  expect text_of(tab, ".summary").contains("waves met at the floe")
}

fn last_time(tab: BrowserTab) -> Int {
  tab.attribute("Replay time", "max")?.to_int() else panic("the slider has no end")
}

test "the chart shows the grip, each run and arrival, and the tilt that the readout gives" {
  tab = open_game()
  raise_ripple(tab)
  end_dive(tab)
  expect tab.attribute(css(".timeline rect"), "y") == "-300"
  expect tab.attribute(css(".timeline rect"), "height") == "600"
  expect tab.attribute(css(".timeline .run"), "d") == "M 1000 0 h 1200"
  expect tab.attribute(css(".timeline .arrival"), "d")?.starts_with("M 16687 ") == true

  // At 16.2 s the crest is under the floe's left half, 0.45 m up. The right half is 3 m on, in a
  // trough 0.266 m down. That's a slope of 0.238, or 13°.
  points = tab.attribute(css(".timeline polyline"), "points") else ""
  expect points.contains(" 16200,-238 ")
  tab.type("Replay time", "16200")
  expect text_of(tab, ".readout span") == "16.2 s | Tilt 13°"
}

test "a pair that wins at the floe is marked there, though one passed a stray wave on the way" {
  set_time_limit(120s)
  tab = open_game()
  tab.set_frame_rate(20)
  raise_ripple(tab)

  // The roller starts 5.15 s into the dive, and the chop 8.5 s in.
  for (place, depth, pause) in [(20.0, 11.4, 2_850ms), (37.0, 7.8, 2_050ms)] {
    point_to(tab, place, depth)
    wait(pause)
    hold_key(tab, "space", 1_300ms)
  }

  end_dive(tab)
  expect text_of(tab, "h2") == "The fish are hers in 1 breath"
  expect text_of(tab, ".summary").starts_with("Two waves met at the floe")
  wait(4s)
  expect tab.is_visible("Play") and tab.texts(css(".readout span"))[0] == "16.7 s"
  reds = [46.0, 70.0, 72.6, 74.0].map(place => {
    (x, y) = pixel(tab, place, 17.0)
    tab.color_at(css("canvas"), x, y).r
  })

  expect reds.map(red => red > 25) == [false, false, true, false]
}

fn replay_at_nursery(runs: [Run]) -> BrowserTab {
  tab = open_at(:nursery)
  play_runs(tab, runs)
  tab
}

test "a win at the nursery says how the pup did, and its replay stops where the waves met" {
  set_time_limit(120s)
  (runs, pup, stop) = each(
    (spares_the_pup, "The pup didn't move.", "14.8 s"),
    (slides_the_pup, "The pup slid 0.8 m of the 2.0 m to the edge.", "16.6 s"),
  )

  tab = replay_at_nursery(runs)
  expect text_of(tab, "h2") == "The fish are hers in 1 breath" and tab.count(css("li.earned")) == 2
  expect text_of(tab, ".summary").starts_with("Two waves met at the floe")
  expect text_of(tab, ".summary").ends_with("the crate slips past 18°. {pup}")
  wait(4s)
  expect tab.is_visible("Play") and tab.texts(css(".readout span"))[0] == stop
}

test "if the pup fell, the card says so, and the replay opens 3 s before that and stops there" {
  set_time_limit(120s)
  tab = replay_at_nursery(tips_the_pup_first)
  expect text_of(tab, "h2") == "The pup fell in" and tab.count(css(".stars")) == 0
  expect text_of(tab, ".summary").ends_with("the crate slips past 18°. The crate fell too.")
  expect text_of(tab, ".advice") == "Even on time, these waves tip the pup. Try other lanes."
  expect tab.value("Replay time") == "6850"
  wait(4s)
  expect tab.is_visible("Play") and tab.value("Replay time") == "9850"

  // The meeting is still the one at the crate's floe.
  tab.click("Go to the meeting")
  expect tab.texts(css(".readout span"))[0] == "13.8 s"
}

test "with a pup, each floe has a labeled chart of its own tilt, against its own grip" {
  set_time_limit(120s)
  tab = replay_at_nursery(tips_the_pup_first)
  expect tab.texts(css("figcaption")) == ["Crate grip 18°", "Pup grip 19°"]
  (crate, pup) = ("figure:first-of-type", "figure:last-of-type")
  expect tab.attribute(css("{crate} rect"), "height") == "660"
  expect tab.attribute(css("{pup} rect"), "height") == "680"

  // At 9.6 s the crests are at 49.7 m and 45.8 m, so the water is still flat under the crate. It's
  // 0.494 m down at 55 m and 1.232 m down at 57 m, which is a slope of 0.369, or 20°.
  expect tab.attribute(css("{crate} polyline"), "points")?.contains(" 9600,0 ") == true
  tab.type("Replay time", "9600")
  expect text_of(tab, ".readout span") == "9.6 s | Crate 0° | Pup 20°"
  expect tab.attribute(css("{pup} polyline"), "points")?.contains(" 9600,-369 ") == true
}

test "with no meeting, the replay plays the whole dive" {
  set_time_limit(120s)
  tab = open_game()
  raise_ripple(tab)
  end_dive(tab)
  expect text_of(tab, ".summary")
    == "Her wave had no other to meet. The ice tilted 13°, and the crate slips past 17°. The crate didn't move."
  expect tab.texts(css(".readout span"))[0] == "0.0 s" and not tab.is_visible("Go to the meeting")
  wait(21s)
  expect tab.is_visible("Play") and tab.texts(css(".readout span"))[0] == "20.7 s"
}

test "at Light sleeper, the replay stops at the pup's fall, with the crate's floe still level" {
  set_time_limit(120s)
  tab = open_at(:sleeper)
  play_runs(tab, wakes_the_sleeper)
  expect text_of(tab, "h2") == "The pup fell in"
  expect text_of(tab, ".summary").ends_with("The crate fell too.")
  expect tab.texts(css("figcaption")) == ["Crate grip 26°", "Pup grip 19°"]
  expect tab.texts(css(".readout span"))[0] == "10.4 s"
  wait(4s)
  expect tab.is_visible("Play") and text_of(tab, ".readout span") == "13.4 s | Crate 0° | Pup 26°"
}
