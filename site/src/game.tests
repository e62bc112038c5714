import test_tabs { css, wait }
import ./helpers { end_dive, open_at, open_game, play_runs, text_of }
import ./rules/helpers as rules { Run, slow_trio }
import ./rules/lane { Lane }

with test_tabs

// The other tests run at ten frames a second, where a frame is a whole number of ticks.
test "the dive and its replay keep real time, at any screen's frame rate" {
  set_time_limit(120s)
  tab = open_game()
  tab.set_frame_rate(each(60, 144))
  tab.click("Dive")
  wait(1s)
  expect text_of(tab, ".air span") == "29.0 s"
  end_dive(tab)
  wait(1s)
  expect text_of(tab, ".readout span") == "1.0 s | Tilt 0°"
}

// All five lanes at Light sleeper are the most work to judge, since each of their 81 mixes loses.
test "the card of a loss gives its advice" {
  set_time_limit(120s)
  five: List<Run> = slow_trio + [(Lane.surge, 12_000, 11_200), (Lane.swell, 12_000, 13_000)]

  (floe, runs, advice) = each(
    (Floe.sleeper, five, "Even on time, these waves tip the pup. Try other lanes."),
    (Floe.aurora, five[..4].list(), "These lanes can win, but only just. Others leave more room."),
  )

  tab = open_at(floe)
  play_runs(tab, runs)
  expect tab.count(css(".raised")) == runs.size and text_of(tab, ".advice") == advice
}
