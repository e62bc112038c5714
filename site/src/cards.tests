import test_tabs { css }
import ./helpers { open_at, open_game, play_runs, raise_ripple, send_roller, text_of }
import ./rules/helpers as rules { Run, slow_trio }
import ./rules/lane { Lane }

with test_tabs

test "a win at the last floe leads to the list of floes, which shows its stars" {
  set_time_limit(120s)
  tab = open_at(:hush)
  play_runs(tab, slow_trio + [(Lane.swell, 12_000, 13_000)])
  expect text_of(tab, "h2") == "The fish are hers in 1 breath"
  expect tab.texts(css(".notice button")) == ["See your stars", "Play again"]
  tab.click("See your stars")
  current = `.floes [aria-current="true"]`
  expect text_of(tab, "{current} b") == "Hush" and text_of(tab, "{current} .best") == "1 breath"
  expect tab.count(css("{current} .earned")) == 2
}

// All five lanes at Light sleeper are the most work to judge, since each of their 81 mixes loses.
test "the card of a loss gives its advice" {
  set_time_limit(120s)
  five: List<Run> = slow_trio + [(Lane.surge, 12_000, 11_200), (Lane.swell, 12_000, 13_000)]

  (floe, runs, advice) = each(
    (Floe.sleeper, five, "Even on time, these waves tip the pup. Try other lanes."),
    (Floe.aurora, five[..4].list(), "These lanes can win, but only just. Others leave more room."),
  )

  tab = open_at(floe)
  play_runs(tab, runs)
  expect tab.count(css(".raised")) == runs.size and text_of(tab, ".advice") == advice
}

test "Hush doesn't say that five waves can't win" {
  tab = open_at(:hush)
  expect tab.has_text(css(".notice"), "all five are likely to tip the pup")
}

test "a late roller loses, and the page says how late it was" {
  tab = open_game()
  raise_ripple(tab)
  send_roller(tab, 5_900ms)
  expect text_of(tab, "h2") == "The crate held on"
  expect text_of(tab, ".summary")
    == "The waves never met. The ice tilted 16°, and the crate slips past 17°. The crate didn't move."
  expect text_of(tab, ".advice") == "Start the roller sooner, or farther right."
  expect tab.texts(css(".raised p")) == ["First wave", "3.0 s late"]
  expect not tab.is_visible("Go to the meeting")
}

test "a crate that slides out and back is said to have gone as far as it got" {
  tab = open_game()
  raise_ripple(tab)
  send_roller(tab, 5_200ms)
  expect text_of(tab, "h2") == "The crate held on"
  expect text_of(tab, ".summary").starts_with("The waves never met.")
  expect text_of(tab, ".summary").ends_with("17°. The crate slid 2.0 m of the 3.0 m to the edge.")
}
