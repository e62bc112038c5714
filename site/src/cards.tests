import test_tabs { css }
import ./helpers { open_at, play_runs, text_of }
import ./rules/helpers as rules { slow_trio }
import ./rules/lane { Lane }

with test_tabs

test "a win at the last floe leads to the list of floes, which shows its stars" {
  set_time_limit(120s)
  tab = open_at(:hush)
  play_runs(tab, slow_trio + [(Lane.swell, 12_000, 13_000)])
  expect text_of(tab, "h2") == "The fish are hers in 1 breath"
  expect tab.texts(css(".notice button")) == ["See your stars", "Play again"]
  tab.click("See your stars")
  current = `.floes [aria-current="true"]`
  expect text_of(tab, "{current} b") == "Hush" and text_of(tab, "{current} .best") == "1 breath"
  expect tab.count(css("{current} .earned")) == 2
}
