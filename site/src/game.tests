// The game's clock, and its demos.
import test_tabs { css, wait }
import ./helpers { count_stars, end_dive, lose_dive, open_game, pick, text_of }

with test_tabs

// The other tests run at ten frames a second, where a frame is a whole number of ticks.
test "the dive and its replay keep real time, at any screen's frame rate" {
  set_time_limit(120s)
  tab = open_game()
  tab.set_frame_rate(each(60, 144))
  tab.click("Dive")
  wait(1s)
  expect text_of(tab, ".air span") == "29.0 s"
  end_dive(tab)
  wait(1s)
  expect text_of(tab, ".readout span") == "1.0 s | Tilt 0°"
}

test "Show me plays a winning dive, which costs no breath and earns no star" {
  tab = open_game()
  lose_dive(tab)
  tab.click("Show me")

  // The player's keys do nothing to it.
  tab.press("up")
  wait(6s)
  expect tab.texts(css(".raised b")) == ["Ripple", "Surge"] and text_of(tab, ".breaths") == "Demo"
  tab.click("Skip ahead")
  expect text_of(tab, ".summary").starts_with("Two waves met at the floe, 1.5 m high.")

  tab.click("Dive")
  expect text_of(tab, ".breaths") == "1 breath" and tab.count(css(".raised")) == 0
  expect count_stars(tab) == 0
}

test "choosing another floe in the middle of a demo ends it" {
  tab = open_game()
  tab.click("Show me")
  wait(1s)
  pick(tab, :squall)
  tab.click("Dive")
  wait(1s)
  expect text_of(tab, ".air span") == "8.0 s" and text_of(tab, ".breaths") == "0 breaths"
}
