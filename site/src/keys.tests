import test_tabs { css, wait }
import ./helpers { hold_key, open_game, text_of }

with test_tabs

test "WASD takes her from lane to lane, along a lane, and up" {
  set_time_limit(120s)
  tab = open_game()
  tab.click("Dive")
  wait(1s)
  for _ in 0..2 { tab.press("s") }

  wait(2s)
  expect text_of(tab, ".here b") == "Roller"
  for (key, ripple) in [("d", "Takes 13.2 s"), ("a", "Takes 15.7 s")] {
    hold_key(tab, key, 1s)
    wait(1s)
    expect tab.texts(css(".waves p"))[0] == ripple
  }

  for lane in ["Chop", "Ripple", ""] {
    tab.press("w")
    wait(1_500ms)
    expect text_of(tab, ".here b") == lane
  }

  expect text_of(tab, ".hint") == "Up for a breath." and text_of(tab, ".breaths") == "1 breath"
}
