import test_tabs { css, wait }
import ./helpers { hold_key, is_orca_at, open_game, point_to, text_of }

with test_tabs

test "WASD takes her from lane to lane, along a lane, and up" {
  set_time_limit(120s)
  tab = open_game()
  tab.click("Dive")
  wait(1s)
  for _ in 0..2 { tab.press("s") }

  wait(2s)
  expect text_of(tab, ".here b") == "Roller"
  for (key, ripple) in [("d", "Takes 13.2 s"), ("a", "Takes 15.7 s")] {
    hold_key(tab, key, 1s)
    wait(1s)
    expect tab.texts(css(".waves p"))[0] == ripple
  }

  for lane in ["Chop", "Ripple", ""] {
    tab.press("w")
    wait(1_500ms)
    expect text_of(tab, ".here b") == lane
  }

  expect text_of(tab, ".hint") == "Up for a breath." and text_of(tab, ".breaths") == "1 breath"
}

test "she follows the pointer, and the keys can take over" {
  tab = open_game()
  tab.click("Dive")
  point_to(tab, 12.0, 11.4)
  wait(3s)
  expect is_orca_at(tab, 12.0, 11.4)

  tab.press("down")
  hold_key(tab, "right", 2s)
  wait(1s)
  expect is_orca_at(tab, 27.6, 15.0) and not is_orca_at(tab, 12.0, 11.4)
}

test "holding the up key stops at the first lane, short of the surface" {
  tab = open_game()
  tab.click("Dive")
  tab.press("down")
  tab.key_down("up")
  tab.key_repeat("up")
  wait(2s)
  expect text_of(tab, ".breaths") == "0 breaths" and is_orca_at(tab, 24.0, 4.2)
}

test "Space that's still held when a dive ends doesn't start the next, and lose the replay" {
  tab = open_game()
  tab.click("Dive")
  tab.press("up")
  tab.key_down("space")
  wait(2s)
  expect text_of(tab, "h2") == "The crate held on"
  tab.key_repeat("space")
  tab.key_up("space")
  expect text_of(tab, "h2") == "The crate held on"
}

test "no key that's held over from a dive presses a card's button, though a fresh press does" {
  set_time_limit(120s)
  key = each("space", "enter")
  tab = open_game()
  tab.click(each("Dive", "Show me"))
  tab.focus(css(".controls button:not(.push, .start-over)"))
  tab.key_down(key)
  if tab.is_visible("Surface") { tab.click("Surface") }
  if tab.is_visible("Skip ahead") { tab.click("Skip ahead") }
  tab.key_repeat(key)
  tab.key_up(key)
  expect tab.is_visible("Replay time")

  // A slow press repeats too.
  tab.key_down(key)
  tab.key_repeat(key)
  tab.key_up(key)
  expect tab.is_visible("Surface")
}

test "a key that's let go behind a dialog doesn't stay held" {
  tab = open_game()
  tab.click("Dive")
  tab.key_down("right")
  tab.click("How to play")
  tab.key_up("right")
  tab.press("escape")
  wait(2s)
  expect tab.texts(css(".waves p"))[0] == "Takes 15.7 s"
}
