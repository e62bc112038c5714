import test_tabs { css, wait }
import ./helpers {
  count_stars, hold_key, is_orca_at, lose_dive, open_game, pick, point_to, text_of,
}

with test_tabs

test "her air only runs once she has dived" {
  tab = open_game()
  wait(1s)
  expect text_of(tab, ".air span") == "30.0 s"
  tab.click("Dive")
  wait(2s)
  expect text_of(tab, ".air span") == "28.0 s"
}

test "she follows the pointer, and the keys can take over" {
  tab = open_game()
  tab.click("Dive")
  point_to(tab, 12.0, 11.4)
  wait(3s)
  expect is_orca_at(tab, 12.0, 11.4)

  tab.press("down")
  hold_key(tab, "right", 2s)
  wait(1s)
  expect is_orca_at(tab, 27.6, 15.0) and not is_orca_at(tab, 12.0, 11.4)
}

test "Show me plays a winning dive, which costs no breath and earns no star" {
  tab = open_game()
  lose_dive(tab)
  tab.click("Show me")

  // The player's keys do nothing to it.
  tab.press("up")
  wait(6s)
  expect tab.texts(css(".raised b")) == ["Ripple", "Surge"] and text_of(tab, ".breaths") == "Demo"
  tab.click("Skip ahead")
  expect text_of(tab, ".summary").starts_with("Two waves met at the floe, 1.5 m high.")

  tab.click("Dive")
  expect text_of(tab, ".breaths") == "1 breath" and tab.count(css(".raised")) == 0
  expect count_stars(tab) == 0
}

test "choosing another floe in the middle of a demo ends it" {
  tab = open_game()
  tab.click("Show me")
  wait(1s)
  pick(tab, :squall)
  tab.click("Dive")
  wait(1s)
  expect text_of(tab, ".air span") == "8.0 s" and text_of(tab, ".breaths") == "0 breaths"
}

test "the sound stays off after a reload" {
  tab = open_game()
  tab.click("Turn sound off")
  tab.reload()
  tab.click("Turn sound on")
  expect tab.is_visible("Turn sound off")
}

test "holding the up key stops at the first lane, short of the surface" {
  tab = open_game()
  tab.click("Dive")
  tab.press("down")
  tab.key_down("up")
  tab.key_repeat("up")
  wait(2s)
  expect text_of(tab, ".breaths") == "0 breaths" and is_orca_at(tab, 24.0, 4.2)
}

test "Space that's still held when a dive ends doesn't start the next, and lose the replay" {
  tab = open_game()
  tab.click("Dive")
  tab.press("up")
  tab.key_down("space")
  wait(2s)
  expect text_of(tab, "h2") == "The crate held on"
  tab.key_repeat("space")
  tab.key_up("space")
  expect text_of(tab, "h2") == "The crate held on"
}

test "no key that's held over from a dive presses a card's button, though a fresh press does" {
  set_time_limit(120s)
  key = each("space", "enter")
  tab = open_game()
  tab.click(each("Dive", "Show me"))
  tab.focus(css(".controls button:not(.push, .start-over)"))
  tab.key_down(key)
  if tab.is_visible("Surface") { tab.click("Surface") }
  if tab.is_visible("Skip ahead") { tab.click("Skip ahead") }
  tab.key_repeat(key)
  tab.key_up(key)
  expect tab.is_visible("Replay time")

  // A slow press repeats too.
  tab.key_down(key)
  tab.key_repeat(key)
  tab.key_up(key)
  expect tab.is_visible("Surface")
}

test "nothing that's clicked at random breaks the page" {
  set_time_limit(120s)
  open_game().run_random_steps(40)
}
