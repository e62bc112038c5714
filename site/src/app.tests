import test_tabs { BrowserTab, becomes_true, css, wait }
import ./helpers { hold_key, open_game, text_of }

with test_tabs

test "the sound stays off after a reload" {
  tab = open_game()
  tab.click("Turn sound off")
  tab.reload()
  tab.click("Turn sound on")
  expect tab.is_visible("Turn sound off")
}

test "nothing that's clicked at random breaks the page" {
  set_time_limit(120s)
  open_game().run_random_steps(40)
}

fn wait_for_hint(tab: BrowserTab, hint: Str) {
  expect becomes_true(20s, () => text_of(tab, ".hint") == hint)
}

// The steps of "Win First light" in README.md, by a player who's prompt or slow.
test "README.md's example wins First light" {
  set_time_limit(120s)
  (dawdle, reaction) = each((0s, 0s), (1s, 300ms), (5s, 600ms))
  tab = open_game()
  tab.press("enter")
  wait_for_hint(tab, "Press and hold to raise a wave.")
  wait(dawdle)
  hold_key(tab, "space", 1_200ms + reaction)
  for _ in 0..2 {
    wait(reaction)
    tab.press("down")
  }

  wait_for_hint(tab, "Now! Press and hold.")
  wait(reaction)
  hold_key(tab, "space", 1_200ms + reaction)
  expect tab.texts(css(".raised b")) == ["Ripple", "Roller"]
  expect becomes_true(20s, () => text_of(tab, "h2") == "The fish are hers in 1 breath")
}
