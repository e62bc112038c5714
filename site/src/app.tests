import test_tabs
import ./helpers { open_game }

with test_tabs

test "the sound stays off after a reload" {
  tab = open_game()
  tab.click("Turn sound off")
  tab.reload()
  tab.click("Turn sound on")
  expect tab.is_visible("Turn sound off")
}

test "nothing that's clicked at random breaks the page" {
  set_time_limit(120s)
  open_game().run_random_steps(40)
}
