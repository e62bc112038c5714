import test_tabs { css, wait }
import ./helpers { is_colored, open_at, open_game, pixel, point_to, raise_ripple, text_of }

with test_tabs

test "each lane says how long its wave is, how fast it goes, and how long it takes from here" {
  tab = open_game()
  expect tab.texts(css(".waves span")) == [
    "6 m long", "3.1 m/s", "9 m long", "3.7 m/s", "13 m long", "4.5 m/s", "18 m long", "5.3 m/s",
    "25 m long", "6.2 m/s",
  ]

  // She starts 48 m from the floe.
  expect tab.texts(css(".waves p"))
    == ["Takes 15.7 s", "Takes 12.8 s", "Takes 10.7 s", "Takes 9.1 s", "Takes 7.7 s"]
}

test "a wave counts down to the floe, and its bead is drawn where its speed has taken it" {
  tab = open_game()
  raise_ripple(tab)
  wait(3_700ms)
  expect text_of(tab, ".raised p") == "Due in 10.7 s"
  expect is_colored(tab, pixel(tab, 24.0 + 5.0 * 3.06, 4.2), (255, 228, 102))
}

test "the waves' cards say when there's no room, which lanes went unused, and what has arrived" {
  set_time_limit(120s)
  tab = open_game()
  raise_ripple(tab)
  point_to(tab, 50.0, 7.8)
  wait(3_700ms)
  expect text_of(tab, ".waves p") == "Due in 10.7 s | No room | No room | No room | No room"
  tab.click("Surface")
  expect text_of(tab, ".waves p") == "Due in 10.7 s | Not used | Not used | Not used | Not used"
  wait(11s)
  expect text_of(tab, ".raised p") == "Arrived"
}

test "the air turns red with less than 4 s left" {
  tab = open_at(:squall)
  tab.click("Dive")
  wait(4_900ms)
  expect text_of(tab, ".air:not(.low) span") == "4.1 s"
  wait(200ms)
  expect text_of(tab, ".air.low span") == "3.9 s"
  tab.click("Surface")
  wait(3s)
  expect text_of(tab, ".advice") == "Swim into a colored lane, then press and hold."
}

test "her air only runs once she has dived" {
  tab = open_game()
  wait(1s)
  expect text_of(tab, ".air span") == "30.0 s"
  tab.click("Dive")
  wait(2s)
  expect text_of(tab, ".air span") == "28.0 s"
}
