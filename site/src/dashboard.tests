import test_tabs { css, wait }
import ./helpers {
  hold_key, is_colored, open_at, open_game, pixel, point_to, raise_ripple, text_of,
}

with test_tabs

test "each lane says how long its wave is, how fast it goes, and how long it takes from here" {
  tab = open_game()
  expect tab.texts(css(".waves span")) == [
    "6 m long", "3.1 m/s", "9 m long", "3.7 m/s", "13 m long", "4.5 m/s", "18 m long", "5.3 m/s",
    "25 m long", "6.2 m/s",
  ]

  // She starts 48 m from the floe.
  expect tab.texts(css(".waves p"))
    == ["Takes 15.7 s", "Takes 12.8 s", "Takes 10.7 s", "Takes 9.1 s", "Takes 7.7 s"]
}

test "a wave counts down to the floe, and its bead is drawn where its speed has taken it" {
  tab = open_game()
  raise_ripple(tab)
  wait(3_700ms)
  expect text_of(tab, ".raised p") == "Due in 10.7 s"
  expect is_colored(tab, pixel(tab, 24.0 + 5.0 * 3.06, 4.2), (255, 228, 102))
}

test "the hint follows the ring as it comes up to her and goes by" {
  tab = open_game()
  raise_ripple(tab)
  expect text_of(tab, ".hint") == "This lane is spent. Go deeper for a faster wave."

  // From 20 m a roller takes 11.5 s, so it's on time 4.1 s after the ripple began.
  point_to(tab, 20.0, 11.4)
  wait(2_200ms)
  expect text_of(tab, ".hint") == "Too early. Wait for the ring, or swim left to it."
  wait(600ms)
  expect text_of(tab, ".hint") == "Now! Press and hold."
  expect tab.color_at(css("canvas"), pixel(tab, 20.0, 11.4).0, pixel(tab, 20.0, 11.4).1).r > 150
  wait(600ms)
  expect text_of(tab, ".hint") == "Too late. Swim right to catch the ring."
  wait(4_500ms)
  expect text_of(tab, ".hint") == "This lane's ring has gone by."
  wait(3s)
  expect text_of(tab, ".hint") == "The set is on its way."
}

test "with the rings off, none is drawn and the hint doesn't give the moment away" {
  tab = open_game()
  tab.click("Timing rings")
  tab.focus("Dive")
  raise_ripple(tab)
  point_to(tab, 20.0, 11.4)
  wait(2_800ms)
  expect text_of(tab, ".hint") == "Push when this lane's time matches the countdown."
  expect tab.color_at(css("canvas"), pixel(tab, 20.0, 11.4).0, pixel(tab, 20.0, 11.4).1).r < 50
}

test "a push near the floe raises nothing, and the hint says why" {
  tab = open_game()
  tab.click("Dive")
  point_to(tab, 50.0, 7.8)
  wait(3s)
  hold_key(tab, "space", 500ms)
  expect text_of(tab, ".hint") == "There's no room for a run here. Swim back to the left."
  expect tab.count(css(".raised")) == 0
}

test "a demo's hints say what she's doing" {
  tab = open_game()
  tab.click("Show me")
  var said = List<Text>()
  for _ in 0..12 {
    hint = text_of(tab, ".hint")
    if said.last() != hint { said.push(hint) }
    wait(500ms)
  }

  expect said == [
    "She swims to the ripple lane.",
    "She pushes the ripple until the dial is full.",
    "She lines up with the surge's ring.",
    "She pushes the surge until the dial is full.",
    "She comes up to watch.",
  ]
}

test "at The shallows, the deep lanes are too shallow, and the hints treat the roller's as the last" {
  tab = open_at(:shelf)
  expect tab.texts(css(".waves p"))[3..] == ["Too shallow", "Too shallow"]
  tab.click("Dive")
  point_to(tab, 20.0, 18.6)
  wait(3s)
  expect text_of(tab, ".hint") == "Nothing can catch a wave from this deep. Start higher up."
  hold_key(tab, "space", 1_300ms)
  expect tab.texts(css(".raised b")) == ["Roller"]
  expect text_of(tab, ".hint") == "This lane is spent. Try one higher up."
}

test "the waves' cards say when there's no room, which lanes went unused, and what has arrived" {
  set_time_limit(120s)
  tab = open_game()
  raise_ripple(tab)
  point_to(tab, 50.0, 7.8)
  wait(3_700ms)
  expect text_of(tab, ".waves p") == "Due in 10.7 s | No room | No room | No room | No room"
  tab.click("Surface")
  expect text_of(tab, ".waves p") == "Due in 10.7 s | Not used | Not used | Not used | Not used"
  wait(11s)
  expect text_of(tab, ".raised p") == "Arrived"
}

test "the air turns red with less than 4 s left" {
  tab = open_at(:squall)
  tab.click("Dive")
  wait(4_900ms)
  expect text_of(tab, ".air:not(.low) span") == "4.1 s"
  wait(200ms)
  expect text_of(tab, ".air.low span") == "3.9 s"
  tab.click("Surface")
  wait(3s)
  expect text_of(tab, ".advice") == "Swim into a colored lane, then press and hold."
}
