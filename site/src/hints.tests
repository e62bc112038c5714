import test_tabs { css, wait }
import ./helpers { hold_key, open_at, open_game, pixel, point_to, raise_ripple, text_of }
import ./rules/floe { Floe }

test "the hint follows the ring as it comes up to her and goes by" with test_tabs {
  tab = open_game()
  raise_ripple(tab)
  expect text_of(tab, ".hint") == "This lane is spent. Go deeper for a faster wave."

  // From 20 m a roller takes 11.5 s, so it's on time 4.1 s after the ripple began.
  point_to(tab, 20.0, 11.4)
  wait(2_200ms)
  expect text_of(tab, ".hint") == "Too early. Wait for the ring, or swim left to it."
  wait(600ms)
  expect text_of(tab, ".hint") == "Now! Press and hold."
  expect tab.color_at(css("canvas"), pixel(tab, 20.0, 11.4).0, pixel(tab, 20.0, 11.4).1).r > 150
  wait(600ms)
  expect text_of(tab, ".hint") == "Too late. Swim right to catch the ring."
  wait(4_500ms)
  expect text_of(tab, ".hint") == "This lane's ring has gone by."
  wait(3s)
  expect text_of(tab, ".hint") == "The set is on its way."
}

test "with the rings off, none is drawn and the hint doesn't give the moment away" with test_tabs {
  tab = open_game()
  tab.click("Timing rings")
  tab.focus("Dive")
  raise_ripple(tab)
  point_to(tab, 20.0, 11.4)
  wait(2_800ms)
  expect text_of(tab, ".hint") == "Push when this lane's time matches the countdown."
  expect tab.color_at(css("canvas"), pixel(tab, 20.0, 11.4).0, pixel(tab, 20.0, 11.4).1).r < 50
}

test "a push near the floe raises nothing, and the hint says why" with test_tabs {
  tab = open_game()
  tab.click("Dive")
  point_to(tab, 50.0, 7.8)
  wait(3s)
  hold_key(tab, "space", 500ms)
  expect text_of(tab, ".hint") == "There's no room for a run here. Swim back to the left."
  expect tab.count(css(".raised")) == 0
}

test "at The shallows, the deep lanes are too shallow, and the hints treat the roller's as the last"
    with test_tabs {
  tab = open_at(:shelf)
  expect tab.texts(css(".waves p"))[3..] == ["Too shallow", "Too shallow"]
  tab.click("Dive")
  point_to(tab, 20.0, 18.6)
  wait(3s)
  expect text_of(tab, ".hint") == "Nothing can catch a wave from this deep. Start higher up."
  hold_key(tab, "space", 1_300ms)
  expect tab.texts(css(".raised b")) == ["Roller"]
  expect text_of(tab, ".hint") == "This lane is spent. Try one higher up."
}

test "a demo's hints say what she's doing" with test_tabs {
  tab = open_game()
  tab.click("Show me")
  var said = List<Text>()
  for _ in 0..12 {
    hint = text_of(tab, ".hint")
    if said.last() != hint { said.push(hint) }
    wait(500ms)
  }

  expect said == [
    "She swims to the ripple lane.",
    "She pushes the ripple until the dial is full.",
    "She lines up with the surge's ring.",
    "She pushes the surge until the dial is full.",
    "She comes up to watch.",
  ]
}

test "at every floe, a demo tells of each run in turn, and then of its win, and never scolds" {
  floe = each(Floe.all)
  plan = plan_for(floe)
  var dive = Dive(floe), said = List<Text>()
  while not dive.is_over() {
    if said.last() != commentary_on(dive) { said.push(commentary_on(dive)) }
    dive.step(plan.controls(dive))
  }

  var wanted: List<Text> = ["She swims to the {plan.lanes[0].name} lane."]
  for i, lane in plan.lanes {
    if i > 0 { wanted.push("She lines up with the {lane.name}'s ring.") }
    wanted.push("She pushes the {lane.name} until the dial is full.")
  }

  wanted += ["She comes up to watch.", "She watches the set roll in."]
  if dive.won_at() != dive.crate.fell_at { wanted.push("Will the pup stay on?") }
  expect said == wanted + ["Overboard!"]
}
