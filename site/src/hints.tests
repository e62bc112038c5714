import ./rules/floe { Floe }

test "at every floe, a demo tells of each run in turn, and then of its win, and never scolds" {
  floe = each(Floe.all)
  plan = plan_for(floe)
  var dive = Dive(floe), said = List<Text>()
  while not dive.is_over() {
    if said.last() != commentary_on(dive) { said.push(commentary_on(dive)) }
    dive.step(plan.controls(dive))
  }

  var wanted: List<Text> = ["She swims to the {plan.lanes[0].name} lane."]
  for i, lane in plan.lanes {
    if i > 0 { wanted.push("She lines up with the {lane.name}'s ring.") }
    wanted.push("She pushes the {lane.name} until the dial is full.")
  }

  wanted += ["She comes up to watch.", "She watches the set roll in."]
  if dive.won_at() != dive.crate.fell_at { wanted.push("Will the pup stay on?") }
  expect said == wanted + ["Overboard!"]
}
