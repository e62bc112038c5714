import ./floe { floe_place }
import ./helpers { played }
import ./wave { full_push }

test "following the rings brings the waves in together, and wins every floe" {
  floe = each(Floe.all)
  dive = played(floe, plan_for(floe))
  expect dive.sea.waves.map(wave => wave.lane) == plan_for(floe).lanes
  expect dive.sea.waves.all(wave => wave.pushed == full_push)

  first = dive.sea.waves[0].arrival_at(floe_place)
  expect dive.sea.waves.all(wave => (wave.arrival_at(floe_place) - first).abs() < 100)
  expect dive.is_won()
}

test "being a meter or so off the rings, either way, still wins" {
  floe = each(Floe.all)
  expect played(floe, plan_for(floe), lag: 250 * each(-5..=5)).is_won()
}

test "the same waves lose if they come in apart" {
  floe = each(Floe.all)
  dive = played(floe, plan_for(floe), lag: if floe == :dawn { 8_000 } else { 5_000 })
  expect dive.sea.waves.size == plan_for(floe).lanes.size and not dive.is_won()
}
