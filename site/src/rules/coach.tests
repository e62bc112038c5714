import ./floe { floe_place }
import ./helpers { played }
import ./wave { full_push }

test "following the rings brings the waves in together, and wins every floe" {
  floe = each(Floe.all)
  dive = played(floe, plan_for(floe))
  expect dive.sea.waves.map(wave => wave.lane) == plan_for(floe).lanes
  expect dive.sea.waves.all(wave => wave.pushed == full_push)

  first = dive.sea.waves[0].arrival_at(floe_place)
  expect dive.sea.waves.all(wave => (wave.arrival_at(floe_place) - first).abs() < 100)
  expect dive.is_won() and (dive.pup?.offset else 0) == 0
}

// Two floes each have one narrow gap, where the crate is rocked both ways and reaches neither edge.
test "being a meter or so off the rings, either way, still wins" {
  floe = each(Floe.all)
  lag = 250 * each(-5..=5)
  dive = played(floe, plan_for(floe), lag: lag)
  expect dive.is_won() == ((floe, lag) is not (:sleeper, -1_000) | (:hush, -750))
  expect dive.pup?.fell_at is none
}

test "the same waves lose if they come in apart" {
  floe = each(Floe.all)
  dive = played(floe, plan_for(floe), lag: if floe == :dawn { 8_000 } else { 5_000 })
  expect dive.sea.waves.size == plan_for(floe).lanes.size and not dive.is_won()
}
