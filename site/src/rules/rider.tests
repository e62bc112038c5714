import ./floe { Floe, floe_place }
import ./helpers { sea_of }
import ./ice { Pose }
import ./lane { Lane }
import ./units { tick }

test "the crate holds at the limit of its grip, and slides downhill just past it" (floe: Floe) {
  ice = floe.crate_ice()
  expect ride(ice, 0, floe.grip) == 0 and ride(ice, 0, -floe.grip) == 0
  expect ride(ice, 0, floe.grip + 1) == -1
  expect ride(ice, -1, -floe.grip - 30) == 14
}

test "the crate falls once its middle is past the edge, and stays fallen" {
  ice = Floe.dawn.crate_ice()
  var offset = Floe.dawn.width / 2
  expect not is_overboard(ice, offset)
  offset = ride(ice, offset, -1_000)
  expect is_overboard(ice, offset)
  for _ in 0..100 { offset = ride(ice, offset, 1_000) }

  expect is_overboard(ice, offset)
}

test "a wave lifts the near side of the floe first, and the far side last" {
  sea = sea_of([(:swell, 32_000, 0)])
  arrival = sea.waves[0].arrival_at(floe_place)
  expect Floe.dawn.crate_ice().pose_on(sea, 1_000) == Pose { heave: 0, tilt: 0 }
  expect Floe.dawn.crate_ice().pose_on(sea, arrival - 800).tilt < -200
  expect Floe.dawn.crate_ice().pose_on(sea, arrival + 800).tilt > 200

  // The floe's halves are 1.5 m from the crest, where the swell stands at 94.3% of 1.35 m.
  expect 1_271 <= Floe.dawn.crate_ice().pose_on(sea, arrival).heave <= 1_274
}

test "no whole wave can move a crate by itself" {
  floe = each(Floe.all)
  sea = sea_of([(each(floe.lanes()), 32_000, 0)])
  for time in 0..20_000 by tick {
    expect floe.crate_ice().pose_on(sea, time).tilt.abs() <= floe.grip
  }
}

type OpenWater = Int where 0 <= it <= 42_000
type Ticks = Int where 1 <= it <= 240

// A long wave that starts near the floe is already under it as it grows.
test "no wave can move a crate by itself, wherever it starts and however early it's let go" (
  floe: Floe,
  lane: Lane,
  origin: OpenWater,
  ticks: Ticks,
) {
  sea = sea_of([(lane, origin, 0)], push: ticks * tick)
  if not floe.has_lane(lane) { return }
  for time in 0..28_000 by tick {
    expect floe.crate_ice().pose_on(sea, time).tilt.abs() <= floe.grip
  }
}

test "no wave can move a pup by itself" (lane: Lane, origin: OpenWater, ticks: Ticks) {
  sea = sea_of([(lane, origin, 0)], push: ticks * tick)
  for ice in Floe.all.filter_map(floe => floe.pup_ice()) {
    for time in 0..22_000 by tick { expect ice.pose_on(sea, time).tilt.abs() <= 340 }
  }
}
