import ./coach { Plan }
import ./dive { Controls, Dive }
import ./floe { Floe }
import ./lane { Lane }
import ./sea { Sea }
import ./units { Millimeters, Milliseconds, Place, Time, tick }
import ./wave { full_push }

pub type Run = (Lane, Place, Time)

pub fn hold(edit dive: Dive, controls: Controls, time: Milliseconds) {
  for _ in 0..time by tick { dive.step(controls) }
}

// A whole dive, as the coach plays it.
pub fn played(floe: Floe, plan: Plan, lag: Millimeters = 0) -> Dive {
  var dive = Dive(floe)
  while not dive.is_over() { dive.step(plan.controls(dive, lag: lag)) }

  dive
}

// A sea of waves, each given by its lane, where it starts and when. Each is pushed for `push`.
pub fn sea_of(runs: [Run], push: Milliseconds = full_push) -> Sea {
  var sea = Sea.calm()
  for (lane, origin, born) in runs {
    sea.raise(lane, origin, born)
    for now in born..born + push by tick { _ = sea.push(now) }
  }

  sea
}

// A whole dive, in which she swims to each place in its lane, and makes a run at its time. The
// first runs last as long as `pushes` says, and the rest are whole.
pub fn dive_of(floe: Floe, runs: [Run], pushes: [Milliseconds] = []) -> Dive {
  var dive = Dive(floe)
  for i, (lane, x, start) in runs {
    push = pushes.get(i) else (full_push + tick)
    hold(edit dive, Controls { x, depth: lane.middle() }, start - dive.now)
    hold(edit dive, Controls { x, depth: lane.middle(), is_pushing: true }, push)
  }

  dive.come_up()
  while not dive.is_over() { dive.step(Controls { x: 0, depth: 0 }) }

  dive
}

// The three slowest waves, from 12 m. Their crests get to the floe together.
pub const slow_trio: List<Run> = [
  (:ripple, 12_000, 3_000), (:chop, 12_000, 6_600), (:roller, 12_000, 9_300),
]

// Dives at the nursery. She stops 43 mm short of each place that she swims to.
pub const spares_the_pup: List<Run> = [(:chop, 24_000, 2_000), (:swell, 20_000, 6_500)]
pub const slides_the_pup: List<Run> = [(:ripple, 24_000, 1_000), (:swell, 20_000, 8_350)]
pub const tips_the_pup_first: List<Run> = [(:surge, 20_000, 4_000), (:swell, 28_000, 6_750)]

pub const tips_the_pup_last: List<Run> = [
  (:ripple, 36_000, 3_000),
  (:chop, 38_000, 5_700),
  (:surge, 16_000, 10_500),
  (:swell, 22_000, 13_050),
]

// A dive at Light sleeper.
pub const wakes_the_sleeper: List<Run> = [
  (:ripple, 20_000, 2_000), (:roller, 20_000, 7_450), (:swell, 20_000, 10_650),
]
