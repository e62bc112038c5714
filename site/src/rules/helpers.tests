import ./coach { Plan }
import ./dive { Dive }
import ./floe { Floe }
import ./units { Millimeters }

// A whole dive, as the coach plays it.
pub fn played(floe: Floe, plan: Plan, lag: Millimeters = 0) -> Dive {
  var dive = Dive(floe)
  while not dive.is_over() { dive.step(plan.controls(dive, lag: lag)) }

  dive
}
