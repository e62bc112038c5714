// The crate of fish, which holds still until the floe tilts further than its grip can bear.
import ./floe { Floe }
import ./units { Millimeters, Slope }

// `offset` is how far along the ice it is, to the right of the middle.
pub type Crate { pub readonly offset: Millimeters }

pub fn Crate.new() -> Crate { Crate { offset: 0 } }

pub fn Crate.is_overboard(self, floe: Floe) -> Bool { @offset.abs() > floe.width / 2 }

// The crate drags through wet snow, so it doesn't coast. Its speed follows how far the tilt is past
// its grip: this much slope for each millimeter a tick, up to a limit.
const slope_per_step = 2
const longest_step = 45

// Lets one tick go by at this tilt.
pub fn Crate.ride(edit self, floe: Floe, tilt: Slope) {
  claim (@offset != old @offset) == (tilt.abs() > floe.grip and not old @is_overboard(floe))

  // It never slides uphill, and never jumps.
  claim if tilt > 0 { @offset <= old @offset } else { @offset >= old @offset }
  claim (@offset - old @offset).abs() <= 45

  excess = tilt.abs() - floe.grip
  if excess <= 0 or @is_overboard(floe) { return }
  step = min(excess.ceil_div(slope_per_step), longest_step)
  @offset += if tilt > 0 { -step } else { step }
}
