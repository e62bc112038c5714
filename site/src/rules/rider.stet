// The crate or the pup. It holds still until its ice tilts further than its grip can bear.
import ./ice { Ice }
import ./units { Millimeters, Slope }

// `offset` is how far along the ice it is, to the right of the middle.
pub type Rider { pub readonly offset: Millimeters }

pub fn Rider.new() -> Rider { Rider { offset: 0 } }

pub fn Rider.is_overboard(self, ice: Ice) -> Bool { @offset.abs() > ice.width / 2 }

// It drags through wet snow, so it doesn't coast. Its speed follows how far the tilt is past its
// grip: this much slope for each millimeter a tick, up to a limit.
const slope_per_step = 2
const longest_step = 45

// Lets one tick go by at this tilt.
pub fn Rider.ride(edit self, ice: Ice, tilt: Slope) {
  claim (@offset != old @offset) == (tilt.abs() > ice.grip and not old @is_overboard(ice))

  // It never slides uphill, and never jumps.
  claim if tilt > 0 { @offset <= old @offset } else { @offset >= old @offset }
  claim (@offset - old @offset).abs() <= 45

  excess = tilt.abs() - ice.grip
  if excess <= 0 or @is_overboard(ice) { return }
  step = min(excess.ceil_div(slope_per_step), longest_step)
  @offset += if tilt > 0 { -step } else { step }
}
