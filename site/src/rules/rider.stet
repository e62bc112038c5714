// The crate and the pup. Each holds still until its ice tilts further than its grip can bear.
import ./ice { Ice }
import ./units { Millimeters, Slope }

pub type Rider = crate | pup

// A rider's `offset` is how far along the ice it is, to the right of the middle.
pub fn is_overboard(ice: Ice, offset: Millimeters) -> Bool { offset.abs() > ice.width / 2 }

// It drags through wet snow, so it doesn't coast. Its speed follows how far the tilt is past its
// grip: this much slope for each millimeter a tick, up to a limit.
const slope_per_step = 2
const longest_step = 45

// A rider's offset after one tick at this tilt.
pub fn ride(ice: Ice, offset: Millimeters, tilt: Slope) -> Millimeters {
  claim (result != offset) == (tilt.abs() > ice.grip and not is_overboard(ice, offset))

  // It never slides uphill, and never jumps.
  claim if tilt > 0 { result <= offset } else { result >= offset }
  claim (result - offset).abs() <= 45

  excess = tilt.abs() - ice.grip
  if excess <= 0 or is_overboard(ice, offset) { return offset }
  step = min(excess.ceil_div(slope_per_step), longest_step)
  if tilt > 0 { offset - step } else { offset + step }
}
