// One piece of floating ice, and how it rides the water.
import ./sea { Sea, sum_of_waves }
import ./units { Millimeters, Slope, Time }
import ./wave { Wave }

// `grip` is the steepest slope on which whatever rides it holds still.
pub data Ice { middle: Millimeters, width: Millimeters, grip: Slope } where width >= 2 and grip >= 0

// The orca's middle stays this deep under the ice, and this far from its edges when she's higher.
pub const ice_clearance = 4_000

// She has to be under this ice anywhere between these two places.
pub fn Ice.clear_on_left(self) -> Millimeters { @middle - @width / 2 - ice_clearance }
pub fn Ice.clear_on_right(self) -> Millimeters { @middle + @width / 2 + ice_clearance }

// Whether she has to be under it anywhere on the way from one place to another.
pub fn Ice.is_in_the_way(self, from: Millimeters, to: Millimeters) -> Bool {
  max(from, to) > @clear_on_left() and min(from, to) < @clear_on_right()
}

pub data Pose { heave: Millimeters, tilt: Slope }

// How much higher the summed waves are under the middle of the ice's right half than its left.
pub spec fn rise_under(ice: Ice, sea: Sea, time: Time) -> Int {
  sum_of_waves(sea, ice.middle + ice.width / 4, time)
    - sum_of_waves(sea, ice.middle - ice.width / 4, time)
}

// Each half of the ice floats on the water under its own middle. So a wide floe bridges a short
// wave, and hardly feels it.
fn Ice.left_float(self) -> Millimeters { @middle - @width / 4 }
fn Ice.right_float(self) -> Millimeters { @middle + @width / 4 }

pub fn Ice.pose_on(self, sea: Sea, time: Time) -> Pose {
  // The tilt is the slope of the summed waves between those two places, to a millimeter a meter.
  spec rise = rise_under(self, sea, time)
  claim (result.tilt * (@width / 2) - rise * 1_000).abs() < @width / 2

  left = sea.height_at(@left_float(), time)
  right = sea.height_at(@right_float(), time)
  Pose { heave: (left + right) / 2, tilt: @tilt_for(right - left) }
}

// One wave's part in how much higher the right half floats than the left.
pub fn Ice.rise_from(self, wave: Wave, time: Time) -> Millimeters {
  wave.height_at(@right_float(), time) - wave.height_at(@left_float(), time)
}

pub fn Ice.tilt_for(self, rise: Millimeters) -> Slope { rise * 1_000 / (@width / 2) }
