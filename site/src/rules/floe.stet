// The floes to hunt at, and how each rides the water.
import ./lane { Lane }
import ./sea { Sea, sum_of_waves }
import ./units { Millimeters, Milliseconds, Slope, Time }

// Every floe floats with its middle here.
pub const floe_place = 72_000

// `grip` is the steepest slope on which the crate holds still, `air` is how long a breath lasts,
// and `deepest` is the last lane above the seabed.
pub table Floe | title: Str        | width: Millimeters | grip: Slope | air: Milliseconds | deepest: Lane {
  dawn         | "First light"     | 6_000              | 300         | 30_000            | :swell
  noon         | "Rough ice"       | 7_000              | 450         | 26_000            | :swell
  shelf        | "The shallows"    | 5_000              | 520         | 24_000            | :roller
  squall       | "Short of breath" | 7_000              | 480         | 9_000             | :swell
  dusk         | "The big pan"     | 12_000             | 390         | 24_000            | :swell
  aurora       | "All together"    | 7_000              | 820         | 24_000            | :swell
}

pub fn Floe.has_lane(self, lane: Lane) -> Bool { Int(lane) <= Int(@deepest) }
pub fn Floe.lanes(self) -> List<Lane> { Lane.all.filter(lane => @has_lane(lane)) }
pub fn Floe.next(self) -> Floe? { Floe.all.get(Int(self) + 1) }

// The orca's middle stays this deep under the ice, and this far from its edges when she's higher.
pub const ice_clearance = 4_000

// Whether she has to be under the ice to be at this place.
pub fn Floe.covers(self, place: Millimeters) -> Bool {
  (place - floe_place).abs() < @width / 2 + ice_clearance
}

pub data Pose { heave: Millimeters, tilt: Slope }

// How much higher the summed waves are under the middle of the floe's right half than its left.
pub spec fn rise_under(floe: Floe, sea: Sea, time: Time) -> Int {
  sum_of_waves(sea, floe_place + floe.width / 4, time)
    - sum_of_waves(sea, floe_place - floe.width / 4, time)
}

// Each half of the floe floats on the water under its own middle. So a wide floe bridges a short
// wave, and hardly feels it.
pub fn Floe.pose_on(self, sea: Sea, time: Time) -> Pose {
  // The tilt is the slope of the summed waves between those two places, to a millimeter a meter.
  spec rise = rise_under(self, sea, time)
  claim (result.tilt * (@width / 2) - rise * 1_000).abs() < @width / 2

  left = sea.height_at(floe_place - @width / 4, time)
  right = sea.height_at(floe_place + @width / 4, time)
  Pose { heave: (left + right) / 2, tilt: (right - left) * 1_000 / (@width / 2) }
}
