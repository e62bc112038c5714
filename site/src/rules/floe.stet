// The floes to hunt at.
import ./ice { Ice }
import ./lane { Lane }
import ./units { Millimeters, Milliseconds, Slope }

// Every floe floats with its middle here.
pub const floe_place = 72_000

// `grip` is the steepest slope on which the crate holds still, `air` is how long a breath lasts,
// and `deepest` is the last lane above the seabed.
pub table Floe | title: Str        | width: Millimeters | grip: Slope | air: Milliseconds | deepest: Lane {
  dawn         | "First light"     | 6_000              | 300         | 30_000            | :swell
  noon         | "Rough ice"       | 7_000              | 450         | 26_000            | :swell
  shelf        | "The shallows"    | 5_000              | 520         | 24_000            | :roller
  squall       | "Short of breath" | 7_000              | 480         | 9_000             | :swell
  dusk         | "The big pan"     | 12_000             | 390         | 24_000            | :swell
  aurora       | "All together"    | 7_000              | 820         | 24_000            | :swell
}

pub fn Floe.has_lane(self, lane: Lane) -> Bool { Int(lane) <= Int(@deepest) }
pub fn Floe.lanes(self) -> List<Lane> { Lane.all.filter(lane => @has_lane(lane)) }
pub fn Floe.next(self) -> Floe? { Floe.all.get(Int(self) + 1) }

pub fn Floe.crate_ice(self) -> Ice { Ice { middle: floe_place, width: @width, grip: @grip } }
