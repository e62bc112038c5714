// The floes to hunt at.
import ./ice { Ice }
import ./lane { Lane }
import ./units { Millimeters, Milliseconds, Slope, sea_width }

// The crate's ice always floats with its middle here.
pub const floe_place = 72_000

// `width` and `grip` are those of the crate's ice, `air` is how long a breath lasts, and `deepest`
// is the last lane above the seabed. `pup_place` is the middle of the pup's ice, if there's a pup.
pub table Floe | title: Str | width: Millimeters | grip: Slope | air: Milliseconds | deepest: Lane
    | pup_place: Millimeters? {
  dawn    | "First light"     | 6_000  | 300 | 30_000 | :swell  | none
  noon    | "Rough ice"       | 7_000  | 450 | 26_000 | :swell  | none
  shelf   | "The shallows"    | 5_000  | 520 | 24_000 | :roller | none
  squall  | "Short of breath" | 7_000  | 480 | 9_000  | :swell  | none
  dusk    | "The big pan"     | 12_000 | 390 | 24_000 | :swell  | none
  aurora  | "All together"    | 7_000  | 820 | 24_000 | :swell  | none
  nursery | "The nursery"     | 6_000  | 330 | 24_000 | :swell  | 56_000
  sleeper | "Light sleeper"   | 7_000  | 480 | 24_000 | :swell  | 54_000
  hush    | "Hush"            | 7_000  | 700 | 24_000 | :swell  | 52_000
}

pub fn Floe.has_lane(self, lane: Lane) -> Bool { Int(lane) <= Int(@deepest) }
pub fn Floe.lanes(self) -> List<Lane> { Lane.all.filter(lane => @has_lane(lane)) }
pub fn Floe.next(self) -> Floe? { Floe.all.get(Int(self) + 1) }

pub fn Floe.crate_ice(self) -> Ice { Ice { middle: floe_place, width: @width, grip: @grip } }

pub fn Floe.pup_ice(self) -> Ice? {
  // Claims and tests write out half of this width for themselves, as 2,000.
  claim if result is some(ice) { ice.width / 2 == 2_000 }

  Ice { middle: try @pup_place, width: 4_000, grip: 340 }
}

pub fn Floe.has_ice_between(self, from: Millimeters, to: Millimeters) -> Bool {
  @crate_ice().is_in_the_way(from, to) or (@pup_ice() is some(ice) and ice.is_in_the_way(from, to))
}

// Whether the orca has to be under the ice to be at this place.
pub fn Floe.covers(self, place: Millimeters) -> Bool { @has_ice_between(place, place) }

// The two ends of the nearest stretch where she can surface.
pub fn Floe.clearing_by(self, place: Millimeters) -> (Millimeters, Millimeters) {
  crate = @crate_ice()
  if place >= crate.middle { return (crate.clear_on_right(), sea_width) }
  pup = @pup_ice() else return (0, crate.clear_on_left())
  if place >= pup.middle { return (pup.clear_on_right(), crate.clear_on_left()) }
  (0, pup.clear_on_left())
}
