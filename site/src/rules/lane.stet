// The water is divided into lanes by depth. A run along a deeper lane raises a longer wave.
import ./units { Millimeters, MillimetersPerSecond }

// Each lane is named for its wave, whose `length` is from trough to trough. The wave's crest stands
// `full_height` above calm water after a whole run.
pub table Lane | title: Str | length: Millimeters | full_height: Millimeters {
  ripple       | "Ripple"   | 6_000               | 450
  chop         | "Chop"     | 9_000               | 600
  roller       | "Roller"   | 13_000              | 800
  surge        | "Surge"    | 18_000              | 1_050
  swell        | "Swell"    | 25_000              | 1_350
}

pub const lanes_top = 2_400
pub const lane_thickness = 3_600

pub fn Lane.top(self) -> Millimeters { lanes_top + Int(self) * lane_thickness }
pub fn Lane.middle(self) -> Millimeters { @top() + lane_thickness / 2 }
pub fn Lane.bottom(self) -> Millimeters { @top() + lane_thickness }

pub fn lane_at(depth: Millimeters) -> Lane? {
  Lane.all.first_where(lane => lane.top() <= depth < lane.bottom())
}

// In deep water, the square of a wave's speed is its length times g / 2π, which is this in mm/s².
const gravity_over_tau = 1_561

pub fn Lane.speed(self) -> MillimetersPerSecond { (gravity_over_tau * @length).isqrt() }

pub proof fn length_sets_speed(lane: Lane, other: Lane) {
  // The speed is √(gλ / 2π), to a millimeter a second.
  claim lane.speed() * lane.speed() <= 1_561 * lane.length < (lane.speed() + 1) * (lane.speed() + 1)
  claim (lane.length > other.length) == (lane.speed() > other.speed())
  claim (lane.middle() > other.middle()) == (lane.length > other.length)
}
