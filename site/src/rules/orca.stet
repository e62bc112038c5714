// How the orca moves. Her depth is measured from the water above her, so a passing trough never
// uncovers her.
import ./lane { Lane }
import ./units { Millimeters, MillimetersPerSecond, sea_width, second, tick }

pub type Depth = Int where it >= 0

pub data Orca {
  x: Millimeters,
  depth: Depth,
  speed_right: MillimetersPerSecond = 0,
  speed_down: MillimetersPerSecond = 0,
  // This runs from -1000, facing left, to 1000, facing right, so that a turn takes a moment.
  facing: Int = 1_000,
  // This grows with her effort, and sets the beat of her tail.
  strokes: Int = 0,
}

const top_speed_across = 11_000
const top_speed_down = 7_000
const margin = 3_500

pub fn Orca.is_under(self) -> Bool { @depth > 0 }

// Swims for one tick toward a point, which may be above the water or below the `seabed`.
pub fn Orca.swim_toward(edit self, x: Millimeters, depth: Millimeters, seabed: Millimeters) {
  @speed_right = eased(@speed_right, x.clamp(margin, sea_width - margin) - @x, top_speed_across)
  @x += @speed_right * tick / second
  @head_for(min(depth, seabed - 1_200))
  @animate(@speed_right.abs() + @speed_down.abs())
}

// On a run she keeps right under the crest that she's raising.
pub fn Orca.run_under(edit self, crest: Millimeters, lane: Lane) {
  @x = crest
  @speed_right = lane.speed()
  @head_for(lane.middle())
  @animate(4 * lane.speed())
}

pub fn Orca.cruise_on_surface(edit self, x: Millimeters) {
  claim @depth == old @depth

  @speed_right = eased(@speed_right, x - @x, top_speed_across)
  @speed_down -= @speed_down / 30
  @x += @speed_right * tick / second
  @animate(@speed_right.abs())
}

fn Orca.head_for(edit self, depth: Millimeters) {
  @speed_down = eased(@speed_down, depth - @depth, top_speed_down)
  @depth = max(0, @depth + @speed_down * tick / second)
}

// She turns round only to go some way back, and otherwise faces the floe.
fn Orca.animate(edit self, effort: MillimetersPerSecond) {
  turn = if @speed_right < -2_500 { -22 } else { 22 }
  @facing = (@facing + turn).clamp(-1_000, 1_000)
  @strokes += 12 + effort / 400
}

// Her next speed, with `distance` still to go. She takes a moment to speed up, and slows as she
// gets there.
fn eased(speed: Int, distance: Millimeters, top_speed: Int) -> MillimetersPerSecond {
  wanted = (distance * 3).clamp(-top_speed, top_speed)
  speed + (wanted - speed) / 18
}
