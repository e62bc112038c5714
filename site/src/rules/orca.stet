// How the orca moves. Her depth is measured from the water above her, so a passing trough never
// uncovers her.
import ./floe { Floe, floe_place }
import ./ice { ice_clearance }
import ./lane { Lane }
import ./units { Millimeters, MillimetersPerSecond, sea_width, second, tick }

const top_speed_across = 11_000
const top_speed_down = 7_000

pub type Depth = Int where it >= 0
pub type SpeedAcross = Int where -top_speed_across <= it <= top_speed_across
pub type SpeedDown = Int where -top_speed_down <= it <= top_speed_down

pub data Orca {
  x: Millimeters,
  depth: Depth,
  speed_right: SpeedAcross = 0,
  speed_down: SpeedDown = 0,
  // This runs from -1000, facing left, to 1000, facing right, so that a turn takes a moment.
  facing: Int = 1_000,
  // This grows with her effort, and sets the beat of her tail.
  strokes: Int = 0,
}

// The depth to steer her at, to send her up.
pub const above_water = -2_000

const margin = 3_500

// She stops a little short of any goal, so she aims this far beside the ice, and this far below it.
const room_beside = 500
const room_below = 200

// She starts down when the ice is this far ahead.
const look_ahead = 12_000

pub fn Orca.is_under(self) -> Bool { @depth > 0 }

// Between either floe's edges, or less than 4 m outside one, and less than 4 m deep. The
// pup's ice reaches 2 m from its middle, which makes 6 m in all.
pub spec fn is_in_ice(floe: Floe, orca: Orca) -> Bool {
  (left, right) = (floe_place - floe.width / 2, floe_place + floe.width / 2)
  is_by_crate = left - 4_000 < orca.x < right + 4_000
  is_by_pup = floe.pup_place is some(middle) and middle - 6_000 < orca.x < middle + 6_000
  (is_by_crate or is_by_pup) and orca.depth < 4_000
}

// Swims for one tick toward a point, which may be above the water, in the ice or below the seabed.
pub fn Orca.swim_toward(edit self, x: Millimeters, depth: Millimeters, floe: Floe) {
  (goal_x, goal_depth) = @way_round(floe, x, min(depth, floe.deepest.bottom() - 1_200))
  (new_x, new_depth) = (@next_x(goal_x), @next_depth(goal_depth))
  @move_to(new_x, new_depth, floe)
  @animate(@speed_right.abs() + @speed_down.abs())
}

// On a run she keeps right under the crest that she's raising.
pub fn Orca.run_under(edit self, crest: Millimeters, lane: Lane, floe: Floe) {
  @speed_right = lane.speed()
  new_depth = @next_depth(lane.middle())
  @move_to(crest, new_depth, floe)
  @animate(4 * lane.speed())
}

pub fn Orca.cruise_on_surface(edit self, x: Millimeters, floe: Floe) {
  claim @depth == old @depth

  @speed_down -= @speed_down / 30
  new_x = @next_x(x)
  @move_to(new_x, @depth, floe)
  @animate(@speed_right.abs())
}

// The point to head for just now, so that the ice doesn't stop her.
fn Orca.way_round(
  self,
  floe: Floe,
  x: Millimeters,
  depth: Millimeters,
) -> (Millimeters, Millimeters) {
  // She surfaces on the side that she's nearer to.
  if depth < 0 {
    (left, right) = floe.clearing_by(@x)
    beside = x.clamp(left + room_beside, right - room_beside)
    return (beside, if floe.covers(@x) { ice_clearance } else { depth })
  }

  is_in_the_way = floe.has_ice_between(@x, x.clamp(@x - look_ahead, @x + look_ahead))
  (x, if is_in_the_way { max(depth, ice_clearance + room_below) } else { depth })
}

// These two set her speed for a tick, and return where that would take her.
fn Orca.next_x(edit self, goal: Millimeters) -> Millimeters {
  @speed_right = eased(@speed_right, goal.clamp(margin, sea_width - margin) - @x, top_speed_across)
  @x + @speed_right * tick / second
}

fn Orca.next_depth(edit self, goal: Millimeters) -> Depth {
  @speed_down = eased(@speed_down, goal - @depth, top_speed_down)
  max(0, @depth + @speed_down * tick / second)
}

// Where the ice is in the way, she slides along its underside or its end.
fn Orca.move_to(edit self, x: Millimeters, depth: Depth, floe: Floe) {
  if depth >= ice_clearance or not floe.covers(x) {
    @x = x
    @depth = depth
  } else if floe.covers(@x) {
    @x = x
    @speed_down = 0
  } else {
    @depth = depth
    @speed_right = 0
  }
}

// She turns round only to go some way back, or to watch the floe from beyond it.
fn Orca.animate(edit self, effort: MillimetersPerSecond) {
  is_up_beyond = not @is_under() and @x > floe_place
  turn = if @speed_right < -2_500 or is_up_beyond { -22 } else { 22 }
  @facing = (@facing + turn).clamp(-1_000, 1_000)
  @strokes += 12 + effort / 400
}

// Her next speed, with `distance` still to go. She takes a moment to speed up, and slows as she
// gets there.
fn eased(speed: Int, distance: Millimeters, top_speed: Int) -> MillimetersPerSecond {
  wanted = (distance * 3).clamp(-top_speed, top_speed)
  speed + (wanted - speed) / 18
}
