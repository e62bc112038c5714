// Turns what the player's hands are doing into the orca's controls.
import ./dive { Controls, Dive }
import ./floe { Floe }
import ./lane { Lane, lanes_top }
import ./units { Millimeters }

// The things that can be held down. Each is let go by itself, so two that push don't cancel out.
pub type Hold = left | right | push_key | push_pointer | push_button

pub type Helm {
  // This is none while the keys are steering.
  pointer_place: Millimeters?,
  depth: Millimeters,
  held: Set<Hold>,
}

const above_water = -2_000

// A pointer just under the surface holds her here, with only her fin showing.
const skimming = 1_400

// A dive begins by heading for the first lane.
pub fn Helm.new() -> Helm {
  Helm { pointer_place: none, depth: Lane.ripple.middle(), held: Set() }
}

// The pointer takes over once it's in the water. Until then it's probably still on its way from the
// Dive button, and following it would waste the breath.
pub fn Helm.point_at(edit self, place: Millimeters, depth: Millimeters) {
  if @pointer_place is none and depth < lanes_top { return }
  @pointer_place = place
  @depth = if depth < 0 { above_water } else { max(depth, skimming) }
}

pub fn Helm.hold(edit self, hold: Hold) {
  if hold is :left | :right { @pointer_place = none }
  @held.add(hold)
}

pub fn Helm.let_go(edit self, hold: Hold) { _ = @held.swap_remove(hold) }

pub fn Helm.let_go_of_all(edit self) { @held = Set() }

pub fn Helm.go_down_a_lane(edit self, floe: Floe) {
  @pointer_place = none
  @depth = (floe.lanes().first_where(lane => lane.top() > @depth) else floe.deepest).middle()
}

// Above the first lane is the surface. A key that's only repeating stops short of that.
pub fn Helm.go_up_a_lane(edit self, floe: Floe, may_surface: Bool) {
  @pointer_place = none
  from = min(@depth, floe.deepest.middle())
  match floe.lanes().last_where(lane => lane.bottom() <= from) {
    some(lane) => @depth = lane.middle()
    none => if may_surface { @depth = above_water }
  }
}

pub fn Helm.controls(self, dive: Dive) -> Controls {
  nudge = (if @held.has(:right) { 2_600 } else { 0 }) - (if @held.has(:left) { 2_600 } else { 0 })
  Controls {
    x: @pointer_place else (dive.orca.x + nudge),
    depth: @depth,
    is_pushing: @held.has(:push_key) or @held.has(:push_pointer) or @held.has(:push_button),
  }
}
