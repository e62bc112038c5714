// Turns what the player's hands are doing into the orca's controls.
import ./dive { Controls, Dive }
import ./floe { Floe }
import ./lane { Lane, lanes_top }
import ./orca { above_water }
import ./units { Millimeters, Milliseconds, second, tick }

// The things that can be held down. Each is let go by itself, so two that push don't cancel out.
pub type Hold = left | right | push_key | push_pointer | push_button

// Where a mouse is in the sky, and how much play has gone by since it got there.
data Stay { place: Millimeters, time: Milliseconds }

pub type Helm {
  // This is none while the keys are steering.
  pointer_place: Millimeters?,
  depth: Millimeters,
  held: Set<Hold>,
  sky_stay: Stay?,
}
  // A mouse that was left in the sky can't send her up while the keys are steering.
  claim if @pointer_place is none { @sky_stay is none }

// A pointer just under the surface holds her here, with only her fin showing.
const skimming = 1_400

// A dive begins by heading for the first lane.
pub fn Helm.new() -> Helm {
  Helm { pointer_place: none, depth: Lane.ripple.middle(), held: Set(), sky_stay: none }
}

// This is how a finger steers: at once, even on the sky. It only takes over once it has been in the
// lanes. Until then it's probably on its way from the Dive button, and would waste the breath.
pub fn Helm.touch_at(edit self, place: Millimeters, depth: Millimeters) {
  claim @sky_stay is none

  if @pointer_place is none and depth < lanes_top { return }
  @sky_stay = none
  @pointer_place = place
  @depth = if depth < 0 { above_water } else { max(depth, skimming) }
}

// This is how a mouse steers. In the water it does as a finger does. But it has to cross the sky to
// get to the header, so there it only steers once it has stayed.
pub fn Helm.hover_at(edit self, place: Millimeters, depth: Millimeters) {
  // No move of its own sends her up, or adds to its time in the sky.
  claim if @depth < 0 { old @depth < 0 }
  claim if @sky_stay is some(stay) { depth < 0 and stay.time == ((old @sky_stay)?.time else 0) }

  if depth >= 0 { return @touch_at(place, depth) }
  if @pointer_place is not none { @sky_stay = Stay { place, time: @sky_stay?.time else 0 } }
}

pub fn Helm.leave_sky(edit self) { @sky_stay = none }

// Lets one tick of play go by.
pub fn Helm.step(edit self) {
  claim @sky_stay?.time == (old @sky_stay).map(stay => stay.time + tick)
  claim (@depth < 0) == (old @depth < 0 or (@sky_stay is some(stay) and stay.time >= 1_000))

  stay = @sky_stay else return
  time = stay.time + tick
  if time >= second { @touch_at(stay.place, above_water) }
  @sky_stay = Stay { ..stay, time }
}

fn Helm.give_way_to_keys(edit self) {
  @sky_stay = none
  @pointer_place = none
}

pub fn Helm.hold(edit self, hold: Hold) {
  if hold is :left | :right { @give_way_to_keys() }
  @held.add(hold)
}

pub fn Helm.let_go(edit self, hold: Hold) { _ = @held.swap_remove(hold) }

pub fn Helm.let_go_of_all(edit self) { @held = Set() }

pub fn Helm.go_down_a_lane(edit self, floe: Floe) {
  @give_way_to_keys()
  @depth = (floe.lanes().first_where(lane => lane.top() > @depth) else floe.deepest).middle()
}

// Above the first lane is the surface. A key that's only repeating stops short of that.
pub fn Helm.go_up_a_lane(edit self, floe: Floe, may_surface: Bool) {
  @give_way_to_keys()
  from = min(@depth, floe.deepest.middle())
  match floe.lanes().last_where(lane => lane.bottom() <= from) {
    some(lane) => @depth = lane.middle()
    none => if may_surface { @depth = above_water }
  }
}

pub fn Helm.controls(self, dive: Dive) -> Controls {
  nudge = (if @held.has(:right) { 2_600 } else { 0 }) - (if @held.has(:left) { 2_600 } else { 0 })
  Controls {
    x: @pointer_place else (dive.orca.x + nudge),
    depth: @depth,
    is_pushing: @held.has(:push_key) or @held.has(:push_pointer) or @held.has(:push_button),
  }
}
