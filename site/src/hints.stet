// What the page says during a dive.
import ./rules/coach { plan_for }
import ./rules/dive { Dive, Obstacle, open_water_end }
import ./rules/floe { floe_place }
import ./rules/lane { Lane }
import ./rules/timing { can_add_to_set, is_on_ring, lateness, ring_place, travel_time }
import ./words { in_seconds }

// The one thing that's most worth doing now.
pub fn hint_for(dive: Dive, has_rings: Bool) -> Str {
  match dive.activity {
    :swimming if not can_add_to_set(dive) => "The set is on its way."
    :swimming => swimming_hint(dive, has_rings)
    :running(_) => "Keep holding until the dial is full."
    :watching if dive.is_won() => "Overboard!"
    :watching if dive.pup?.fell_at is not none => "The pup is in the water."
    :watching if dive.crate.fell_at is not none => "Will the pup stay on?"
    :watching if dive.air_left() == 0 and dive.orca.is_under() => "Out of air!"
    :watching if dive.sea.waves.is_empty() => "Up for a breath."
    :watching => "The set is on its way."
  }
}

// What she's doing in a demo, where there's nothing for the player to mend.
pub fn commentary_on(dive: Dive) -> Text {
  if dive.activity is :running(lane) { return "She pushes the {lane.name} until the dial is full." }
  if dive.crate.fell_at is not none { return hint_for(dive, true) }
  if not dive.orca.is_under() { return "She watches the set roll in." }
  next = plan_for(dive.floe).lanes.get(dive.sea.waves.size) else return "She comes up to watch."
  if dive.sea.waves.is_empty() { return "She swims to the {next.name} lane." }
  "She lines up with the {next.name}'s ring."
}

fn swimming_hint(dive: Dive, has_rings: Bool) -> Str {
  lane = dive.lane_for_run() catch obstacle { return advice_on(obstacle, dive) }
  late = lateness(dive, lane)
    else return if lane == dive.floe.deepest {
      "Nothing can catch a wave from this deep. Start higher up."
    } else {
      "Press and hold to raise a wave."
    }

  if not has_rings { return "Push when this lane's time matches the countdown." }
  if ring_place(dive, lane) is some(place) and place > open_water_end {
    return "This lane's ring has gone by."
  }

  if is_on_ring(dive, lane) { return "Now! Press and hold." }
  if late < 0 {
    "Too early. Wait for the ring, or swim left to it."
  } else {
    "Too late. Swim right to catch the ring."
  }
}

fn advice_on(obstacle: Obstacle, dive: Dive) -> Str {
  match obstacle {
    :too_shallow => "Swim down into a colored lane."
    :too_near => "There's no room for a run here. Swim back to the left."
    :churned(lane) if lane == dive.floe.deepest => "This lane is spent. Try one higher up."
    :churned(_) => "This lane is spent. Go deeper for a faster wave."
  }
}

// A lane's wave counts down to the floe. Until it's raised, this is how long it would take.
pub fn countdown_for(dive: Dive, lane: Lane) -> Text {
  if not dive.floe.has_lane(lane) { return "Too shallow" }
  if dive.sea.wave_in(lane) is some(wave) {
    time = wave.arrival_at(floe_place) - dive.now
    return if time > 0 { "Due in {in_seconds(time)}" } else { "Arrived" }
  }

  if dive.activity == :watching { return "Not used" }
  if dive.orca.x > open_water_end { return "No room" }
  "Takes {in_seconds(travel_time(lane, dive.orca.x))}"
}
