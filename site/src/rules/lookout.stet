// Once her set has ended, the orca swims clear of the ice, comes up, and finds a place to watch.
import ./floe { Floe, floe_place }
import ./ice { Ice }
import ./orca { Orca, above_water, is_in_ice }
import ./units { Millimeters }

// She watches from this far inside her stretch of open water.
const lookout_room = 3_500

// She takes the end that's nearer to the crate, or the middle if it's a gap between two floes.
fn lookout_from(place: Millimeters, floe: Floe) -> Millimeters {
  (left, right) = floe.clearing_by(place)
  if place < floe_place {
    max(right - lookout_room, (left + right) / 2)
  } else {
    left + lookout_room
  }
}

// The orca as she'll be after one more tick on her way there.
pub fn go_and_watch(orca: Orca, floe: Floe) -> Orca {
  proved require not is_in_ice(floe, orca)
  claim not is_in_ice(floe, result)
  claim (result.x - orca.x).abs() <= 55 and (result.depth - orca.depth).abs() <= 35
  claim if orca.is_under() { way_up(floe, result) < way_up(floe, orca) } else { result.depth == 0 }

  lookout = lookout_from(orca.x, floe)
  var moved = orca
  if moved.is_under() {
    moved.swim_toward(lookout, above_water, floe)
  } else {
    moved.cruise_on_surface(lookout, floe)
  }

  moved
}

// What she has still to do to surface: stop sinking, rise, and where the ice holds her down, turn
// toward its nearer end and get there. No part is ever negative, so this can't keep getting less.
pub spec fn way_up(floe: Floe, orca: Orca) -> (Int, Int, Int, Int) {
  ice = nearer_ice(floe, orca.x)
  outward_speed = if orca.x < ice.middle { -orca.speed_right } else { orca.speed_right }
  to_the_end = ice.width / 2 + 4_000 - (orca.x - ice.middle).abs()
  (max(0, orca.speed_down - 17), orca.depth, max(0, 1_000 - outward_speed), max(0, to_the_end))
}

// This changes from one to the other in the open water between them.
spec fn nearer_ice(floe: Floe, place: Millimeters) -> Ice {
  if floe.pup_ice() is some(ice) and place < ice.middle + 7_000 { ice } else { floe.crate_ice() }
}
