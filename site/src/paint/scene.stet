// Paints whole frames. Nothing is kept between them, so the replay can ask for any moment.
import browser
import ../rules/dive { Dive }
import ../rules/review { Meeting }
import ../rules/units { Time }
import ./camera { Camera }
import ./colors { light_at }
import ./effects { paint_effects }
import ./guides { paint_lanes, paint_push_dial, paint_rings, paint_tags, paint_tilt_dial }
import ./ice { paint_crate, paint_ice }
import ./layers { dim_the_depths, paint_layers, paint_meeting }
import ./pup { paint_pup }
import ./shapes { Pen, Point }
import ./sky { paint_sky }
import ./water { paint_water, paint_waterline, surface_line }
import ./whale { paint_orca }

// `seconds` only moves the scenery, which goes on while the dive is stopped.
pub fn paint_dive(pen: Pen, camera: Camera, dive: Dive, has_rings: Bool, seconds: F64) {
  surface = surface_line(camera, dive.sea, dive.now)
  paint_backdrop(pen, camera, dive, surface, seconds)
  paint_lanes(pen, camera, dive)
  paint_tags(pen, camera, dive)
  paint_figures(pen, camera, dive, dive.now, seconds)
  paint_waterline(pen, camera, dive.floe, surface)
  if has_rings { paint_rings(pen, camera, dive) }
  paint_push_dial(pen, camera, dive)
  if dive.activity == :watching { paint_tilt_dial(pen, camera, dive) }
}

pub fn paint_replay(
  pen: Pen,
  camera: Camera,
  dive: Dive,
  meeting: Meeting?,
  card_corner: Point?,
  time: Time,
  seconds: F64,
) {
  // The surface and its layers are of the same sea, at the same moment.
  claim surface_line(camera: camera, sea: dive.sea, time: time) called
  claim paint_layers(camera: camera, sea: dive.sea, time: time) called
  claim surface_line.calls.size == 1 and paint_layers.calls.size == 1

  surface = surface_line(camera, dive.sea, time)
  paint_backdrop(pen, camera, dive, surface, seconds)
  dim_the_depths(pen, camera)
  if meeting is some(found) and card_corner is some(corner) {
    paint_meeting(pen, camera, dive.sea, found, time, corner)
  }

  paint_figures(pen, camera, dive, time, seconds)
  paint_waterline(pen, camera, dive.floe, surface)
  paint_layers(pen, camera, dive.sea, time)
}

fn paint_backdrop(pen: Pen, camera: Camera, dive: Dive, surface: [Point], seconds: F64) {
  pen.line_join = :round
  pen.line_cap = :round
  paint_sky(pen, camera, light_at(dive.floe), seconds)
  paint_water(pen, camera, dive.floe, surface, seconds)
}

fn paint_figures(pen: Pen, camera: Camera, dive: Dive, time: Time, seconds: F64) {
  paint_ice(pen, camera, dive.crate.ice, dive.sea, time)
  paint_crate(pen, camera, dive, time)
  paint_orca(pen, camera, dive, time, seconds)
  paint_effects(pen, camera, dive, time)

  // These come last, since on a small screen she's drawn large enough to hide them.
  if dive.pup is some(pup) {
    paint_ice(pen, camera, pup.ice, dive.sea, time)
    paint_pup(pen, camera, pup, dive.sea, time, seconds)
  }
}
