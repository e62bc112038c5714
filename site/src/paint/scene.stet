// Paints one moment of a dive. It keeps nothing between frames, so the replay can ask for any
// moment.
import browser
import ../rules/dive { Dive }
import ../rules/units { Time }
import ./camera { Camera }
import ./colors { light_at }
import ./ice { paint_crate, paint_floe }
import ./shapes { Pen }
import ./sky { paint_sky }
import ./water { paint_water, paint_waterline, surface_line }
import ./whale { paint_orca }

// `seconds` only moves the scenery, which goes on while the dive is stopped.
pub fn paint_scene(pen: Pen, camera: Camera, dive: Dive, time: Time, seconds: F64) {
  surface = surface_line(camera, dive.sea, time)
  pen.line_join = :round
  pen.line_cap = :round
  paint_sky(pen, camera, light_at(dive.floe), seconds)
  paint_water(pen, camera, dive.floe, surface, seconds)
  paint_floe(pen, camera, dive, time)
  paint_crate(pen, camera, dive, time)
  paint_orca(pen, camera, dive, time, seconds)
  paint_waterline(pen, camera, dive.floe, surface)
}
