// The floes and the crate. Their points are in meters, with y down.
import browser
import ../rules/dive { Dive }
import ../rules/ice { Ice }
import ../rules/sea { Sea }
import ../rules/units { Millimeters, Time }
import ./camera { Camera }
import ./shapes { Pen, Point, fill_blob, fill_circle, fill_polygon, stroke_line }

const freeboard = 0.6
const crate_size = 1.5

// These run from -1 to 1 across, and are stretched to each floe's width.
const block: List<Point> = [
  (-1.0, -0.6), (1.0, -0.6), (1.03, 0.3), (0.86, 1.2), (0.45, 1.45), (0.1, 1.9), (-0.35, 1.5),
  (-0.8, 1.35), (-1.04, 0.4),
]

const sunny_facet: List<Point> = [
  (0.2, -0.6), (1.0, -0.6), (1.03, 0.3), (0.86, 1.2), (0.45, 1.45), (0.1, 1.9), (0.38, 0.5),
]

const shaded_facet: List<Point> = [(-1.04, 0.4), (-0.55, 0.65), (-0.35, 1.5), (-0.8, 1.35)]

// The ice's angle on the canvas, clockwise. A camera that enlarges heights steepens it too.
pub fn angle_at(camera: Camera, ice: Ice, sea: Sea, time: Time) -> F64 {
  (-F64(ice.pose_on(sea, time).tilt) / 1_000.0 * camera.up / camera.across).atan()
}

// The point that's `offset` along the ice, and `height` meters above its snow.
pub fn point_on(
  camera: Camera,
  ice: Ice,
  sea: Sea,
  offset: Millimeters,
  height: F64,
  time: Time,
) -> Point {
  angle = angle_at(camera, ice, sea, time)
  along = F64(offset) * camera.across
  above = (freeboard + height) * camera.meter()
  (
    camera.x_of(ice.middle) + along * angle.cos() + above * angle.sin(),
    camera.y_of_height(ice.pose_on(sea, time).heave) + along * angle.sin() - above * angle.cos(),
  )
}

// Where the middle of the crate is, when it's `offset` along the ice.
fn crate_point(camera: Camera, dive: Dive, offset: Millimeters, time: Time) -> Point {
  point_on(camera, dive.crate.ice, dive.sea, offset, crate_size / 2.0, time)
}

pub fn paint_ice(pen: Pen, camera: Camera, ice: Ice, sea: Sea, time: Time) {
  half = F64(ice.width / 2) * camera.across / camera.meter()
  pen.save()
  pen.translate(camera.x_of(ice.middle), camera.y_of_height(ice.pose_on(sea, time).heave))
  pen.rotate(angle_at(camera, ice, sea, time))
  pen.scale(camera.meter(), camera.meter())
  fill_polygon(pen, widened(block, half), "#b5e2f2")
  fill_polygon(pen, widened(sunny_facet, half), "#d9f3fb")
  fill_polygon(pen, widened(shaded_facet, half), "#94cde6")
  snow = 0.15 - freeboard
  stroke_line(pen, [(0.1 - half, snow), (half - 0.1, snow)], "#ffffff", 0.36)
  pen.restore()
}

fn widened(points: [Point], half: F64) -> List<Point> { points.map(((x, y)) => (x * half, y)) }

pub fn paint_crate(pen: Pen, camera: Camera, dive: Dive, time: Time) {
  offset = dive.crate.offset_at(time)
  if dive.crate.fell_at is some(fell) and fell <= time {
    paint_fallen_crate(pen, camera, dive, fell, time)
  } else {
    point = crate_point(camera, dive, offset, time)
    paint_box(pen, camera, point, angle_at(camera, dive.crate.ice, dive.sea, time), true)
  }
}

// It tumbles off the edge that it slid to, and the water slows it as it sinks.
pub fn fallen_crate_point(camera: Camera, dive: Dive, fell: Time, time: Time) -> Point {
  seconds = F64(time - fell) / 1_000.0
  (x, y) = crate_point(camera, dive, dive.crate.offset, fell)
  thrown = F64(dive.crate.offset).sign() * 2.4 * (1.0 - (-2.2 * seconds).exp())
  sunk = 4.5 * (1.0 - (-1.6 * seconds).exp()) + 0.7 * seconds
  (x + thrown * camera.meter(), y + sunk * camera.meter())
}

fn paint_fallen_crate(pen: Pen, camera: Camera, dive: Dive, fell: Time, time: Time) {
  spin = F64(dive.crate.offset).sign() * 2.2 * (1.0 - (-F64(time - fell) / 700.0).exp())
  point = fallen_crate_point(camera, dive, fell, time)
  angle = angle_at(camera, dive.crate.ice, dive.sea, fell) + spin
  paint_box(pen, camera, point, angle, time - fell < spill_delay)
}

// The fish get out this long after the crate falls.
pub const spill_delay = 400

fn paint_box(pen: Pen, camera: Camera, middle: Point, angle: F64, has_fish: Bool) {
  half = crate_size / 2.0
  pen.save()
  pen.translate(middle.0, middle.1)
  pen.rotate(angle)
  pen.scale(camera.meter(), camera.meter())
  if has_fish {
    for x, lean in [-2.1, 1.5, -1.1] { paint_fish(pen, (F64(x - 1) * 0.48, -0.85), lean, 1.0) }
  }

  pen.fill_style = "#d9803a"
  pen.fill_rect(-half, -half, crate_size, crate_size)
  for y in [-0.25, 0.25] { stroke_line(pen, [(-half, y), (half, y)], "#a85a26", 0.05) }

  frame = [(-0.66, 0.66), (-0.66, -0.66), (0.66, -0.66), (0.66, 0.66), (-0.66, 0.66), (0.66, -0.66)]
  stroke_line(pen, frame, "#7c3f1a", 0.18)
  pen.restore()
}

pub fn paint_fish(pen: Pen, middle: Point, heading: F64, length: F64) {
  pen.save()
  pen.translate(middle.0, middle.1)
  pen.rotate(heading)
  pen.scale(length, length)
  fill_polygon(pen, [(-0.3, 0.0), (-0.62, -0.22), (-0.54, 0.0), (-0.62, 0.22)], "#6f9db8")
  fill_blob(pen, [(0.62, 0.0), (0.2, -0.26), (-0.5, 0.0), (0.2, 0.26)], "#dcebf2")
  fill_blob(pen, [(0.55, -0.04), (0.2, -0.28), (-0.5, 0.0), (0.1, -0.05)], "#6f9db8")
  fill_circle(pen, 0.36, 0.0, 0.04, "#10202c")
  pen.restore()
}
