// The orca's picture. Its points are in meters from her middle, with her facing right and y down.
import browser
import ../rules/dive { Dive }
import ../rules/orca { Orca }
import ../rules/units { Millimeters, Time }
import ./camera { Camera }
import ./shapes { Pen, Point, fill_blob, fill_circle, trace_blob }

const black = "#0a111c"
const white = "#f4f9fb"

const body: List<Point> = [
  (3.55, 0.15), (3.35, -0.22), (2.8, -0.62), (1.8, -0.88), (0.5, -0.95), (-0.8, -0.76),
  (-2.0, -0.4), (-3.0, -0.14), (-3.3, 0.0), (-3.0, 0.14), (-2.0, 0.4), (-0.8, 0.76), (0.6, 0.93),
  (1.9, 0.8), (2.9, 0.5),
]

const belly: List<Point> = [
  (3.7, 0.16), (3.7, 0.16), (2.7, 0.2), (2.1, 0.22), (1.6, 0.66), (0.3, 0.66), (-0.3, 0.55),
  (-0.8, 0.08), (-1.6, -0.02), (-1.9, 0.16), (-1.2, 0.38), (-1.6, 0.9), (0.0, 1.3), (3.2, 1.1),
]

const dorsal_fin: List<Point> = [
  (1.1, -0.7), (0.55, -1.3), (0.1, -1.9), (-0.45, -2.1), (-0.45, -2.1), (-0.2, -1.5),
  (-0.35, -0.9), (-0.9, -0.5),
]

const flukes: List<Point> = [
  (-2.7, 0.0), (-3.25, -0.36), (-4.0, -0.6), (-4.0, -0.6), (-3.6, 0.0), (-4.0, 0.55), (-4.0, 0.55),
  (-3.25, 0.32),
]

const flipper: List<Point> = [(1.95, 0.35), (1.75, 1.1), (1.1, 1.65), (0.7, 1.35), (1.15, 0.4)]
const saddle: List<Point> = [(0.1, -0.6), (-0.5, -1.0), (-1.5, -0.7), (-0.9, -0.4)]
const eye_patch: List<Point> = [(2.6, -0.2), (2.3, -0.46), (1.5, -0.52), (1.5, -0.2), (2.1, -0.1)]

// Where she's drawn. Near the surface she rises and falls with the waves.
pub fn orca_point(camera: Camera, dive: Dive, orca: Orca, time: Time) -> Point {
  lift = lift_at(dive, orca.x, orca.depth, time)
  (camera.x_of(orca.x), camera.y_of_depth(orca.depth) - (lift - 250.0) * camera.up)
}

fn lift_at(dive: Dive, place: Millimeters, depth: Millimeters, time: Time) -> F64 {
  F64(dive.sea.height_at(place, time)) * (-F64(depth) / 5_000.0).exp()
}

// She points the way that she's swimming, and lies along the wave that's lifting her.
fn pitch_of(dive: Dive, orca: Orca, time: Time) -> F64 {
  nose = orca.x + orca.facing * 3
  tail = orca.x - orca.facing * 3
  rise = lift_at(dive, nose, orca.depth, time) - lift_at(dive, tail, orca.depth, time)
  F64(orca.speed_down).atan2(F64(orca.speed_right.abs()) + 6_000.0) - rise.atan2(6_000.0)
}

pub fn paint_orca(pen: Pen, camera: Camera, dive: Dive, time: Time, seconds: F64) {
  orca = dive.orca_at(time)
  (x, y) = orca_point(camera, dive, orca, time)
  facing = (F64(orca.facing) / 1_000.0 * 1.57).sin()
  beat = F64(orca.strokes) / 1_000.0 + seconds * 0.8
  pen.save()
  pen.translate(x, y)

  // Halfway through a turn she's seen end on, and is still as wide as her body.
  pen.scale(camera.meter() * max(facing.abs(), 0.25).copysign(facing), camera.meter())
  pen.rotate(pitch_of(dive, orca, time) + 0.025 * beat.cos())
  paint_body(pen, beat)
  pen.restore()
}

fn paint_body(pen: Pen, beat: F64) {
  // A pale rim keeps her visible in dark water.
  pen.stroke_style = "#bfeaff55"
  pen.line_width = 0.16
  for part in [dorsal_fin, flukes, body] {
    trace_blob(pen, bent(part, beat))
    pen.stroke()
  }

  for part in [dorsal_fin, flukes, body] { fill_blob(pen, bent(part, beat), black) }

  pen.save()
  pen.clip()
  fill_blob(pen, bent(belly, beat), white)
  fill_blob(pen, bent(saddle, beat), "#7d8fa0")
  fill_blob(pen, eye_patch, white)
  pen.restore()
  fill_blob(pen, flipper, black)
  fill_circle(pen, 2.68, -0.02, 0.055, "#8fa6b8")
}

// A stroke runs down her body as a wave, which grows toward the tail.
fn bent(points: [Point], beat: F64) -> List<Point> {
  points.map(((x, y)) => (x, y + 0.022 * min(x - 1.0, 0.0).powi(2) * (beat + x * 0.55).sin()))
}
