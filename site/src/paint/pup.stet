// The seal pup. Its points are in meters from its middle, with it facing left and y down.
import browser
import math { pi }
import ../rules/sea { Sea }
import ../rules/track { Track }
import ../rules/units { Time, tick }
import ./camera { Camera, mix }
import ./ice as picture { angle_at, point_on }
import ./shapes { Pen, Point, fill_blob, fill_circle, stroke_line, trace_blob }

type Mood = asleep | startled | bobbing

// A slide is often over in a blink, so the fright lasts this much longer.
const fright = 300

// It takes this long to get from the edge into the water.
const plunge = 400

fn mood_at(pup: Track, time: Time) -> Mood {
  if pup.fell_at is some(fell) and time >= fell + plunge { return :bobbing }
  if pup.fell_at is some(fell) and time >= fell { return :startled }
  present = pup.offset_at(time)
  for earlier in max(0, time - fright)..time by tick {
    if pup.offset_at(earlier) != present { return :startled }
  }

  :asleep
}

const half_height = 0.42

// `seconds` only moves its bobbing and its snores.
pub fn paint_pup(pen: Pen, camera: Camera, pup: Track, sea: Sea, time: Time, seconds: F64) {
  offset = pup.offset_at(time)
  left_ice_at = min(time, pup.fell_at else time)
  (x, y) = point_on(camera, pup.ice, sea, offset, half_height, left_ice_at)
  angle = angle_at(camera, pup.ice, sea, left_ice_at)

  // Once it's in, it floats upright beside the end that it slid off.
  side = F64(offset).sign()
  afloat_x = camera.x_of(pup.ice.middle + offset) + side * 1.1 * camera.meter()
  afloat_y = camera.y_of_height(sea.height_at(camera.place_at(afloat_x), time))
    + (0.15 + 0.08 * (seconds * 3.0).sin()) * camera.meter()

  part = min(1.0, F64(time - left_ice_at) / F64(plunge))
  pen.save()
  pen.translate(mix(x, afloat_x, part), mix(y, afloat_y, part))
  pen.rotate(mix(angle, 1.1, part))
  pen.scale(camera.meter(), camera.meter())
  paint_body(pen, mood_at(pup, time), seconds)
  pen.restore()
}

const coat = "#d6cbb8"
const ink = "#2b2f3a"

const body: List<Point> = [
  (-0.9, -0.2), (-0.3, -0.55), (0.4, -0.35), (0.9, 0.05), (1.25, -0.3), (1.25, -0.3), (1.15, 0.15),
  (1.3, 0.42), (1.3, 0.42), (0.2, 0.45), (-0.9, 0.48),
]

const flipper: List<Point> = [(-0.3, 0.1), (0.3, 0.25), (0.3, 0.45), (-0.2, 0.4)]

fn paint_body(pen: Pen, mood: Mood, seconds: F64) {
  // A dark rim keeps it visible against the snow and the sky.
  pen.stroke_style = ink
  pen.line_width = 0.14
  trace_blob(pen, body)
  pen.stroke()
  fill_blob(pen, body, coat)
  fill_blob(pen, flipper, "#a3988a")
  for (x, y) in [(0.2, -0.2), (0.5, 0.0), (0.7, 0.22)] { fill_circle(pen, x, y, 0.05, "#a3988a") }

  pen.translate(-0.7, if mood == :startled { -0.45 } else { -0.02 })
  if mood == :bobbing { pen.rotate(-1.1) }
  fill_circle(pen, 0.0, 0.0, 0.49, ink)
  fill_circle(pen, 0.0, 0.0, 0.43, coat)
  fill_circle(pen, 0.0, 0.1, 0.06, ink)
  match mood {
    :asleep => paint_sleep(pen, seconds)
    :startled => paint_fright(pen)
    :bobbing => {
      for x in [-0.19, 0.19] { fill_circle(pen, x, -0.08, 0.08, ink) }

      stroke_dip(pen, (0.0, 0.14), 0.16)
    }
  }
}

fn paint_sleep(pen: Pen, seconds: F64) {
  for x in [-0.2, 0.2] { stroke_dip(pen, (x, -0.1), 0.1) }

  for (x, y, size) in [(0.3, -0.85, 0.12), (0.75, -1.2, 0.17)] {
    top = y - size + 0.05 * (seconds * 1.5 + x * 4.0).sin()
    bottom = top + 2.0 * size
    stroke_line(
      pen,
      [(x - size, top), (x + size, top), (x - size, bottom), (x + size, bottom)],
      "#ffffff",
      0.08,
    )
  }
}

fn paint_fright(pen: Pen) {
  for x in [-0.19, 0.19] {
    fill_circle(pen, x, -0.1, 0.15, "#ffffff")
    fill_circle(pen, x, -0.1, 0.08, ink)
  }

  fill_circle(pen, 0.0, 0.28, 0.08, ink)
  stroke_line(pen, [(0.75, -0.85), (0.75, -0.45)], "#ff3b30", 0.24)
  fill_circle(pen, 0.75, -0.1, 0.12, "#ff3b30")
}

// The lower half of a circle, for a shut eye or a smile.
fn stroke_dip(pen: Pen, middle: Point, radius: F64) {
  pen.begin_path()
  pen.arc(middle.0, middle.1, radius, 0.2, pi - 0.2)
  pen.stroke_style = ink
  pen.line_width = 0.06
  pen.stroke()
}
