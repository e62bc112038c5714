// The sea in cross-section: its surface, the light in it, and the seabed.
import browser
import ../rules/floe { Floe }
import ../rules/sea { Sea }
import ../rules/units { Time }
import ./camera { Camera, mix }
import ./colors { Light, light_at }
import ./shapes { Pen, Point, fill_blob, fill_circle, scatter, shade, stroke_line, trace_line }

// Where a curve across the canvas is sampled: every few pixels, and a little past each edge.
pub fn columns(camera: Camera) -> List<F64> {
  List.filled_by((camera.width / 3.0).to_int_clamped(0, 4_000) + 3, i => F64(i - 1) * 3.0)
}

// Nothing is added to the surface for show, so calm water is perfectly flat.
pub fn surface_line(camera: Camera, sea: Sea, time: Time) -> List<Point> {
  columns(camera).map(x => (x, camera.y_of_height(sea.height_at(camera.place_at(x), time))))
}

fn trace_water(pen: Pen, camera: Camera, surface: [Point]) {
  trace_line(pen, surface)
  pen.line_to(camera.width + 6.0, camera.height)
  pen.line_to(-3, camera.height)
}

pub fn paint_water(pen: Pen, camera: Camera, floe: Floe, surface: [Point], seconds: F64) {
  light = light_at(floe)
  pen.save()
  trace_water(pen, camera, surface)
  shade(pen, camera.waterline, light.shallows, camera.y_of_depth(22_000), light.deeps)
  pen.fill()
  pen.clip()
  paint_sunbeams(pen, camera, seconds)
  paint_plankton(pen, camera, seconds)
  stroke_line(pen, surface, "#bff4ff18", 2.2 * camera.meter())
  stroke_line(pen, surface, "#bff4ff24", 0.8 * camera.meter())
  pen.restore()
  paint_seabed(pen, camera, floe, seconds)
}

// This goes over whatever floats, and tints the part of it that's under water.
pub fn paint_waterline(pen: Pen, camera: Camera, floe: Floe, surface: [Point]) {
  shallows = light_at(floe).shallows
  trace_water(pen, camera, surface)
  shade(pen, camera.waterline, "{shallows}66", camera.y_of_depth(3_500), "{shallows}00")
  pen.fill()
  stroke_line(pen, surface, "#f2fdff", 2.0)
}

fn paint_sunbeams(pen: Pen, camera: Camera, seconds: F64) {
  bottom = camera.y_of_depth(19_000)
  slant = (bottom - camera.waterline) * 0.35
  shade(pen, camera.waterline, "#d8faff1c", bottom, "#d8faff00")
  for i in 0..11 {
    x = camera.x_of(i * 9_000 + 4_000) + 18.0 * (seconds * 0.3 + F64(i) * 2.0).sin()
    width = camera.across * (1_200.0 + 3_000.0 * scatter(i, 11))
    top = camera.waterline - 5.0 * camera.meter()
    pen.global_alpha = 0.6 + 0.4 * (seconds * 0.5 + F64(i) * 1.3).sin()
    trace_line(pen, [
      (x, top),
      (x + width, top),
      (x + width * 2.0 - slant, bottom),
      (x - slant, bottom),
    ])
    pen.fill()
  }

  pen.global_alpha = 1
}

fn paint_plankton(pen: Pen, camera: Camera, seconds: F64) {
  for i in 0..70 {
    x = camera.x_of(i * 1_350) + 9.0 * (seconds * 0.3 + F64(i)).sin()
    y = camera.waterline
      + scatter(i, 12) * 21_000.0 * camera.down
      + 5.0 * (seconds * 0.2 + F64(i * 3)).cos()
    fill_circle(pen, x, y, 0.6 + scatter(i, 13), "#d8faff30")
  }
}

fn paint_seabed(pen: Pen, camera: Camera, floe: Floe, seconds: F64) {
  bed = camera.y_of_depth(floe.deepest.bottom() + 900)
  for i in 0..22 {
    foot = (camera.x_of(50_000 + i * 2_000) + 20.0 * scatter(i, 14), bed + 8.0)
    if scatter(i, 15) > 0.4 { paint_kelp(pen, camera, foot, i, seconds) }
  }

  // Each layer of rock is nearer than the last, and so lower and darker.
  for layer, color in ["#0d2e44", "#0a2236", "#061726"] {
    floor = mix(bed, camera.y_of_depth(22_200), F64(layer) * 0.4)
    ridge = List.filled_by(
      40,
      i => (
        camera.x_of(i * 2_800 - 8_000),
        floor - (scatter(i, 16 + layer) - 0.3) * 1_300.0 * camera.down,
      ),
    )
    corners: List<Point> = [
      (camera.width + 300.0, camera.height + 900.0),
      (-300.0, camera.height + 900.0),
    ]
    fill_blob(pen, ridge + corners, color)
  }
}

fn paint_kelp(pen: Pen, camera: Camera, foot: Point, index: Int, seconds: F64) {
  height = (2_000.0 + 4_000.0 * scatter(index, 18)) * camera.down
  var left = List<Point>(), right = List<Point>()
  for joint in 0..=7 {
    along = F64(joint) / 7.0
    x = foot.0 + along * camera.meter() * 0.5 * (seconds * 0.7 + along * 5.0 + F64(index)).sin()
    half = camera.meter() * (0.06 + 0.8 * along * (1.0 - along))
    left.push((x - half, foot.1 - along * height))
    right.push((x + half, foot.1 - along * height))
  }

  fill_blob(pen, left + right.reversed(), "#0a3a48b0")
}
