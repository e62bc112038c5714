// The replay's picture of the sea taken apart: each wave by itself, in its own color and lane.
import browser
import ../rules/lane { Lane }
import ../rules/review { Meeting }
import ../rules/sea { Sea }
import ../rules/units { Time }
import ../rules/wave { Wave, reach }
import ./camera { Camera }
import ./colors { color_of }
import ./shapes { Pen, Point, fill_circle, fill_polygon, shade, stroke_dashed, stroke_line, write }
import ./water { columns }

// One wave as it would be on a sea whose calm level was at `level`. It has the surface's scale, so
// the layers can be added up by eye.
pub fn layer_line(camera: Camera, wave: Wave, time: Time, level: F64) -> List<Point> {
  columns(camera).map(x => (x, level - F64(wave.height_at(camera.place_at(x), time)) * camera.up))
}

pub fn dim_the_depths(pen: Pen, camera: Camera) {
  top = camera.y_of_depth(500)
  shade(pen, top, "#04121f00", camera.y_of_depth(3_400), "#04121fb0")
  pen.fill_rect(0, top, camera.width, camera.height)
}

pub fn paint_layers(pen: Pen, camera: Camera, sea: Sea, time: Time) {
  // Each of the sea's waves gets a layer, as it was at this time, and there are no others.
  claim every wave in sea.waves { paint_layer(wave: wave, time: time) called }
  claim paint_layer.calls.size == sea.waves.size
  claim every wave in sea.waves {
    if wave.size_at(time) > 0 { paint_on_surface(wave: wave, time: time) called }
  }

  write(pen, "Surface", (12.0, camera.waterline + 12.0), "#ffffff", :left)
  for i, wave in sea.waves.sorted_by(wave => Int(wave.lane)) {
    paint_layer(pen, camera, wave, time, if i == 0 { "=" } else { "+" })
    if wave.size_at(time) > 0 { paint_on_surface(pen, camera, sea, wave, time) }
  }
}

fn paint_layer(pen: Pen, camera: Camera, wave: Wave, time: Time, sign: Str) {
  color = color_of(wave.lane)
  level = camera.y_of_depth(wave.lane.middle())
  line = layer_line(camera, wave, time, level)
  fill_polygon(pen, line + [(camera.width + 6.0, level), (-3.0, level)], "{color}55")
  stroke_line(pen, line, color, 2.0)
  write(pen, "{sign} {wave.lane.title}", (12.0, label_y(camera, wave.lane)), color, :left)
}

// On a short canvas, the surface's name takes the room above the first line, so these go below.
fn label_y(camera: Camera, lane: Lane) -> F64 {
  has_room = camera.y_of_depth(Lane.ripple.middle()) - camera.waterline >= 38.0
  camera.y_of_depth(lane.middle()) + if has_room { -12.0 } else { 9.0 }
}

// The wave is also laid over the surface, with a line up from its crest below.
fn paint_on_surface(pen: Pen, camera: Camera, sea: Sea, wave: Wave, time: Time) {
  color = color_of(wave.lane)
  crest = wave.crest_at(time)
  line = layer_line(camera, wave, time, camera.waterline)
  nearby = line.filter(((x, _)) => (camera.place_at(x) - crest).abs() < reach(wave.lane))
  stroke_line(pen, nearby, color, 1.5)

  x = camera.x_of(crest)
  peak = camera.y_of_depth(wave.lane.middle()) - F64(wave.size_at(time)) * camera.up
  stroke_dashed(pen, [(x, peak), (x, camera.y_of_height(sea.height_at(crest, time)))], "{color}88")
  fill_circle(pen, x, peak, 4.0, color)
}

// A beam marks the place throughout, and brightens as the moment comes. The card hides what's
// above and to the left of `card_corner`.
pub fn paint_meeting(
  pen: Pen,
  camera: Camera,
  sea: Sea,
  meeting: Meeting,
  time: Time,
  card_corner: Point,
) {
  x = camera.x_of(meeting.place)
  crest = camera.y_of_height(sea.height_at(meeting.place, meeting.time))
  top = max(14.0, crest - 3.2 * camera.meter() - 16.0)
  glow = 0.07 + 0.13 * (-(F64(time - meeting.time) / 900.0).powi(2)).exp()
  half = max(8.0, 1_200.0 * camera.across)
  shade(pen, top, white(glow * 2.0), camera.height, white(glow / 2.0))
  pen.fill_rect(x - half, top, half * 2.0, camera.height)

  middle = min(max(x, 66.0), camera.width - 66.0)
  is_top_hidden = middle - 64.0 < card_corner.0 and top - 13.0 < card_corner.1
  label = if is_top_hidden { camera.height - 17.0 } else { top }
  pen.begin_path()
  pen.round_rect(middle - 64.0, label - 13.0, 128, 26, 13)
  pen.fill_style = "#ffffff"
  pen.fill()
  write(pen, "They met here", (middle, label + 1.0), "#061726", :center)
}

fn white(opacity: F64) -> Text { "rgb(255 255 255 / {opacity})" }
