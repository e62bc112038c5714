// Everything behind the water: the sky, the sun, the mountains and the snow.
import browser
import ./camera { Camera }
import ./colors { Light }
import ./shapes { Pen, Point, fill_circle, fill_polygon, scatter, shade }

pub fn paint_sky(pen: Pen, camera: Camera, light: Light, seconds: F64) {
  horizon = camera.waterline - 6.0
  shade(pen, 0.0, light.zenith, horizon, light.horizon)
  pen.fill_rect(0, 0, camera.width, camera.height)
  if light == :night {
    paint_stars(pen, camera, seconds)
    paint_aurora(pen, camera, seconds)
  } else {
    paint_clouds(pen, camera, light, seconds)
  }

  paint_sun(pen, camera.width * 0.66, horizon * (1.0 - light.sun_height), light)
  paint_range(pen, camera, light, horizon, 1)
  paint_range(pen, camera, light, horizon, 2)

  // The far sea shows behind a trough.
  shade(pen, horizon, light.horizon, horizon + 5.0 * camera.meter(), light.peaks)
  pen.fill_rect(0, horizon, camera.width, camera.height)
  paint_snow(pen, camera, if light == :squall { 150 } else { 26 }, seconds)
}

fn paint_sun(pen: Pen, x: F64, y: F64, light: Light) {
  strength = if light is :night | :squall { 0.2 } else { 0.65 }
  glow = pen.create_radial_gradient(x, y, 10, x, y, 190)
  glow.add_color_stop(0, "rgb(255 244 220 / {strength})")
  glow.add_color_stop(0.35, "rgb(255 244 220 / {strength * 0.3})")
  glow.add_color_stop(1, "rgb(255 244 220 / 0)")
  pen.fill_style = glow
  pen.fill_rect(x - 190.0, y - 190.0, 380, 380)
  if light != :squall {
    fill_circle(pen, x, y, if light == :night { 13.0 } else { 21.0 }, "#fffaf0")
  }
}

fn paint_clouds(pen: Pen, camera: Camera, light: Light, seconds: F64) {
  pen.fill_style = light.snow
  pen.global_alpha = 0.16
  for i in 0..9 {
    length = 120.0 + 220.0 * scatter(i, 1)
    drift = scatter(i, 2) * 4_000.0 + seconds * (2.0 + 4.0 * scatter(i, 3))
    x = drift.floor_mod(camera.width + 700.0) - 350.0
    y = camera.waterline * (0.1 + 0.5 * scatter(i, 4))
    pen.begin_path()
    pen.round_rect(x, y, length, 10, 5)
    pen.round_rect(x + length * 0.25, y - 8.0, length * 0.45, 12, 6)
    pen.fill()
  }

  pen.global_alpha = 1
}

fn paint_stars(pen: Pen, camera: Camera, seconds: F64) {
  pen.fill_style = "#ffffff"
  for i in 0..90 {
    pen.global_alpha = 0.5 + 0.35 * (seconds * (0.5 + scatter(i, 5)) + F64(i)).sin()
    pen.fill_rect(scatter(i, 6) * camera.width, scatter(i, 7) * camera.waterline * 0.85, 1.5, 1.5)
  }

  pen.global_alpha = 1
}

// The curtain is many thin strips, each fading upward from a wavy hem.
fn paint_aurora(pen: Pen, camera: Camera, seconds: F64) {
  strips = 120
  width = (camera.width / F64(strips)).ceil()
  for i in 0..strips {
    along = F64(i) / F64(strips)
    sway = 0.12 * (along * 7.0 + seconds * 0.25).sin() + 0.05 * (along * 17.0 - seconds * 0.4).sin()
    hem = camera.waterline * (0.52 + sway)
    top = hem - camera.waterline * 0.45
    glow = 0.26 + 0.14 * (along * 23.0 + seconds * 0.7).sin()
    curtain = pen.create_linear_gradient(0, top, 0, hem)
    curtain.add_color_stop(0, "rgb(150 110 255 / 0)")
    curtain.add_color_stop(0.8, "rgb(90 255 180 / {glow})")
    curtain.add_color_stop(1, "rgb(90 255 180 / 0)")
    pen.fill_style = curtain
    pen.fill_rect(F64(i) * width, top, width, hem - top)
  }
}

// The first range is the farther one, and so is paler and slides less as the camera moves.
fn paint_range(pen: Pen, camera: Camera, light: Light, horizon: F64, range: Int) {
  spacing = if range == 1 { 170.0 } else { 110.0 }
  tallest = min(camera.waterline * 0.4, 110.0) / F64(range)
  shift = camera.left * 0.0008 * F64(range)
  haze = if range == 1 { "77" } else { "18" }
  for i in -1..(camera.width / spacing).to_int_clamped(0, 100) + 3 {
    x = (F64(i) + scatter(i, range) * 0.7) * spacing - shift
    paint_peak(pen, light, (x, horizon), tallest * (0.3 + 0.7 * scatter(i, range + 20)), haze)
  }
}

const peak: List<Point> = [
  (-2.1, 0.0), (-0.9, 0.55), (-0.6, 0.6), (0.0, 1.0), (0.7, 0.5), (1.0, 0.45), (1.9, 0.0),
]

const snowfield: List<Point> = [
  (0.0, 1.0), (0.7, 0.5), (1.0, 0.45), (1.5, 0.2), (0.6, 0.3), (0.3, 0.15), (0.15, 0.55),
]

// `haze` is the opacity of the air in front of it, as two hex digits.
fn paint_peak(pen: Pen, light: Light, foot: Point, height: F64, haze: Str) {
  (x, y) = foot
  outline = peak.map(((dx, dy)) => (x + dx * height, y - dy * height))
  fill_polygon(pen, outline, light.peaks)
  fill_polygon(pen, snowfield.map(((dx, dy)) => (x + dx * height, y - dy * height)), light.snow)
  fill_polygon(pen, outline, "{light.horizon}{haze}")
}

fn paint_snow(pen: Pen, camera: Camera, flakes: Int, seconds: F64) {
  for i in 0..flakes {
    nearness = 0.4 + scatter(i, 8)
    x = scatter(i, 9) * camera.width + seconds * F64(flakes) * 0.5 * nearness
    y = scatter(i, 10) * camera.height + seconds * 20.0 * nearness
    fill_circle(pen, x.floor_mod(camera.width), y.floor_mod(camera.height), nearness, "#ffffffaa")
  }
}
