// Turns places in the sea into pixels on the canvas, and back.
import ../rules/dive { Dive }
import ../rules/floe { floe_place }
import ../rules/units { Millimeters, sea_width }

// The lanes and a strip of seabed always fill the space below the waterline.
const deepest_shown = 22_600.0

// Each scale is in pixels per millimeter. `across` is for places and `down` for depths. `up` is for
// the heights of waves and the sizes of things, which are enlarged from afar, to be easier to see.
pub data Camera {
  width: F64,
  height: F64,
  waterline: F64,
  left: F64,
  across: F64,
  down: F64,
  up: F64,
}

// The close-up shows at least this much sea on each side of the floe's middle. Where there's a pup,
// it reaches this far to the left of that, which is where she may be watching from.
const shown_left = 19_200
const shown_right = 12_800
const shown_left_of_pup = 14_000

// A pup on top of all five waves is this high, and has to stay under the hint's lowest pixel. That
// comes from the place and size of `.hint`, in style.css.
const highest_pup = 6_000.0
const hint_bottom = 64.0

// A `zoom` of 0 shows the whole sea, and 1 is a close-up of the floe, and of the pup if there's
// one.
pub fn Camera.new(
  width: F64,
  height: F64,
  zoom: F64 = 0.0,
  pup_place: Millimeters? = none,
) -> Camera {
  to_left = F64(pup_place.map(place => floe_place - place + shown_left_of_pup) else shown_left)
  span = to_left + F64(shown_right)
  wide = width / F64(sea_width)
  close = max(wide, min(width / span, height / 17_000.0))
  across = mix(wide, close, zoom)
  down = max(height * 0.6 / deepest_shown, close * zoom)
  floe_x = mix(F64(floe_place) * wide, width * to_left / span, zoom)
  waterline = height * mix(0.4, 0.56, zoom)
  wanted_up = max(across, min(wide * 1.3, down * 1.2))
  up = if pup_place is none {
    wanted_up
  } else {
    min(wanted_up, (waterline - hint_bottom) / highest_pup)
  }

  Camera {
    width,
    height,
    waterline,
    left: F64(floe_place) - floe_x / across,
    across,
    down,
    up: max(up, 0.008),
  }
}

pub fn mix(from: F64, to: F64, part: F64) -> F64 { from + (to - from) * part }

pub fn Camera.x_of(self, place: Millimeters) -> F64 { (F64(place) - @left) * @across }
pub fn Camera.y_of_depth(self, depth: Millimeters) -> F64 { @waterline + F64(depth) * @down }
pub fn Camera.y_of_height(self, height: Millimeters) -> F64 { @waterline - F64(height) * @up }

// The pixels in a meter of an orca or a crate.
pub fn Camera.meter(self) -> F64 { @up * 1_000.0 }

pub fn Camera.place_at(self, x: F64) -> Millimeters {
  (@left + x / @across).round().to_int_clamped(-1_000_000, 1_000_000)
}

pub fn Camera.depth_at(self, y: F64) -> Millimeters {
  ((y - @waterline) / @down).round().to_int_clamped(-1_000_000, 1_000_000)
}

// The camera closes in on the floe for the last few seconds before the set gets there.
pub fn zoom_for(dive: Dive) -> F64 {
  arrival = dive.last_arrival() else return 0.0
  part = (F64(dive.now - arrival + 3_500) / 2_200.0).clamp(0.0, 1.0)
  part * part * (3.0 - 2.0 * part)
}
