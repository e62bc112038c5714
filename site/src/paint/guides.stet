// The marks that help to time a run: the lanes, their rings, and a tag on each wave.
import browser
import math { pi, tau }
import ../rules/dive { Dive, open_water_end }
import ../rules/floe { floe_place }
import ../rules/lane { Lane, lane_at, lane_thickness }
import ../rules/timing { is_on_ring, ring_place }
import ../rules/wave { Wave, full_push }
import ./camera { Camera }
import ./colors { color_of }
import ./shapes { Pen, fill_circle, fill_polygon, stroke_dashed, stroke_line, write }
import ./whale { orca_point }

pub fn paint_lanes(pen: Pen, camera: Camera, dive: Dive) {
  if dive.activity == :watching { return }
  for lane in dive.floe.lanes() {
    is_spent = dive.sea.wave_in(lane) is not none and dive.activity != :running(lane)
    strength = if is_spent { 0.15 } else if lane_at(dive.orca.depth) == lane { 1.0 } else { 0.5 }
    paint_lane(pen, camera, lane, strength)
  }
}

fn paint_lane(pen: Pen, camera: Camera, lane: Lane, strength: F64) {
  (top, bottom) = (camera.y_of_depth(lane.top()) + 1.5, camera.y_of_depth(lane.bottom()) - 1.5)
  end = camera.x_of(open_water_end)
  pen.begin_path()
  pen.round_rect(-20, top, end + 20.0, bottom - top, 10)
  pen.global_alpha = 0.16 * strength
  pen.fill_style = color_of(lane)
  pen.fill()
  pen.global_alpha = 0.7 * strength
  pen.stroke_style = color_of(lane)
  pen.line_width = 1
  pen.stroke()
  pen.global_alpha = min(1.0, 0.25 + 1.3 * strength)
  write(pen, lane.title, (end + 10.0, (top + bottom) / 2.0), color_of(lane), :left)
  pen.global_alpha = 1
}

pub fn paint_rings(pen: Pen, camera: Camera, dive: Dive) {
  radius = min(F64(lane_thickness) * camera.down * 0.36, 1.5 * camera.meter())
  for lane in dive.floe.lanes() {
    place = ring_place(dive, lane) else continue
    if place > open_water_end { continue }
    (x, y) = (camera.x_of(place), camera.y_of_depth(lane.middle()))

    // A ring that hasn't come into view yet is an arrow at the edge.
    if x < -radius {
      fill_polygon(pen, [(4.0, y), (13.0, y - 7.0), (13.0, y + 7.0)], color_of(lane))
      continue
    }

    is_lit = dive.open_lane() == lane and is_on_ring(dive, lane)
    fill_circle(pen, x, y, radius, if is_lit { "{color_of(lane)}aa" } else { "{color_of(lane)}22" })
    pen.stroke_style = if is_lit { "#ffffff" } else { color_of(lane) }
    pen.line_width = 3
    pen.stroke()
  }
}

// Each wave has a pointer over its crest, and a bead that runs along its lane to the line under the
// floe, so that it can still be followed where waves overlap.
pub fn paint_tags(pen: Pen, camera: Camera, dive: Dive) {
  finish = camera.x_of(floe_place)
  bed = camera.y_of_depth(dive.floe.deepest.bottom())
  stroke_dashed(pen, [(finish, camera.y_of_depth(3_000)), (finish, bed)], "#ffffff44")
  for wave in dive.sea.waves { paint_tag(pen, camera, dive, wave) }
}

fn paint_tag(pen: Pen, camera: Camera, dive: Dive, wave: Wave) {
  crest = wave.crest_at(dive.now)
  color = color_of(wave.lane)
  (x, top) = (camera.x_of(crest), camera.y_of_height(dive.sea.height_at(crest, dive.now)))
  bead = camera.y_of_depth(wave.lane.middle())
  stroke_dashed(pen, [(x, bead), (x, top)], "{color}88")
  fill_circle(pen, x, bead, 5.0, color)
  fill_polygon(pen, [(x, top - 5.0), (x - 6.0, top - 15.0), (x + 6.0, top - 15.0)], color)
  pen.close_path()
  pen.stroke_style = "#06172699"
  pen.line_width = 1
  pen.stroke()
}

// A dial round the orca fills as her wave grows.
pub fn paint_push_dial(pen: Pen, camera: Camera, dive: Dive) {
  :running(lane) = dive.activity else return
  wave = dive.sea.wave_in(lane) else return
  (x, y) = orca_point(camera, dive, dive.orca, dive.now)
  for (part, color) in [(1.0, "#ffffff33"), (F64(wave.pushed) / F64(full_push), color_of(lane))] {
    pen.begin_path()
    pen.arc(x, y, 2.4 * camera.meter(), -pi / 2.0, part * tau - pi / 2.0)
    pen.stroke_style = color
    pen.line_width = 4
    pen.stroke()
  }
}

// A needle above the floe shows its tilt. The pale part of the dial is where the crate holds.
pub fn paint_tilt_dial(pen: Pen, camera: Camera, dive: Dive) {
  radius = 34.0
  (x, y) = (camera.x_of(floe_place), max(radius + 64.0, camera.y_of_height(6_200) - 14.0))
  tilt = dive.crate.ice.pose_on(dive.sea, dive.now).tilt
  grip = (F64(dive.floe.grip) / 1_000.0).atan()
  for (half, color, width) in [(1.15, "#06172699", 11), (1.1, "#ff7a6b", 5), (grip, "#d9f3fb", 5)] {
    pen.begin_path()
    pen.arc(x, y, radius, -pi / 2.0 - half, -pi / 2.0 + half)
    pen.stroke_style = color
    pen.line_width = width
    pen.line_cap = if width > 5 { :round } else { :butt }
    pen.stroke()
  }

  pen.line_cap = :round
  angle = (-F64(tilt) / 1_000.0).atan()
  needle = [18.0, radius + 7.0].map(reach => (x + reach * angle.sin(), y - reach * angle.cos()))
  stroke_line(pen, needle, "#061726", 6.0)
  stroke_line(pen, needle, if tilt.abs() > dive.floe.grip { "#ff7a6b" } else { "#ffffff" }, 3.0)
}
