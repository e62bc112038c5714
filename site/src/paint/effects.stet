// Bubbles, spray and fish. Each is worked out from the dive's record and the time, so the replay
// has them too. None of them moves the water.
import browser
import ../rules/dive { Dive }
import ../rules/units { Time }
import ./camera { Camera, mix }
import ./ice { fallen_crate_point, paint_fish, spill_delay }
import ./shapes { Pen, Point, fill_circle, scatter }
import ./whale { orca_point }

pub fn paint_effects(pen: Pen, camera: Camera, dive: Dive, time: Time) {
  paint_bubbles(pen, camera, dive, time)
  if dive.surfaced_at is some(surfaced) {
    orca = dive.orca_at(time)
    (x, y) = orca_point(camera, dive, orca, time)
    blowhole = (x + F64(orca.facing) / 500.0 * camera.meter(), y - 0.8 * camera.meter())
    paint_spray(pen, camera, blowhole, time - surfaced, 1.2)
  }

  if dive.crate.fell_at is some(fell) {
    splash = fell + 200
    paint_spray(pen, camera, fallen_crate_point(camera, dive, fell, splash), time - splash, 3.5)
    for fish in 0..fish_count { paint_loose_fish(pen, camera, dive, fell, fish, time) }
  }
}

const bubble_gap = 25
const bubble_life = 1_500

// Her tail leaves a thick trail on a run, and a thin one otherwise.
fn paint_bubbles(pen: Pen, camera: Camera, dive: Dive, time: Time) {
  for i in max(1, (time - bubble_life) / bubble_gap + 1)..=time / bubble_gap {
    made = i * bubble_gap
    is_run = dive.sea.waves.any(wave => wave.born <= made < wave.born + wave.pushed)
    if not is_run and i % 8 != 0 { continue }
    orca = dive.orca_at(made)
    depth = orca.depth - (time - made) + (1_400.0 * (scatter(i, 30) - 0.5)).to_int_clamped()
    if depth < 1_800 { continue }
    tail = camera.x_of(orca.x) - F64(orca.facing) / 280.0 * camera.meter()
    pen.global_alpha = 0.6 * (1.0 - F64(time - made) / F64(bubble_life))
    radius = (0.06 + 0.16 * scatter(i, 31)) * camera.meter()
    fill_circle(pen, tail + 6.0 * scatter(i, 32), camera.y_of_depth(depth), radius, "#e6fbff")
  }

  pen.global_alpha = 1
}

const spray_life = 1_100

// `fan` is how fast the drops spread sideways, in meters a second.
fn paint_spray(pen: Pen, camera: Camera, from: Point, age: Int, fan: F64) {
  if not (0 < age < spray_life) { return }
  meter = camera.meter()
  seconds = F64(age) / 1_000.0
  pen.global_alpha = 0.85 * (1.0 - (F64(age) / F64(spray_life)).powi(2))
  for i in 0..46 {
    across = (scatter(i, 33) * 2.0 - 1.0) * fan * seconds
    up = (3.0 + 5.5 * scatter(i, 34)) * seconds - 4.9 * seconds * seconds
    if up < 0.0 { continue }
    radius = (0.04 + 0.1 * scatter(i, 35)) * meter
    fill_circle(pen, from.0 + across * meter, from.1 - up * meter, radius, "#ffffff")
  }

  pen.global_alpha = 1
}

const fish_count = 12

// The fish get only this far along their curves until the dive is won.
const waiting_part = 0.4

// Each fish drifts out of the crate on a curve of its own, which ends in her mouth.
fn paint_loose_fish(pen: Pen, camera: Camera, dive: Dive, fell: Time, fish: Int, time: Time) {
  journey = F64(1_900 + fish * 130)
  since_win = dive.won_at().map(won => max(0, time - won)) else 0
  part = min(F64(time - fell - spill_delay) / journey, waiting_part + F64(since_win) / journey)
  if not (0.0 < part < 1.0) { return }
  meter = camera.meter()
  start = fallen_crate_point(camera, dive, fell, fell + spill_delay)
  bend = (
    start.0 + (scatter(fish, 36) * 12.0 - 7.0) * meter,
    start.1 + (3.0 + scatter(fish, 37) * 8.0) * meter,
  )
  orca = dive.orca_at(time)
  (x, y) = orca_point(camera, dive, orca, time)
  from = between(start, bend, part)
  to = between(bend, (x + F64(orca.facing) * 0.0032 * meter, y + 0.3 * meter), part)
  heading = (to.1 - from.1).atan2(to.0 - from.0) + 0.2 * (F64(time) / 50.0 + F64(fish)).sin()
  paint_fish(pen, between(from, to, part), heading, meter * min(1.0, 12.0 * (1.0 - part)))
}

fn between(a: Point, b: Point, part: F64) -> Point { (mix(a.0, b.0, part), mix(a.1, b.1, part)) }
