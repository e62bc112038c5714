import ./helpers {
  Run, dive_of, hold, slides_the_pup, slow_trio, spares_the_pup, tips_the_pup_first,
  tips_the_pup_last, wakes_the_sleeper,
}
import ./units { sea_width }
import ./wave { full_push }

fn go_to(edit dive: Dive, x: Millimeters, lane: Lane) {
  hold(edit dive, Controls { x, depth: lane.middle() }, 3_500)
}

fn push(edit dive: Dive, time: Milliseconds) {
  hold(edit dive, Controls { x: dive.orca.x, depth: dive.orca.depth, is_pushing: true }, time)
}

test "a run raises the wave of the lane that she's in, right above her" (lane: Lane) {
  var dive = Dive(:dawn)
  go_to(edit dive, 10_000, lane)
  push(edit dive, 600)
  [wave] = dive.sea.waves else panic("there should be one wave")
  expect wave.lane == lane and (wave.origin - 10_000).abs() < 100
  expect dive.sea.height_at(dive.orca.x, dive.now) == lane.full_height / 2
}

test "a run ends by itself at full height, and a press that's still held starts no other" {
  var dive = Dive(:dawn)
  go_to(edit dive, 10_000, :ripple)
  hold(edit dive, Controls { x: 10_000, depth: Lane.chop.middle(), is_pushing: true }, 4_000)
  expect dive.sea.waves.map(wave => (wave.lane, wave.pushed)) == [(Lane.ripple, full_push)]
  expect dive.open_lane() == :chop
}

test "there's no run above the lanes, near the floe, or twice in one lane" {
  var dive = Dive(:dawn)
  expect dive.lane_for_run() fails Obstacle.too_shallow
  push(edit dive, 50)
  go_to(edit dive, 43_000, :chop)
  expect dive.lane_for_run() fails Obstacle.too_near
  push(edit dive, 50)
  expect dive.sea.waves.is_empty()

  go_to(edit dive, 20_000, :chop)
  push(edit dive, 50)
  go_to(edit dive, 20_000, :chop)
  expect dive.lane_for_run() fails Obstacle.churned(:chop)
  push(edit dive, 50)
  expect dive.sea.waves.size == 1
}

test "the seabed keeps her out of the lanes below it" {
  var dive = Dive(:shelf)
  go_to(edit dive, 10_000, :swell)
  expect dive.open_lane() == :roller
}

test "a run is cut short when her air runs out, and she comes up" {
  var dive = Dive(:squall)
  hold(edit dive, Controls { x: 10_000, depth: Lane.swell.middle() }, Floe.squall.air - 400)
  push(edit dive, 5_000)
  expect dive.sea.waves[0].pushed == 400
  expect dive.air_left() == 0 and not dive.orca.is_under()
}

test "a dive with no waves is over a second after she surfaces" {
  var dive = Dive(:dawn)
  while dive.orca.is_under() { dive.step(Controls { x: start_place, depth: -1_000 }) }

  hold(edit dive, Controls { x: 0, depth: 9_000 }, 995)
  expect not dive.is_over()
  dive.step(Controls { x: 0, depth: 9_000 })
  expect dive.is_over()
}

// Her top speeds are 11 m/s across, and 7 m/s up or down.
fn is_one_stroke(from: Orca, to: Orca) -> Bool {
  (to.x - from.x).abs() <= 55 and (to.depth - from.depth).abs() <= 35
}

type Meters = Int where -20 <= it <= 110
type Tenths = Int where 1 <= it <= 20
data Move { across: Meters, down: Meters, is_pushing: Bool, tenths: Tenths }

test "however she's steered, she stays in the sea, and the dive ends" (floe: Floe, moves: [Move]) {
  var dive = Dive(floe)
  for move in moves[..min(moves.size, 12)] {
    controls = Controls {
      x: move.across * 1_000,
      depth: move.down * 250,
      is_pushing: move.is_pushing,
    }

    hold(edit dive, controls, move.tenths * 100)
  }

  while not dive.is_over() and dive.now < 60_000 { dive.step(Controls { x: 0, depth: 9_000 }) }

  expect dive.is_over()
  expect dive.path.all(orca => 0 < orca.x < sea_width)
  expect dive.path.all(orca => orca.depth < floe.deepest.bottom())
  for i in 1..dive.path.size { expect is_one_stroke(dive.path[i - 1], dive.path[i]) }

  expect Set.of(dive.sea.waves.map(wave => wave.lane)).size == dive.sea.waves.size
}

test "from under the big pan, she comes up beside it, however she's sent up" {
  var dive = Dive(:dusk)
  below = Controls { x: 72_000, depth: 6_000 }
  hold(edit dive, below, 8_000)
  expect (dive.orca.x - 72_000).abs() < 100 and (dive.orca.depth - 6_000).abs() < 100

  way = each("steered", "called", "out of air")
  if way == "called" { dive.come_up() }
  controls = if way == "steered" { Controls { x: 72_000, depth: -2_000 } } else { below }
  while not dive.is_over() and dive.now < 60_000 { dive.step(controls) }

  expect dive.path.count(orca => 62_000 < orca.x < 82_000 and orca.depth < 4_000) == 0
  expect dive.crate.farthest_slide() == 0
  surfaced = dive.surfaced_at else panic("she should be up")
  expect dive.is_over() and surfaced < if way == "out of air" { 27_000 } else { 11_000 }
}

// These keep close to the floes, and to the depth where the ice ends.
type NearFloe = Int where 42 <= it <= 88
type HalfMeters = Int where -4 <= it <= 14
type Strokes = List<(NearFloe, HalfMeters, Tenths)> where it.size <= 8

test "however she's steered round the ice, she never enters it, jumps or fails to come up" (
  floe: Floe,
  strokes: Strokes,
  is_called_up: Bool,
  starts_by_pup: Bool,
) {
  var dive = Dive(floe)
  start = if starts_by_pup { floe.pup_place else 72_000 } else { 72_000 }
  hold(edit dive, Controls { x: start, depth: 5_000 }, 4_500)
  for (across, down, tenths) in strokes {
    hold(edit dive, Controls { x: across * 1_000, depth: down * 500 }, tenths * 100)
  }

  // Four seconds is enough, even with the pointer right over the floe.
  if is_called_up { dive.come_up() }
  hold(edit dive, Controls { x: start, depth: -2_000 }, 4_000)
  surfaced = dive.orca_at(dive.surfaced_at else panic("she should be up"))
  hold(edit dive, Controls { x: 2 * start - surfaced.x, depth: -2_000 }, 4_000)
  expect dive.is_over() and dive.orca.facing == if surfaced.x < 72_000 { 1_000 } else { -1_000 }

  for i in 1..dive.path.size {
    (before, orca) = (dive.path[i - 1], dive.path[i])
    expect orca.depth >= 4_000 or (orca.x - 72_000).abs() >= floe.width / 2 + 4_000
    expect is_one_stroke(before, orca)
    expect orca.depth > 0 or (orca.x < 72_000) == (surfaced.x < 72_000)
    expect 0 < orca.x < sea_width
    pup = floe.pup_place else continue
    expect orca.depth >= 4_000 or (orca.x - pup).abs() >= 6_000
    expect orca.depth > 0 or (orca.x < pup) == (surfaced.x < pup)
  }

  expect dive.crate.farthest_slide() == 0 and (dive.pup?.farthest_slide() else 0) == 0
}

test "she passes under the ice both ways, even when she's steered straight at it" {
  // There's one of each width, and each has the air for it.
  floe = each(Floe.shelf, :dawn, :noon, :dusk)
  depth = each(1_400, 4_200)
  var dive = Dive(floe)
  for x in [82_500, 50_000] {
    hold(edit dive, Controls { x, depth }, 8_000)
    expect (dive.orca.x - x).abs() < 200 and (dive.orca.depth - depth).abs() < 500
  }
}

test "she passes under both floes either way, and can come up close to the surface between them" {
  var dive = Dive(each(Floe.nursery, :sleeper, :hush))
  for (x, time) in [(82_500, 8_000), (63_000, 5_000), (44_000, 5_000)] {
    hold(edit dive, Controls { x, depth: 1_400 }, time)
    expect (dive.orca.x - x).abs() < 200 and (dive.orca.depth - 1_400).abs() < 500
  }
}

// With her look ahead of 12 m, she sees from one end of the pup's ice just to the other.
test "she ducks under the pup's ice from the very edge of its clearance" {
  (from, to) = each((50_000, 63_000), (62_000, 45_000))
  var orca = Orca { x: from, depth: 1_400 }
  for _ in 0..1_000 { orca.swim_toward(to, 1_400, :nursery) }

  expect (orca.x - to).abs() < 200
}

test "from under the pup, she surfaces on the nearer side, and watches from there" {
  (x, least, most) =
    each((55_900, 46_000, 50_000), (56_100, 62_000, 65_000), (71_000, 62_000, 65_000))
  var dive = Dive(:nursery)
  hold(edit dive, Controls { x, depth: 6_000 }, 8_000)
  if each("steered", "called") == "called" { dive.come_up() }
  hold(edit dive, Controls { x, depth: -2_000 }, 8_000)
  expect dive.is_over()
  for orca in dive.path {
    expect orca.depth > 0 or least <= orca.x <= most
    is_by_ice = 50_000 < orca.x < 62_000 or 65_000 < orca.x < 79_000
    expect orca.depth >= 4_000 or not is_by_ice
  }

  expect dive.crate.farthest_slide() == 0 and dive.pup?.farthest_slide() == 0
}

// Whether a dive wins, when its crate and its pup fell, and where the pup ends up.
fn outcome(floe: Floe, runs: [Run]) -> (Bool, Time?, Time?, Millimeters?) {
  dive = dive_of(floe, runs)
  expect dive.sea.waves.map(wave => wave.pushed) == runs.map(_ => full_push)
  (dive.is_won(), dive.crate.fell_at, dive.pup?.fell_at, dive.pup?.offset)
}

const hush_surge: Run = (:surge, 13_000, 11_450)
const hush_swell: Run = (:swell, 17_000, 13_800)

const sleeper_spares: List<Run> = [
  (:ripple, 20_000, 2_000), (:chop, 20_000, 5_100), (:surge, 20_000, 9_200),
]

test outcome {
  :nursery, spares_the_pup                    => (true, 14_095, none, 0)
  :nursery, slides_the_pup                    => (true, 16_180, none, -77)
  :nursery, tips_the_pup_first                => (false, 12_770, 9_850, 2_044)
  :nursery, tips_the_pup_last                 => (false, 14_300, 17_100, 2_039)
  :nursery, tips_the_pup_last[..2]            => (true, 14_300, none, 0)
  :sleeper, sleeper_spares                    => (true, 18_445, none, 0)
  :sleeper, wakes_the_sleeper                 => (false, 18_365, 13_445, -2_039)
  :hush, slow_trio                            => (false, none, none, 1_046)
  :hush, slow_trio + [hush_swell]             => (true, 22_055, none, 0)
  :hush, slow_trio + [hush_surge, hush_swell] => (false, 21_865, 16_525, -2_026)
}

test "the pup's ice changes no wave, and where there's no pup nothing falls but the crate" {
  (with_pup, without) = (dive_of(:nursery, tips_the_pup_first), dive_of(:dawn, tips_the_pup_first))
  expect with_pup.sea == without.sea
  expect without.is_won() and without.pup is none
}

test "the pup's fall ends the set, though there's still time for another wave" {
  var dive = Dive(:nursery)
  for (lane, x, start) in [
    (Lane.ripple, 12_000, 2_000),
    (:surge, 20_000, 6_000),
    (:swell, 28_000, 8_750),
  ] {
    hold(edit dive, Controls { x, depth: lane.middle() }, start - dive.now)
    push(edit dive, full_push + tick)
  }

  while dive.activity != :watching { dive.step(Controls { x: 20_000, depth: 7_800 }) }

  expect dive.pup?.fell_at == dive.now - tick and dive.crate.fell_at is none
  expect dive.last_arrival() is some(arrival) and arrival - dive.now > too_late
}

test "a win waits until the last wave has wholly passed the pup" {
  // The swell's tail is 21.65 m behind its crest, which gets from 20.043 m to 79.65 m in 9.544 s.
  expect dive_of(:nursery, spares_the_pup).won_at() == 16_044

  // These have both passed the pup before the crate falls.
  expect dive_of(:nursery, tips_the_pup_last[..2]).won_at() == 14_300
}

test "a dive goes on after the crate has fallen, while a wave is still coming for the pup" {
  // The ripple's tail leaves the pup's ice once it has gone 51.149 m, at 3.06 m/s.
  dive = dive_of(:nursery, spares_the_pup + [(Lane.ripple, 12_000, 10_000)])
  expect dive.crate.fell_at == 14_095 and dive.won_at() == 26_716 and dive.now == 26_720
}
