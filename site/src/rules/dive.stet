// One breath: from the moment the orca goes under until her waves have passed the floe.
import ./floe { Floe, floe_place }
import ./ice { Ice, rise_under }
import ./lane { Lane, lane_at }
import ./lookout { go_and_watch, way_up }
import ./orca { Orca, is_in_ice }
import ./passing {
  is_level_once_passed, is_past_the_pup, passing_time, past_the_pup_at, stays_level_under_the_pup,
}
import ./rider { Rider }
import ./sea { Sea, have_same_past }
import ./units { Millimeters, Milliseconds, Slope, Time, tick }
import ./wave { Wave }

// Where the player wants her to be, and whether they're asking for a run.
pub data Controls { x: Millimeters, depth: Millimeters, is_pushing: Bool = false }

pub type Activity = swimming | running(Lane) | watching

// Why she can't start a run where she is.
pub type Obstacle = too_shallow | too_near | churned(Lane)

// What can't be worked out again from the waves, and so is kept for the replay.
pub data Frame { orca: Orca, crate: Rider, pup: Rider }

pub type Dive {
  pub readonly floe: Floe,
  pub readonly now: Time,
  pub readonly sea: Sea,
  pub readonly orca: Orca,
  pub readonly crate: Rider,
  pub readonly pup: Rider,
  pub readonly activity: Activity,
  pub readonly surfaced_at: Time?,
  pub readonly crate_fell_at: Time?,
  pub readonly pup_fell_at: Time?,
  frames: List<Frame>,
  was_pushing: Bool,
}
  // The replay has a frame for the start, and one for each tick since.
  claim @frames.size * tick == @now + tick
  // Its first frame has the crate and the pup in the middle, and its last is the present.
  claim @frames[0].crate.offset == 0 and @frames[0].pup.offset == 0
  claim @frames[@frames.size - 1] == Frame { orca: @orca, crate: @crate, pup: @pup }
  // She's at the surface in just the frames from `surfaced_at` on.
  claim @surfaced_at is none or is_a_tick_so_far(@surfaced_at, @now)
  claim every i, frame in @frames { (frame.orca.depth == 0) == has_come(@surfaced_at, i * tick) }
  // She's never inside the ice.
  claim every frame in @frames { not is_in_ice(@floe, frame.orca) }
  // The crate is past the edge in just the frames from `crate_fell_at` on, and lies where it fell.
  claim @crate_fell_at is none or is_a_tick_so_far(@crate_fell_at, @now)
  claim every i, frame in @frames {
    if has_come(@crate_fell_at, i * tick) {
      frame.crate.offset.abs() > @floe.width / 2 and frame.crate == @crate
    } else {
      frame.crate.offset.abs() <= @floe.width / 2
    }
  }
  // From each frame to the next, the crate obeys its grip on the sea that the replay shows.
  claim every i in 1..@frames.size {
    obeys_grip(@floe.crate_ice(), @sea, i * tick, @frames[i - 1].crate, @frames[i].crate)
  }
  // The pup keeps the same rules on its own ice. Where there's no pup, none moves or falls.
  claim @pup_fell_at is none or is_a_tick_so_far(@pup_fell_at, @now)
  claim if @floe.pup_ice() is none { @pup_fell_at is none and @pup.offset == 0 }
  claim every i, frame in @frames {
    if has_come(@pup_fell_at, i * tick) {
      frame.pup.offset.abs() > 2_000 and frame.pup == @pup
    } else {
      frame.pup.offset.abs() <= 2_000
    }
  }
  claim every i in 1..@frames.size {
    if @floe.pup_ice() is some(ice) {
      obeys_grip(ice, @sea, i * tick, @frames[i - 1].pup, @frames[i].pup)
    }
  }
  // Calm water never moves either.
  claim if @sea.waves.is_empty() { @crate.offset == 0 and @pup.offset == 0 }
  // Each lane gives one wave, which starts 30 m or more from the middle of the floe.
  claim every i, wave in @sea.waves {
    every earlier in 0..i { @sea.waves[earlier].lane != wave.lane }
  }
  claim every wave in @sea.waves { floe_place - wave.origin >= 30_000 }

// A rider moves exactly when it's on its ice and the slope under it is past its grip, by at least a
// millimeter a meter. It then moves toward the lower water.
spec fn obeys_grip(ice: Ice, sea: Sea, time: Time, before: Rider, after: Rider) -> Bool {
  rise = rise_under(ice, sea, time)
  is_on_floe = before.offset.abs() <= ice.width / 2
  is_past_grip = rise.abs() * 1_000 >= (ice.grip + 1) * (ice.width / 2)
  if not (is_on_floe and is_past_grip) { return after.offset == before.offset }
  if rise > 0 { after.offset < before.offset } else { after.offset > before.offset }
}

spec fn is_a_tick_so_far(event: Time?, now: Time) -> Bool {
  event is some(time) and 0 < time <= now and time % tick == 0
}

spec fn has_come(event: Time?, time: Int) -> Bool { event is some(start) and start <= time }

// Any nearer to the floe than this, there's no room for a run.
pub const open_water_end = 42_000

pub const start_place = 24_000

// No new wave could get to the floe in this time, so she may as well come up and look.
pub const too_late = 4_000

pub fn Dive.new(floe: Floe) -> Dive {
  claim result.orca.is_under() and result.floe == floe
  claim result.sea.waves.is_empty() and result.crate.offset == 0 and result.pup.offset == 0
  claim result.air_left() == floe.air and result.orca.x == 24_000

  orca = Orca { x: start_place, depth: 100 }
  Dive {
    floe,
    now: 0,
    sea: Sea.calm(),
    orca,
    crate: Rider(),
    pup: Rider(),
    activity: :swimming,
    surfaced_at: none,
    crate_fell_at: none,
    pup_fell_at: none,
    frames: [Frame { orca, crate: Rider(), pup: Rider() }],
    was_pushing: false,
  }
}

pub fn Dive.tilt_at(self, time: Time) -> Slope { @floe.crate_ice().pose_on(@sea, time).tilt }

// The frame of the last tick at or before `time`.
pub fn Dive.frame_at(self, time: Time) -> Frame {
  claim every i, frame in @frames {
    if i * tick <= time < (i + 1) * tick { result == frame }
  }

  claim if time == @now { result == Frame { orca: @orca, crate: @crate, pup: @pup } }

  // The spray and the splashes are drawn from these times, so they agree with every frame.
  claim (result.orca.depth == 0) == has_come(@surfaced_at, time)
  claim (result.crate.offset.abs() > @floe.width / 2) == has_come(@crate_fell_at, time)
  claim (result.pup.offset.abs() > 2_000) == has_come(@pup_fell_at, time)

  @frames[time / tick]
}

// The farthest that the crate has been from the middle, either way.
pub fn Dive.farthest_slide(self) -> Millimeters {
  claim every frame in @frames { frame.crate.offset.abs() <= result }
  claim any frame in @frames { frame.crate.offset.abs() == result }

  @frames.map(frame => frame.crate.offset.abs()).max() else panic("a dive has no frames")
}

pub fn Dive.farthest_pup_slide(self) -> Millimeters {
  claim every frame in @frames { frame.pup.offset.abs() <= result }
  claim any frame in @frames { frame.pup.offset.abs() == result }

  @frames.map(frame => frame.pup.offset.abs()).max() else panic("a dive has no frames")
}

pub fn Dive.air_left(self) -> Milliseconds { max(0, @floe.air - (@surfaced_at else @now)) }

// The crate has fallen, and any pup is still on, with every wave wholly past its ice.
pub spec fn has_won(dive: Dive) -> Bool {
  dive.crate_fell_at is not none
    and dive.pup_fell_at is none
    and is_past_the_pup(dive.floe, dive.sea, dive.now)
}

pub fn Dive.is_won(self) -> Bool {
  claim result == has_won(self)

  @won_at() is not none
}

pub fn Dive.won_at(self) -> Time? {
  time = max(try @crate_fell_at, past_the_pup_at(@floe, @sea))
  if @pup_fell_at is none and time <= @now { time } else { none }
}

pub fn Dive.last_arrival(self) -> Time? {
  claim every wave in @sea.waves { result is some(last) and wave.arrival_at(floe_place) <= last }
  claim if result is some(last) {
    any wave in @sea.waves { wave.arrival_at(floe_place) == last }
  }

  @sea.waves.map(wave => Time(wave.arrival_at(floe_place))).max()
}

// Whether she's up, and there's nothing left to see.
pub fn Dive.is_over(self) -> Bool {
  claim if result { @orca.depth == 0 }

  // Once she's up, it only waits for her waves to pass, and for whatever fell to settle.
  spec last_fall = max(@crate_fell_at else 0, @pup_fell_at else 0)
  claim if @surfaced_at is some(time) and @now >= max(time, last_fall) + 4_000 {
    result or any wave in @sea.waves { @now < wave.arrival_at(floe_place) + 4_000 }
  }

  // A dive is never called lost while a wave could still rock the floe.
  claim if result and @crate.offset.abs() <= @floe.width / 2 {
    every later: Time {
      if later >= @now { rise_under(@floe.crate_ice(), @sea, later) == 0 }
    }
  }

  // Nor is any dive over while a wave could still rock the pup. So by then it's won, or never will
  // be.
  claim if result and @floe.pup_ice() is some(ice) {
    every later: Time {
      if later >= @now { rise_under(ice, @sea, later) == 0 }
    }
  }

  claim if result {
    has_won(self) == (@crate_fell_at is not none and @pup_fell_at is none)
  }

  surfaced = @surfaced_at else return false
  settled = match @crate_fell_at {
    some(fell) => fell + passing_time
    none => @last_arrival().map(arrival => arrival + passing_time) else 0
  }

  prove every later: Time {
    if @crate_fell_at is none and later >= settled {
      rise_under(@floe.crate_ice(), @sea, later) == 0
    }
  } by {
    is_level_once_passed(@floe, @sea, later)
  }

  is_pup_settled = @now >= (@pup_fell_at.map(fell => fell + passing_time) else 0)
  @now >= max(surfaced + 1_000, settled) and @now >= past_the_pup_at(@floe, @sea) and is_pup_settled
}

// The lane that a run would take from where she is now.
pub fn Dive.lane_for_run(self) -> Lane {
  lane = lane_at(@orca.depth) else fail Obstacle.too_shallow
  if @sea.wave_in(lane) is not none { fail Obstacle.churned(lane) }
  if @orca.x > open_water_end { fail Obstacle.too_near }
  lane
}

// Ends the set, and sends her up.
pub fn Dive.come_up(edit self) {
  claim identical(self, Dive { ..old self, activity: :watching })

  @activity = :watching
}

// Lets one tick go by.
pub fn Dive.step(edit self, controls: Controls) {
  // Nothing changes the water that has already been seen, so the replay shows what happened.
  claim have_same_past(@sea, old @sea, old @now)
  claim @frames == old @frames + [Frame { orca: @orca, crate: @crate, pup: @pup }]
  claim @now == old @now + tick and @floe == old @floe

  // A wave that has been raised stays in the sea, and keeps its length and its course.
  claim @sea.waves.size >= old @sea.waves.size
  claim every i, wave in old @sea.waves {
    @sea.waves[i] == Wave { ..wave, pushed: @sea.waves[i].pushed }
  }

  // A new wave takes a push. It starts right where she is, and her depth sets its lane. None may
  // start once the crate or the pup has fallen.
  claim @sea.waves.size <= old @sea.waves.size + 1
  claim if @sea.waves.get(old @sea.waves.size) is some(wave) {
    controls.is_pushing
      and old @crate_fell_at is none
      and old @pup_fell_at is none
      and wave == Wave { lane: wave.lane, origin: old @orca.x, born: old @now, pushed: tick }
      and wave.lane.top() <= old @orca.depth < wave.lane.bottom()
  }

  // The crate moves exactly when it's on the floe, and the floe tilts past its grip.
  spec was_on_floe = (old @crate.offset).abs() <= (old @floe).width / 2
  claim (@crate != old @crate)
    == (was_on_floe and @floe.crate_ice().pose_on(@sea, @now).tilt.abs() > @floe.grip)

  // It only moves downhill, toward the side where the summed waves are lower.
  claim if @crate.offset > old @crate.offset { rise_under(@floe.crate_ice(), @sea, @now) < 0 }
  claim if @crate.offset < old @crate.offset { rise_under(@floe.crate_ice(), @sea, @now) > 0 }

  // A win is final, and so is the pup's fall.
  claim if has_won(old self) { has_won(self) and @pup == old @pup }
  claim if old @pup_fell_at is not none { @pup_fell_at == old @pup_fell_at }

  // A set is built on one breath. Once she's up she stays up, and without air she raises nothing.
  claim if not old @orca.is_under() { not @orca.is_under() }
  claim if not old @orca.is_under() or old @now >= @floe.air { identical(@sea, old @sea) }

  // Once she's up, she keeps to her side of each floe.
  claim if not old @orca.is_under() { (@orca.x < floe_place) == (old @orca.x < floe_place) }
  claim if not old @orca.is_under() and @floe.pup_place is some(middle) {
    (@orca.x < middle) == (old @orca.x < middle)
  }

  // Outside a run, she goes no farther in a tick than her top speeds take her.
  claim if old @activity is not :running(_) and @sea.waves.size == old @sea.waves.size {
    (@orca.x - old @orca.x).abs() <= 55 and (@orca.depth - old @orca.depth).abs() <= 35
  }

  // Once the set has ended, nothing keeps her from the surface.
  claim if @activity == :watching and old @orca.is_under() {
    way_up(@floe, @orca) < way_up(@floe, old @orca)
  }

  // The set ends just when it has to, or has been told to, and no wave grows after that.
  claim (@activity == :watching) == (old @activity == :watching or must_end_set(old self))
  claim if @activity == :watching { identical(@sea, old @sea) }

  if @has_finished_set() { @activity = :watching }
  orca = match @activity {
    :swimming => @swim(controls)
    :running(lane) => @run(lane, controls)
    :watching => go_and_watch(@orca, @floe)
  }

  @was_pushing = controls.is_pushing
  @end_tick(orca)
}

// Only surfacing or a lack of air cuts a run short.
spec fn must_end_set(dive: Dive) -> Bool {
  waves = dive.sea.waves
  is_out_of_lanes = waves.size == Int(dive.floe.deepest) + 1
  is_too_late = waves.size > 0
    and every wave in waves { wave.arrival_at(floe_place) < dive.now + 4_000 }
  has_any_fallen = dive.crate_fell_at is not none or dive.pup_fell_at is not none
  has_no_more_to_do = is_out_of_lanes or is_too_late or has_any_fallen
  dive.orca.depth == 0
    or dive.now >= dive.floe.air
    or (dive.activity == :swimming and has_no_more_to_do)
}

fn Dive.has_finished_set(self) -> Bool {
  claim result == must_end_set(self)

  if not @orca.is_under() or @now >= @floe.air { return true }
  if @activity != :swimming { return false }
  is_too_late = @last_arrival() is some(arrival) and arrival - @now < too_late
  has_any_fallen = @crate_fell_at is not none or @pup_fell_at is not none
  is_too_late or has_any_fallen or @sea.waves.size == @floe.lanes().size
}

// Each activity returns the orca as she'll be at the end of the tick.
//
// A run takes a fresh press, so that one which is still held doesn't spend the next lane too.
fn Dive.swim(edit self, controls: Controls) -> Orca {
  claim have_same_past(@sea, old @sea, old @now)

  if controls.is_pushing and not @was_pushing and @open_lane() is some(lane) {
    @sea.raise(lane, @orca.x, @now)
    @activity = :running(lane)
    return @run(lane, controls)
  }

  var orca = @orca
  orca.swim_toward(controls.x, controls.depth, @floe)
  orca
}

pub fn Dive.open_lane(self) -> Lane? {
  @lane_for_run() catch _ { return none }
}

fn Dive.run(edit self, lane: Lane, controls: Controls) -> Orca {
  claim have_same_past(@sea, old @sea, old @now)

  if not (controls.is_pushing and @sea.push(@now)) { @activity = :swimming }
  wave = @sea.wave_in(lane) else panic("a run has no wave")
  var orca = @orca
  orca.run_under(wave.crest_at(@now + tick), lane, @floe)
  orca
}

// The orca, the riders and their record all move on together, so that they never disagree.
fn Dive.end_tick(edit self, take orca: Orca) {
  proved require @orca.is_under() or not orca.is_under()
  proved require not is_in_ice(@floe, orca)

  // Once every wave has passed the pup, nothing moves it.
  claim if is_past_the_pup(@floe, @sea, old @now) {
    is_past_the_pup(@floe, @sea, @now) and @pup == old @pup and @pup_fell_at == old @pup_fell_at
  }

  spec before = @now
  @now += tick
  proof stays_level_under_the_pup(@floe, @sea, before, @now)
  @orca = orca
  if not @orca.is_under() and @surfaced_at is none { @surfaced_at = @now }

  crate_ice = @floe.crate_ice()
  @crate.ride(crate_ice, crate_ice.pose_on(@sea, @now).tilt)
  if @crate.is_overboard(crate_ice) and @crate_fell_at is none { @crate_fell_at = @now }
  if @floe.pup_ice() is some(pup_ice) {
    @pup.ride(pup_ice, pup_ice.pose_on(@sea, @now).tilt)
    if @pup.is_overboard(pup_ice) and @pup_fell_at is none { @pup_fell_at = @now }
  }

  @frames.push(Frame { orca: @orca, crate: @crate, pup: @pup })
}
