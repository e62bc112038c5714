// One breath: from the moment the orca goes under until her waves have passed the floe.
import ./floe { Floe, floe_place }
import ./ice { Ice, rise_under }
import ./lane { Lane, lane_at }
import ./lookout { go_and_watch, way_up }
import ./orca { Orca, is_in_ice }
import ./passing {
  is_level_once_passed, is_past_the_pup, passing_time, past_the_pup_at, stays_level_under_the_pup,
}
import ./rider { Rider }
import ./sea { Sea, have_same_past }
import ./track { Track, has_ridden, rides_one_tick }
import ./units { Millimeters, Milliseconds, Time, has_come, is_a_tick_so_far, tick }
import ./wave { Wave }

// Where the player wants her to be, and whether they're asking for a run.
pub data Controls { x: Millimeters, depth: Millimeters, is_pushing: Bool = false }

pub type Activity = swimming | running(Lane) | watching

// Why she can't start a run where she is.
pub type Obstacle = too_shallow | too_near | churned(Lane)

pub type Dive {
  pub readonly floe: Floe,
  pub readonly now: Time,
  pub readonly sea: Sea,
  pub readonly orca: Orca,
  pub readonly crate: Track,
  pub readonly pup: Track?,
  pub readonly activity: Activity,
  pub readonly surfaced_at: Time?,
  // The replay's record of the orca, who can't be worked out again from the waves.
  path: List<Orca>,
  was_pushing: Bool,
}
  // Her path has the start, and each tick since, so it ends with the present.
  claim @path.size * tick == @now + tick and @path[@path.size - 1] == @orca
  // She's at the surface from `surfaced_at` on, and never before.
  claim @surfaced_at is none or is_a_tick_so_far(@surfaced_at, @now)
  claim every i, orca in @path { (orca.depth == 0) == has_come(@surfaced_at, i * tick) }
  // She's never inside the ice.
  claim every orca in @path { not is_in_ice(@floe, orca) }
  // Each rider is on its own ice, and there's a pup just where the floe has one.
  claim @crate.ice == Ice { middle: floe_place, width: @floe.width, grip: @floe.grip }
  claim @pup?.ice == @floe.pup_ice()
  // In every tick, each obeyed its grip on the sea that the replay shows.
  claim has_ridden(@crate, @sea, @now)
  claim if @pup is some(pup) { has_ridden(pup, @sea, @now) }
  // Calm water never moves either.
  claim if @sea.waves.is_empty() { are_in_the_middle(@crate, @pup) }
  // Each lane gives one wave, which starts 30 m or more from the middle of the floe.
  claim every i, wave in @sea.waves {
    every earlier in 0..i { @sea.waves[earlier].lane != wave.lane }
  }
  claim every wave in @sea.waves { floe_place - wave.origin >= 30_000 }

pub spec fn are_in_the_middle(crate: Track, pup: Track?) -> Bool {
  crate.offset == 0 and (pup?.offset else 0) == 0
}

// Any nearer to the floe than this, there's no room for a run.
pub const open_water_end = 42_000

pub const start_place = 24_000

// No new wave could get to the floe in this time, so she may as well come up and look.
pub const too_late = 4_000

pub fn Dive.new(floe: Floe) -> Dive {
  claim result.orca.is_under() and result.floe == floe
  claim result.sea.waves.is_empty() and are_in_the_middle(result.crate, result.pup)
  claim result.air_left() == floe.air and result.orca.x == 24_000

  orca = Orca { x: start_place, depth: 100 }
  Dive {
    floe,
    now: 0,
    sea: Sea.calm(),
    orca,
    crate: Track(floe.crate_ice()),
    pup: floe.pup_ice().map(ice => Track(ice)),
    activity: :swimming,
    surfaced_at: none,
    path: [orca],
    was_pushing: false,
  }
}

// This is none for the pup, at a floe that has no pup.
pub fn Dive.track_of(self, rider: Rider) -> read Track? {
  match rider {
    :crate => @crate
    :pup => @pup
  }
}

// The orca in the last tick at or before `time`.
pub fn Dive.orca_at(self, time: Time) -> Orca {
  claim every i, orca in @path {
    if i * tick <= time < (i + 1) * tick { result == orca }
  }

  claim if time == @now { result == @orca }

  // Her spray is drawn from the time of her breath, so that agrees with the whole path.
  claim (result.depth == 0) == has_come(@surfaced_at, time)

  @path[time / tick]
}

pub fn Dive.air_left(self) -> Milliseconds { max(0, @floe.air - (@surfaced_at else @now)) }

// The crate has fallen, and any pup is still on, with every wave wholly past its ice.
pub spec fn has_won(dive: Dive) -> Bool {
  dive.crate.fell_at is not none
    and dive.pup?.fell_at is none
    and is_past_the_pup(dive.floe, dive.sea, dive.now)
}

pub fn Dive.is_won(self) -> Bool {
  claim result == has_won(self)

  @won_at() is not none
}

pub fn Dive.won_at(self) -> Time? {
  time = max(try @crate.fell_at, past_the_pup_at(@floe, @sea))
  if @pup?.fell_at is none and time <= @now { time } else { none }
}

pub fn Dive.last_arrival(self) -> Time? {
  claim every wave in @sea.waves { result is some(last) and wave.arrival_at(floe_place) <= last }
  claim if result is some(last) {
    any wave in @sea.waves { wave.arrival_at(floe_place) == last }
  }

  @sea.waves.map(wave => Time(wave.arrival_at(floe_place))).max()
}

// Whether she's up, and there's nothing left to see.
pub fn Dive.is_over(self) -> Bool {
  claim if result { @orca.depth == 0 }

  // Once she's up, it only waits for her waves to pass, and for whatever fell to settle.
  spec last_fall = max(@crate.fell_at else 0, @pup?.fell_at else 0)
  claim if @surfaced_at is some(time) and @now >= max(time, last_fall) + 4_000 {
    result or any wave in @sea.waves { @now < wave.arrival_at(floe_place) + 4_000 }
  }

  // A dive is never called lost while a wave could still rock the floe.
  claim if result and @crate.offset.abs() <= @floe.width / 2 {
    every later: Time {
      if later >= @now { rise_under(@floe.crate_ice(), @sea, later) == 0 }
    }
  }

  // Nor is any dive over while a wave could still rock the pup. So by then it's won, or never will
  // be.
  claim if result and @floe.pup_ice() is some(ice) {
    every later: Time {
      if later >= @now { rise_under(ice, @sea, later) == 0 }
    }
  }

  claim if result {
    has_won(self) == (@crate.fell_at is not none and @pup?.fell_at is none)
  }

  surfaced = @surfaced_at else return false
  settled = match @crate.fell_at {
    some(fell) => fell + passing_time
    none => @last_arrival().map(arrival => arrival + passing_time) else 0
  }

  prove every later: Time {
    if @crate.fell_at is none and later >= settled {
      rise_under(@floe.crate_ice(), @sea, later) == 0
    }
  } by {
    is_level_once_passed(@floe, @sea, later)
  }

  is_pup_settled = @now >= (@pup?.fell_at.map(fell => fell + passing_time) else 0)
  @now >= max(surfaced + 1_000, settled) and @now >= past_the_pup_at(@floe, @sea) and is_pup_settled
}

// The lane that a run would take from where she is now.
pub fn Dive.lane_for_run(self) -> Lane {
  lane = lane_at(@orca.depth) else fail Obstacle.too_shallow
  if @sea.wave_in(lane) is not none { fail Obstacle.churned(lane) }
  if @orca.x > open_water_end { fail Obstacle.too_near }
  lane
}

// Ends the set, and sends her up.
pub fn Dive.come_up(edit self) {
  claim identical(self, Dive { ..old self, activity: :watching })

  @activity = :watching
}

// Lets one tick go by.
pub fn Dive.step(edit self, controls: Controls) {
  // Nothing changes the water that has already been seen, so the replay shows what happened.
  claim have_same_past(@sea, old @sea, old @now)
  claim @path == old @path + [@orca]
  claim @now == old @now + tick and @floe == old @floe

  // A wave that has been raised stays in the sea, and keeps its length and its course.
  claim @sea.waves.size >= old @sea.waves.size
  claim every i, wave in old @sea.waves {
    @sea.waves[i] == Wave { ..wave, pushed: @sea.waves[i].pushed }
  }

  // A new wave takes a push. It starts right where she is, and her depth sets its lane. None may
  // start once the crate or the pup has fallen.
  claim @sea.waves.size <= old @sea.waves.size + 1
  claim if @sea.waves.get(old @sea.waves.size) is some(wave) {
    controls.is_pushing
      and old @crate.fell_at is none
      and (old @pup)?.fell_at is none
      and wave == Wave { lane: wave.lane, origin: old @orca.x, born: old @now, pushed: tick }
      and wave.lane.top() <= old @orca.depth < wave.lane.bottom()
  }

  // The crate and the pup keep the same rule.
  claim every rider: Rider {
    if (old self).track_of(rider) is some(before) {
      @track_of(rider) is some(after) and rides_one_tick(before, after, @sea, @now)
    }
  }

  // A win is final, and so is the pup's fall.
  claim if has_won(old self) { has_won(self) and @pup?.offset == (old @pup)?.offset }
  claim if (old @pup)?.fell_at is not none { @pup?.fell_at == (old @pup)?.fell_at }

  // A set is built on one breath. Once she's up she stays up, and without air she raises nothing.
  claim if not old @orca.is_under() { not @orca.is_under() }
  claim if not old @orca.is_under() or old @now >= @floe.air { identical(@sea, old @sea) }

  // Once she's up, she keeps to her side of each floe.
  claim if not old @orca.is_under() { (@orca.x < floe_place) == (old @orca.x < floe_place) }
  claim if not old @orca.is_under() and @floe.pup_place is some(middle) {
    (@orca.x < middle) == (old @orca.x < middle)
  }

  // Outside a run, she goes no farther in a tick than her top speeds take her.
  claim if old @activity is not :running(_) and @sea.waves.size == old @sea.waves.size {
    (@orca.x - old @orca.x).abs() <= 55 and (@orca.depth - old @orca.depth).abs() <= 35
  }

  // Once the set has ended, nothing keeps her from the surface.
  claim if @activity == :watching and old @orca.is_under() {
    way_up(@floe, @orca) < way_up(@floe, old @orca)
  }

  // The set ends just when it has to, or has been told to, and no wave grows after that.
  claim (@activity == :watching) == (old @activity == :watching or must_end_set(old self))
  claim if @activity == :watching { identical(@sea, old @sea) }

  if @has_finished_set() { @activity = :watching }
  orca = match @activity {
    :swimming => @swim(controls)
    :running(lane) => @run(lane, controls)
    :watching => go_and_watch(@orca, @floe)
  }

  @was_pushing = controls.is_pushing
  @end_tick(orca)
}

// Only surfacing or a lack of air cuts a run short.
spec fn must_end_set(dive: Dive) -> Bool {
  waves = dive.sea.waves
  is_out_of_lanes = waves.size == Int(dive.floe.deepest) + 1
  is_too_late = waves.size > 0
    and every wave in waves { wave.arrival_at(floe_place) < dive.now + 4_000 }
  has_any_fallen = dive.crate.fell_at is not none or dive.pup?.fell_at is not none
  has_no_more_to_do = is_out_of_lanes or is_too_late or has_any_fallen
  dive.orca.depth == 0
    or dive.now >= dive.floe.air
    or (dive.activity == :swimming and has_no_more_to_do)
}

fn Dive.has_finished_set(self) -> Bool {
  claim result == must_end_set(self)

  if not @orca.is_under() or @now >= @floe.air { return true }
  if @activity != :swimming { return false }
  is_too_late = @last_arrival() is some(arrival) and arrival - @now < too_late
  has_any_fallen = @crate.fell_at is not none or @pup?.fell_at is not none
  is_too_late or has_any_fallen or @sea.waves.size == @floe.lanes().size
}

// Each activity returns the orca as she'll be at the end of the tick.
//
// A run takes a fresh press, so that one which is still held doesn't spend the next lane too.
fn Dive.swim(edit self, controls: Controls) -> Orca {
  claim have_same_past(@sea, old @sea, old @now)

  if controls.is_pushing and not @was_pushing and @open_lane() is some(lane) {
    @sea.raise(lane, @orca.x, @now)
    @activity = :running(lane)
    return @run(lane, controls)
  }

  var orca = @orca
  orca.swim_toward(controls.x, controls.depth, @floe)
  orca
}

pub fn Dive.open_lane(self) -> Lane? {
  @lane_for_run() catch _ { return none }
}

fn Dive.run(edit self, lane: Lane, controls: Controls) -> Orca {
  claim have_same_past(@sea, old @sea, old @now)

  if not (controls.is_pushing and @sea.push(@now)) { @activity = :swimming }
  wave = @sea.wave_in(lane) else panic("a run has no wave")
  var orca = @orca
  orca.run_under(wave.crest_at(@now + tick), lane, @floe)
  orca
}

// The orca, the riders and their records all move on together, so that they never disagree.
fn Dive.end_tick(edit self, take orca: Orca) {
  proved require @orca.is_under() or not orca.is_under()
  proved require not is_in_ice(@floe, orca)

  claim @path == old @path + [@orca]
  claim rides_one_tick(old @crate, @crate, @sea, @now)
  claim if old @pup is some(before) {
    @pup is some(after) and rides_one_tick(before, after, @sea, @now)
  }

  // Once every wave has passed the pup, nothing moves it.
  claim if is_past_the_pup(@floe, @sea, old @now) {
    is_past_the_pup(@floe, @sea, @now)
      and @pup?.offset == (old @pup)?.offset
      and @pup?.fell_at == (old @pup)?.fell_at
  }

  spec before = @now
  @now += tick
  proof stays_level_under_the_pup(@floe, @sea, before, @now)
  @orca = orca
  if not @orca.is_under() and @surfaced_at is none { @surfaced_at = @now }
  @path.push(@orca)
  @crate.step(@sea, @now)
  if edit @pup is some(pup) { pup.step(@sea, @now) }
}
