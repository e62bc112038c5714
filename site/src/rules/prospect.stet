// What her waves would have done if their pushes had been whole, or their crests on time too.
import ./floe { Floe, floe_place }
import ./ice { Ice }
import ./lane { Lane }
import ./rider { is_overboard, ride }
import ./sea { Sea }
import ./timing { place_to_be }
import ./units { Millimeters, Milliseconds, tick }
import ./wave { Wave, full_push, reach }

// Lanes that only just win lose if their crests arrive exactly together, but not if some are a
// little off.
pub type Prospect = tips_the_pup | too_weak | only_just_wins | wins

// After a dive, a crest that got to the floe no more than this early or late is called on time.
// The ring that she aims at during the dive allows more, which is `ring_leeway` in timing.stet.
pub const crest_leeway = 50

// The waves set out this long before they arrive, and have left every floe this long after.
const run_up = 12_000
const run_out = 5_000

// How many ticks a rider has to be followed for, from time 0, if the last crest is due then.
fn ticks_to_follow(last_arrival: Milliseconds) -> Int { (last_arrival + run_out) / tick + 1 }

pub fn prospect_of(lanes: [Lane], floe: Floe) -> Prospect {
  waves = lanes.sorted_by(lane => lane.speed()).map(perfect_wave)
  exact = outcome_of(Sea.of(waves), floe)
  if exact != :wins and does_any_mix_win(waves, floe) { :only_just_wins } else { exact }
}

// The same waves, started at the same places and times.
pub fn would_win_if_whole(sea: Sea, floe: Floe) -> Bool {
  outcome_of(Sea.of(sea.waves.map(wave => Wave { ..wave, pushed: full_push })), floe) == :wins
}

fn outcome_of(sea: Sea, floe: Floe) -> Prospect {
  if floe.pup_ice() is some(ice) and does_sea_tip(sea, ice) { return :tips_the_pup }
  if does_sea_tip(sea, floe.crate_ice()) { :wins } else { :too_weak }
}

fn perfect_wave(lane: Lane) -> Wave {
  // Every lane's crest gets to the crate's floe in the same millisecond.
  claim result.lane == lane and result.arrival_at(floe_place) == run_up

  // It's fully grown before it touches any ice, and is past all of it by the end.
  claim result.size_at(full_push) == lane.full_height
  claim result.crest_at(full_push) + reach(lane) <= 50_000
  claim result.crest_at(run_up + run_out) - reach(lane) >= 78_000

  Wave { lane, origin: place_to_be(lane, run_up), born: 0, pushed: full_push }
}

// Whether this sea tips a rider off the ice, whenever its waves arrive.
fn does_sea_tip(sea: Sea, ice: Ice) -> Bool {
  last_arrival = sea.waves.map(wave => wave.arrival_at(floe_place)).max() else return false
  var offset = 0
  for step in 0..ticks_to_follow(last_arrival) {
    offset = ride(ice, offset, ice.pose_on(sea, step * tick).tilt)
  }

  is_overboard(ice, offset)
}

fn does_any_mix_win(waves: [Wave], floe: Floe) -> Bool {
  crate = Passage(waves, floe.crate_ice())
  pup = floe.pup_ice().map(ice => Passage(waves, ice))
  mixes_of(waves.size)
    .any(lags => not (pup?.does_mix_tip(lags) else false) and crate.does_mix_tip(lags))
}

// Every way for each wave but the first, which is the slowest, to be early, exact or late.
fn mixes_of(count: Int) -> List<List<Milliseconds>> {
  var mixes: List<List<Milliseconds>> = [[]]
  for i in 0..count {
    lags: List<Milliseconds> = if i == 0 { [0] } else { [-crest_leeway, 0, crest_leeway] }
    mixes = mixes.flat_map(mix => lags.map(lag => mix + [lag]))
  }

  mixes
}

// Five waves have 81 mixes, and working out the sea for each would hold up the card. So this has
// each wave's `rises` under one piece of ice, tick by tick, and a mix only adds them up.
data Passage { ice: Ice, rises: List<List<Millimeters>> }

// Its waves are perfect ones, which are all due at `run_up`.
const passage_ticks = ticks_to_follow(run_up)
const spare_ticks = crest_leeway / tick

fn Passage.new(waves: [Wave], ice: Ice) -> Passage {
  rises = waves.map(
    wave => List.filled_by(
      passage_ticks + 2 * spare_ticks,
      i => ice.rise_from(wave, (i - spare_ticks) * tick),
    )
  )

  Passage { ice, rises }
}

// Whether its waves tip a rider off the ice, if each is late by its lag.
fn Passage.does_mix_tip(self, lags: [Milliseconds]) -> Bool {
  starts = lags.map(lag => spare_ticks - lag / tick)
  var offset = 0
  for step in 0..passage_ticks {
    var rise = 0
    for i, start in starts { rise += @rises[i][start + step] }

    offset = ride(@ice, offset, @ice.tilt_for(rise))
  }

  is_overboard(@ice, offset)
}
