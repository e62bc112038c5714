// What a choice of lanes would do if its timing and its pushes were perfect.
import ./floe { Floe, floe_place }
import ./ice { Ice }
import ./lane { Lane }
import ./rider { Rider }
import ./sea { Sea }
import ./timing { place_to_be }
import ./units { tick }
import ./wave { Wave, full_push, reach }

pub type Prospect = tips_the_pup | too_weak | wins

// The waves set out this long before they arrive, and have left every floe this long after.
const run_up = 12_000
const run_out = 5_000

pub fn prospect_of(lanes: [Lane], floe: Floe) -> Prospect {
  sea = Sea.of(lanes.map(perfect_wave))
  if floe.pup_ice() is some(ice) and tips_rider(sea, ice) { return :tips_the_pup }
  if tips_rider(sea, floe.crate_ice()) { :wins } else { :too_weak }
}

fn perfect_wave(lane: Lane) -> Wave {
  // Every lane's crest gets to the crate's floe in the same millisecond.
  claim result.lane == lane and result.arrival_at(floe_place) == run_up

  // It's fully grown before it touches any ice, and is past all of it by the end.
  claim result.size_at(full_push) == lane.full_height
  claim result.crest_at(full_push) + reach(lane) <= 50_000
  claim result.crest_at(run_up + run_out) - reach(lane) >= 78_000

  Wave { lane, origin: place_to_be(lane, run_up), born: 0, pushed: full_push }
}

fn tips_rider(sea: Sea, ice: Ice) -> Bool {
  var rider = Rider()
  for time in 0..=run_up + run_out by tick { rider.ride(ice, ice.pose_on(sea, time).tilt) }

  rider.is_overboard(ice)
}
