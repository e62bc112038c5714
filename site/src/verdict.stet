// What the page says about a dive that's over.
import ./rules/dive { Dive }
import ./rules/floe { Floe, floe_place }
import ./rules/ice { Ice }
import ./rules/lane { Lane }
import ./rules/prospect { crest_leeway, prospect_of, would_win_if_whole }
import ./rules/review { Meeting, lag_of, steepest_tilt }
import ./rules/rider { Rider }
import ./rules/sea { Sea }
import ./rules/units { Millimeters }
import ./rules/wave { Wave, full_push }
import ./words { in_degrees, in_meters, in_seconds }

const counts: List<Text> = ["No", "One", "Two", "Three", "Four", "Five"]
const only_just = "These lanes can win, but only just. Others leave more room."

pub fn describe_meeting(meeting: Meeting?, sea: Sea, floe: Floe) -> Text {
  found = meeting else return match sea.waves.size {
    0 => "She came up without raising a wave."
    1 => "Her wave had no other to meet."
    else => "The waves never met."
  }

  beyond = found.place - floe_place
  distance = in_meters(beyond.abs(), places: 0)
  place = if beyond.abs() <= floe.width / 2 {
    "at the floe"
  } else if beyond < 0 {
    "{distance} short of the floe"
  } else {
    "{distance} past the floe"
  }

  "{counts[found.crests]} waves met {place}, {in_meters(sea.height_at(found.place, found.time))} high."
}

pub fn describe_crate_tilt(dive: Dive) -> Text {
  steepest = steepest_tilt(dive, dive.crate.ice)
  "The ice tilted {in_degrees(steepest)}, and the crate slips past {in_degrees(dive.floe.grip)}."
}

// What became of the crate and the pup, apart from what the card's title says.
pub fn describe_riders(dive: Dive) -> List<Text> {
  if dive.crate.fell_at is not none and dive.pup?.fell_at is not none {
    return ["The crate fell too."]
  }

  Rider.all.filter_map(rider => {
    track = try dive.track_of(rider)
    if track.fell_at is none {
      describe_slide(rider, track.farthest_slide(), track.ice)
    } else {
      none
    }
  })
}

// It's rounded down, so that a rider which fell short of the edge isn't said to have got there.
fn describe_slide(rider: Rider, farthest: Millimeters, ice: Ice) -> Text {
  if farthest == 0 { return "The {rider.name} didn't move." }
  slid = if farthest < 100 { "less than 0.1 m" } else { in_meters(farthest / 100 * 100) }
  "The {rider.name} slid {slid} of the {in_meters(ice.width / 2)} to the edge."
}

// The advice names a wave that's early or late by more than this, and then a push that's shorter
// than this.
const far_off = 600
const short_push = 1_000

// The change that would most help the next dive, after one that was lost.
pub fn advice_for(sea: Sea, floe: Floe) -> Text {
  // She's never told to tighten her timing while every card says that she was on time.
  claim if every wave in sea.waves { lag_of(wave, sea).abs() <= 50 } {
    result != "That was close. Tighten the timing a little more."
  }

  worst = sea.waves.max_by(wave => lag_of(wave, sea).abs())
    else return "Swim into a colored lane, then press and hold."

  if sea.waves.size == 1 {
    return "Follow a slow wave with a faster one from a deeper lane."
  }

  match prospect_of(sea.waves.map(wave => wave.lane), floe) {
    :tips_the_pup => return "Even on time, these waves tip the pup. Try other lanes."
    :too_weak => return "Even on time, these waves are too weak. Try more lanes, or deeper ones."
    :only_just_wins => return only_just
    :wins => {}
  }

  lag = lag_of(worst, sea)
  if lag > far_off {
    return "Start the {worst.lane.name} sooner, or farther right."
  }

  if lag < -far_off { return "Start the {worst.lane.name} later, or farther left." }
  if push_to_blame(sea, floe) is some(weak) {
    return "Hold the {weak.lane.name} until its dial is full."
  }

  if lag.abs() <= crest_leeway { return only_just }
  "That was close. Tighten the timing a little more."
}

// A push that's only a little short is blamed just if whole ones would have won.
fn push_to_blame(sea: Sea, floe: Floe) -> Wave? {
  if sea.waves.first_where(wave => wave.pushed < short_push) is some(weak) { return weak }
  short = try sea.waves.first_where(wave => wave.pushed < full_push)
  if would_win_if_whole(sea, floe) { short } else { none }
}

// How a lane's wave did, for its card in the replay.
pub fn result_for(sea: Sea, floe: Floe, lane: Lane) -> Text {
  claim if result == "First wave" or result == "On time" {
    sea.wave_in(lane) is some(wave) and lag_of(wave, sea).abs() <= 50
  }

  if not floe.has_lane(lane) { return "Too shallow" }
  wave = sea.wave_in(lane) else return "Not used"
  if wave == sea.waves[0] { return "First wave" }
  lag = lag_of(wave, sea)
  if lag.abs() <= crest_leeway { return "On time" }
  "{in_seconds(lag.abs())} {if lag < 0 { "early" } else { "late" }}"
}
