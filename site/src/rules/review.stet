// Looks back over a dive, to find where its waves came together and what they did to the floe.
import ./dive { Dive }
import ./floe { floe_place }
import ./ice { Ice }
import ./sea { Sea }
import ./units { Millimeters, Milliseconds, Slope, Time, sea_width, tick }
import ./wave { Wave }

// `spread` is the distance from the first of its `crests` to the last.
pub data Meeting { time: Time, place: Millimeters, crests: Int, spread: Millimeters }

// Crests count as together when they're within this of each other.
const nearness = 2_500

// A meeting within this of the floe's middle beats any that's farther away.
const floe_reach = 15_000

// Whether `group` is some of these waves, in the same order.
spec fn is_drawn_from(group: [Wave], waves: [Wave]) -> Bool {
  last = waves.last() else return group.is_empty()
  rest = waves[..waves.size - 1]
  is_drawn_from(group, rest)
    or (group.last() == last and is_drawn_from(group[..group.size - 1], rest))
}

// Every wave of the group has risen, and none has left the sea.
spec fn is_in_sea(group: [Wave], time: Time) -> Bool {
  every wave in group { wave.size_at(time) > 0 and wave.crest_at(time) <= sea_width }
}

// No two of the group's crests are farther apart than this.
spec fn is_within(group: [Wave], time: Time, distance: Int) -> Bool {
  every one in group {
    every other in group { one.crest_at(time) - other.crest_at(time) <= distance }
  }
}

spec fn are_together(group: [Wave], time: Time) -> Bool {
  is_in_sea(group, time) and is_within(group, time, 2_500)
}

// The group was together then, with just that spread, and the place is the average of its crests.
spec fn describes(meeting: Meeting, group: [Wave]) -> Bool {
  meeting.crests == group.size >= 2
    and are_together(group, meeting.time)
    and is_within(group, meeting.time, meeting.spread)
    and not is_within(group, meeting.time, meeting.spread - 1)
    and meeting.place == group.sum(wave => wave.crest_at(meeting.time)) / group.size
}

spec fn is_tick_of_dive(time: Time, until: Int) -> Bool { 0 <= time <= until and time % tick == 0 }

// A group meets at the earliest tick when its crests are closest.
spec fn is_meeting_of(group: [Wave], meeting: Meeting, until: Int) -> Bool {
  is_tick_of_dive(meeting.time, until) and describes(meeting, group) and every time: Time {
    if is_tick_of_dive(time, until) and is_in_sea(group, time) {
      not is_within(group, time, meeting.spread - if time < meeting.time { 0 } else { 1 })
    }
  }
}

// The order in which meetings are chosen.
spec fn beats(one: Meeting, other: Meeting) -> Bool {
  (near, far) = ((one.place - floe_place).abs(), (other.place - floe_place).abs())
  if (near <= 15_000) != (far <= 15_000) { return near <= 15_000 }
  if one.crests != other.crests { return one.crests > other.crests }
  if near != far { return near < far }
  one.time < other.time
}

// The meeting for the replay to mark. It's none if no group of waves met.
pub fn find_meeting(sea: Sea, until: Time) -> Meeting? {
  // It really happened.
  claim if result is some(marked) {
    any group: List<Wave> {
      is_drawn_from(group, sea.waves) and is_meeting_of(group, marked, until)
    }
  }

  // If any group met, then a meeting is marked, and that group's doesn't beat it.
  claim every group: List<Wave> {
    every other: Meeting {
      if is_drawn_from(group, sea.waves) and is_meeting_of(group, other, until) {
        result is some(marked) and not beats(other, marked)
      }
    }
  }

  meetings = groups_of(sea.waves).filter_map(group => meeting_of(group, until))
  meetings.min_by(meeting => rank(meeting))
}

// The least is the best.
fn rank(meeting: Meeting) -> (Bool, Int, Millimeters, Time) {
  distance = (meeting.place - floe_place).abs()
  (distance > floe_reach, -meeting.crests, distance, meeting.time)
}

// A dive has five waves at most, and so 32 groups.
fn groups_of(waves: [Wave]) -> List<List<Wave>> {
  claim every group: List<Wave> { result.has(group) == is_drawn_from(group, waves) }

  var groups: List<List<Wave>> = [[]]
  for at, wave in waves {
    invariant every group: List<Wave> { groups.has(group) == is_drawn_from(group, waves[..at]) }

    groups += groups.map(group => group + [wave])
  }

  groups
}

fn meeting_of(group: [Wave], until: Time) -> Meeting? {
  claim if result is some(meeting) { is_meeting_of(group, meeting, until) }
  claim every meeting: Meeting {
    if is_meeting_of(group, meeting, until) { result == meeting }
  }

  if group.size < 2 { return none }
  var closest: Meeting? = none
  for step in 0..until.floor_div(tick) + 1 {
    invariant match closest {
      some(known) => is_meeting_of(group, known, step * tick - 1)
      none => every time: Time {
        if is_tick_of_dive(time, step * tick - 1) { not are_together(group, time) }
      }
    }

    found = together_at(group, step * tick) else continue
    if closest is some(known) and known.spread <= found.spread { continue }
    closest = found
  }

  closest
}

// Where the group's crests are at this time, if they're all in the sea and together.
fn together_at(group: [Wave], time: Time) -> Meeting? {
  proved require group.size >= 2
  claim (result is not none) == are_together(group, time)
  claim if result is some(meeting) { meeting.time == time and describes(meeting, group) }

  // This is quick, and rules out much of the dive.
  if group.any(wave => wave.born >= time) { return none }

  var rear = group[0].crest_at(time), front = rear, total = rear
  for at in 1..group.size {
    invariant front - rear <= nearness
    invariant every done in group[..at] { rear <= done.crest_at(time) <= front }
    invariant any first in group { first.crest_at(time) == front }
    invariant any last in group { last.crest_at(time) == rear }
    invariant total == group[..at].sum(done => done.crest_at(time))

    crest = group[at].crest_at(time)
    rear = min(rear, crest)
    front = max(front, crest)
    total += crest
    if front - rear > nearness { return none }
  }

  if front > sea_width or group.any(wave => wave.size_at(time) == 0) { return none }
  Meeting { time, place: total / group.size, crests: group.size, spread: front - rear }
}

pub fn steepest_tilt(dive: Dive, ice: Ice) -> Slope {
  var steepest = 0
  for time in 0..=dive.now by tick {
    steepest = max(steepest, ice.pose_on(dive.sea, time).tilt.abs())
  }

  steepest
}

// How long after the first wave that she raised this one got to the floe.
pub fn lag_of(wave: Wave, sea: Sea) -> Milliseconds {
  wave.arrival_at(floe_place) - sea.waves[0].arrival_at(floe_place)
}

pub spec fn arrive_within(sea: Sea, limit: Int) -> Bool {
  every one in sea.waves {
    every other in sea.waves {
      one.arrival_at(floe_place) - other.arrival_at(floe_place) <= limit
    }
  }
}

// The time from the first crest at the floe to the last.
pub fn arrival_spread(sea: Sea) -> Milliseconds {
  claim every limit: Size { (result <= limit) == arrive_within(sea, limit) }

  lags = sea.waves.map(wave => lag_of(wave, sea))
  (lags.max() else 0) - (lags.min() else 0)
}
