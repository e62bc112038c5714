// Looks back over a dive, to find where its waves came together and what they did to the floe.
import ./dive { Dive }
import ./floe { floe_place }
import ./sea { Sea }
import ./units { Millimeters, Milliseconds, Slope, Time, sea_width, tick }
import ./wave { Wave }

// `spread` is the distance from the first of its `crests` to the last.
pub data Meeting { time: Time, place: Millimeters, crests: Int, spread: Millimeters }

// Crests count as together when they're within this of each other.
const nearness = 2_500

// How many of these waves have risen by this time, and have their crests from `rear` to `front`.
spec fn crests_in(waves: [Wave], time: Time, rear: Int, front: Int) -> Int {
  waves.count(wave => wave.size_at(time) > 0 and rear <= wave.crest_at(time) <= front)
}

// That many crests were really that close together, around that place.
spec fn took_place(meeting: Meeting, sea: Sea) -> Bool {
  meeting.crests >= 2 and meeting.spread <= 2_500 and any rear: Int {
    rear <= meeting.place <= rear + meeting.spread <= sea_width
      and crests_in(sea.waves, meeting.time, rear, rear + meeting.spread) == meeting.crests
  }
}

// No stretch of 2.5 m or less that starts at `rear` has more crests, or as many closer together.
spec fn is_unbeaten_from(best: Meeting?, sea: Sea, time: Time, rear: Int) -> Bool {
  every front: Int {
    crests = crests_in(sea.waves, time, rear, front)
    if crests >= 2 and front <= min(rear + 2_500, sea_width) {
      best is some(known)
        and (known.crests > crests or (known.crests == crests and known.spread <= front - rear))
    }
  }
}

spec fn is_unbeaten_at(best: Meeting?, sea: Sea, time: Time) -> Bool {
  every wave in sea.waves {
    if wave.size_at(time) > 0 { is_unbeaten_from(best, sea, time, wave.crest_at(time)) }
  }
}

// Whether `group` is some of these waves, in the same order.
spec fn is_drawn_from(group: [Wave], waves: [Wave]) -> Bool {
  last = waves.last() else return group.is_empty()
  rest = waves[..waves.size - 1]
  is_drawn_from(group, rest)
    or (group.last() == last and is_drawn_from(group[..group.size - 1], rest))
}

// At this tick of the dive, every wave of the group has risen, and none has left the sea.
spec fn is_in_sea(group: [Wave], time: Time, until: Time) -> Bool {
  0 <= time <= until
    and time % tick == 0
    and every wave in group { wave.size_at(time) > 0 and wave.crest_at(time) <= sea_width }
}

// No two of the group's crests are farther apart than this.
spec fn is_within(group: [Wave], time: Time, distance: Int) -> Bool {
  every one in group {
    every other in group { one.crest_at(time) - other.crest_at(time) <= distance }
  }
}

// A group meets at the earliest tick when its crests are closest, and at their average.
spec fn is_meeting_of(group: [Wave], meeting: Meeting, until: Time) -> Bool {
  meeting.crests == group.size >= 2
    and is_in_sea(group, meeting.time, until)
    and meeting.spread <= 2_500
    and is_within(group, meeting.time, meeting.spread)
    and meeting.place == group.sum(wave => wave.crest_at(meeting.time)) / group.size
    and every time: Time {
      if is_in_sea(group, time, until) {
        not is_within(group, time, meeting.spread - if time < meeting.time { 0 } else { 1 })
      }
    }
}

// The order in which meetings are chosen.
spec fn beats(one: Meeting, other: Meeting) -> Bool {
  (near, far) = ((one.place - floe_place).abs(), (other.place - floe_place).abs())
  if (near <= 15_000) != (far <= 15_000) { return near <= 15_000 }
  if one.crests != other.crests { return one.crests > other.crests }
  if near != far { return near < far }
  one.time < other.time
}

// The moment when the most crests were together, and then closest. It's none if no two ever were.
pub fn find_meeting(sea: Sea, until: Time) -> Meeting? {
  // It really happened.
  claim if result is some(marked) {
    any group: List<Wave> {
      is_drawn_from(group, sea.waves) and is_meeting_of(group, marked, until)
    }
  }

  // If any group met, then a meeting is marked, and that group's doesn't beat it.
  claim every group: List<Wave> {
    every other: Meeting {
      if is_drawn_from(group, sea.waves) and is_meeting_of(group, other, until) {
        result is some(marked) and not beats(other, marked)
      }
    }
  }

  claim if result is some(meeting) { 0 <= meeting.time <= until and took_place(meeting, sea) }
  claim every time: Time {
    if 0 <= time <= until and time % tick == 0 { is_unbeaten_at(result, sea, time) }
  }

  var best: Meeting? = none
  for step in 0..until.floor_div(tick) + 1 {
    invariant every time: Time {
      if 0 <= time < step * tick and time % tick == 0 { is_unbeaten_at(best, sea, time) }
    }

    best = better_of(best, meeting_at(sea, step * tick))
  }

  best
}

// Of two that are as good as each other, this keeps the first.
fn better_of(first: Meeting?, second: Meeting?) -> Meeting? {
  challenger = second else return first
  if first is some(known) and rank(known) >= rank(challenger) { first } else { second }
}

fn rank(meeting: Meeting) -> (Int, Int) { (meeting.crests, -meeting.spread) }

fn meeting_at(sea: Sea, time: Time) -> Meeting? {
  claim if result is some(meeting) { meeting.time == time and took_place(meeting, sea) }
  claim is_unbeaten_at(result, sea, time)

  var best: Meeting? = none
  for at, wave in sea.waves {
    invariant every done in sea.waves[..at] {
      if done.size_at(time) > 0 { is_unbeaten_from(best, sea, time, done.crest_at(time)) }
    }

    if wave.size_at(time) > 0 {
      best = better_of(best, meeting_from(sea, time, wave.crest_at(time)))
    }
  }

  best
}

// The crests that are together with one at `rear`, and not behind it.
fn meeting_from(sea: Sea, time: Time, rear: Millimeters) -> Meeting? {
  claim if result is some(meeting) { meeting.time == time and took_place(meeting, sea) }
  claim is_unbeaten_from(result, sea, time, rear)

  limit = min(rear + nearness, sea_width)
  var crests = 0, total = 0, front = rear
  for at, wave in sea.waves {
    invariant crests == crests_in(sea.waves[..at], time, rear, limit)
    invariant if crests == 0 { front == rear } else { rear <= front <= limit }
    invariant crests * rear <= total <= crests * front
    invariant every end: Int {
      if end <= limit and crests > 0 {
        crests_in(sea.waves[..at], time, rear, end) <= crests
          and (crests_in(sea.waves[..at], time, rear, end) == crests) == (end >= front)
      }
    }

    crest = wave.crest_at(time)
    if wave.size_at(time) == 0 or crest < rear or crest > limit { continue }
    crests += 1
    total += crest
    front = max(front, crest)
  }

  if crests < 2 { return none }
  Meeting { time, place: total / crests, crests, spread: front - rear }
}

pub fn steepest_tilt(dive: Dive) -> Slope {
  var steepest = 0
  for time in 0..=dive.now by tick { steepest = max(steepest, dive.tilt_at(time).abs()) }

  steepest
}

// How long after the first wave that she raised this one got to the floe.
pub fn lag_of(wave: Wave, sea: Sea) -> Milliseconds {
  wave.arrival_at(floe_place) - sea.waves[0].arrival_at(floe_place)
}

pub spec fn arrive_within(sea: Sea, limit: Int) -> Bool {
  every one in sea.waves {
    every other in sea.waves {
      one.arrival_at(floe_place) - other.arrival_at(floe_place) <= limit
    }
  }
}

// The time from the first crest at the floe to the last.
pub fn arrival_spread(sea: Sea) -> Milliseconds {
  claim every limit: Size { (result <= limit) == arrive_within(sea, limit) }

  lags = sea.waves.map(wave => lag_of(wave, sea))
  (lags.max() else 0) - (lags.min() else 0)
}
