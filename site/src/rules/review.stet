// Looks back over a dive, to find where its waves came together and what they did to the floe.
import ./dive { Dive }
import ./floe { floe_place }
import ./sea { Sea }
import ./units { Millimeters, Milliseconds, Slope, Time, sea_width, tick }
import ./wave { Wave }

// `spread` is the distance from the first of its `crests` to the last.
pub data Meeting { time: Time, place: Millimeters, crests: Int, spread: Millimeters }

// Crests count as together when they're within this of each other.
const nearness = 2_500

// The moment when the most crests were together, and then closest. It's none if no two ever were.
pub fn find_meeting(sea: Sea, until: Time) -> Meeting? {
  var best: Meeting? = none
  for time in 0..=until by tick {
    for meeting in meetings_at(sea, time) {
      if best is some(known) and rank(known) >= rank(meeting) { continue }
      best = meeting
    }
  }

  best
}

fn rank(meeting: Meeting) -> (Int, Int) { (meeting.crests, -meeting.spread) }

fn meetings_at(sea: Sea, time: Time) -> List<Meeting> {
  crests = sea.waves.filter(wave => wave.size_at(time) > 0).map(wave => wave.crest_at(time))
  var meetings = List<Meeting>()
  for rear in crests {
    group = crests.filter(crest => rear <= crest <= min(rear + nearness, sea_width))
    if group.size < 2 { continue }
    front = group.max() else rear
    meetings.push(Meeting {
      time,
      place: group.sum() / group.size,
      crests: group.size,
      spread: front - rear,
    })
  }

  meetings
}

pub fn steepest_tilt(dive: Dive) -> Slope {
  var steepest = 0
  for time in 0..=dive.now by tick { steepest = max(steepest, dive.tilt_at(time).abs()) }

  steepest
}

// How long after the first wave that she raised this one got to the floe.
pub fn lag_of(wave: Wave, sea: Sea) -> Milliseconds {
  wave.arrival_at(floe_place) - sea.waves[0].arrival_at(floe_place)
}

pub spec fn arrive_within(sea: Sea, limit: Int) -> Bool {
  every one in sea.waves {
    every other in sea.waves {
      one.arrival_at(floe_place) - other.arrival_at(floe_place) <= limit
    }
  }
}

// The time from the first crest at the floe to the last.
pub fn arrival_spread(sea: Sea) -> Milliseconds {
  claim every limit: Size { (result <= limit) == arrive_within(sea, limit) }

  lags = sea.waves.map(wave => lag_of(wave, sea))
  (lags.max() else 0) - (lags.min() else 0)
}
