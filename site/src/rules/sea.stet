// The sea is nothing but its waves. It can be asked about any moment so far, so the game and the
// replay get their surface from the same place.
import ./lane { Lane }
import ./units { Millimeters, Place, Time, tick }
import ./wave { Wave, full_push }

pub type Sea { pub readonly waves: List<Wave> }

pub fn Sea.calm() -> Sea { Sea { waves: [] } }

pub fn Sea.of(take waves: List<Wave>) -> Sea { Sea { waves } }

pub spec fn sum_of_waves(sea: Sea, place: Place, time: Time) -> Int {
  sea.waves.sum(wave => wave.height_at(place, time))
}

pub fn Sea.height_at(self, place: Place, time: Time) -> Millimeters {
  claim result == sum_of_waves(self, place, time)

  var height = 0
  for wave in @waves { height += wave.height_at(place, time) }

  height
}

pub fn Sea.wave_in(self, lane: Lane) -> Wave? { @waves.first_where(wave => wave.lane == lane) }

// Two seas that had the same surface everywhere, at every moment up to `now`.
pub spec fn have_same_past(a: Sea, b: Sea, now: Time) -> Bool {
  every place: Place {
    every time: Time {
      if time <= now { sum_of_waves(a, place, time) == sum_of_waves(b, place, time) }
    }
  }
}

// Starts a wave, which has no height until it's pushed.
pub fn Sea.raise(edit self, lane: Lane, origin: Place, now: Time) {
  claim @waves == old @waves + [Wave { lane, origin, born: now }]
  claim have_same_past(self, old self, now)

  @waves.push(Wave { lane, origin, born: now })
}

// Pushes the newest wave for the tick that begins at `now`. Returns false, and does nothing, if
// that wave is fully grown or has already been let go.
pub fn Sea.push(edit self, now: Time) -> Bool {
  claim have_same_past(self, old self, now)
  claim @waves.size == old @waves.size
  claim every i, wave in old @waves { @waves[i] == Wave { ..wave, pushed: @waves[i].pushed } }

  newest = @waves.last() else return false
  if newest.born + newest.pushed != now or newest.pushed + tick > full_push { return false }
  @waves[@waves.size - 1].pushed += tick
  true
}
