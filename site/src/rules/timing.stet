// When and where to start a run, so that its wave gets to the floe along with an earlier one.
import ./dive { Dive, open_water_end, too_late }
import ./floe { floe_place }
import ./lane { Lane }
import ./units { Millimeters, Milliseconds, Place, Time, second }
import ./wave { Wave }

// How long a wave would take to get from `place` to the floe.
pub fn travel_time(lane: Lane, place: Place) -> Milliseconds {
  Wave { lane, origin: place, born: 0 }.arrival_at(floe_place)
}

// Where a crest has to be, with this long to go, to get to the floe on time.
pub fn place_to_be(lane: Lane, time_to_go: Time) -> Millimeters {
  floe_place - (lane.speed() * time_to_go).floor_div(second)
}

pub proof fn a_run_from_there_is_on_time(lane: Lane, now: Time, time_to_go: Time) {
  require 0 <= now <= 1_000_000, 0 <= time_to_go <= 100_000

  spec wave = Wave { lane, origin: place_to_be(lane, time_to_go), born: now }
  claim wave.arrival_at(floe_place) == now + time_to_go
  claim wave.crest_at(now + time_to_go) == floe_place
}

// How long the wave to catch still has to go. That's the first one which another could still join.
pub fn time_to_meet(dive: Dive) -> Milliseconds? {
  claim match result {
    some(time) => any i, wave in dive.sea.waves {
      wave.arrival_at(floe_place) == dive.now + time
        and time >= too_late
        and every earlier in dive.sea.waves[..i] {
          earlier.arrival_at(floe_place) < dive.now + too_late
        }
    }
    none => every wave in dive.sea.waves { wave.arrival_at(floe_place) < dive.now + too_late }
  }

  times = dive.sea.waves.map(wave => wave.arrival_at(floe_place) - dive.now)
  times.first_where(time => time >= too_late)
}

// The timing ring of a lane that she hasn't used, which moves as that lane's wave would.
pub fn ring_place(dive: Dive, lane: Lane) -> Millimeters? {
  // A run that starts on the ring gets to the floe in the same millisecond as the wave to catch.
  claim if result is some(place) {
    time_to_meet(dive) is some(time)
      and Wave { lane, origin: place, born: dive.now }.arrival_at(floe_place) == dive.now + time
  }

  if dive.activity == :watching or dive.sea.wave_in(lane) is not none { return none }
  place_to_be(lane, try time_to_meet(dive))
}

// How late a wave that she raised here and now would be. It's negative if it would be early.
pub fn lateness(dive: Dive, lane: Lane) -> Milliseconds? {
  travel_time(lane, dive.orca.x) - (try time_to_meet(dive))
}

// A ring lights up, and the hint says to push, while a run would be no more than this early or
// late. The cards after the dive allow less, which is `crest_leeway` in prospect.stet.
const ring_leeway = 250

pub fn is_on_ring(dive: Dive, lane: Lane) -> Bool {
  lateness(dive, lane) is some(late) and late.abs() <= ring_leeway
}

// This is false once every ring has left the open water.
pub fn can_add_to_set(dive: Dive) -> Bool {
  time_to_meet(dive) is none
    or dive.floe.lanes()
      .any(lane => ring_place(dive, lane) is some(place) and place <= open_water_end)
}
