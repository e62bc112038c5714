// The moments of a dive that make a sound.
import ./dive { Dive }
import ./floe { floe_place }
import ./lane { Lane }
import ./rider { Rider }
import ./units { Time }

pub type Cue = run(Lane) | arrival(Lane) | breath | overboard

// These spans include `from` and not `to`, so that one frame after another hears each cue once.
pub fn cues_between(dive: Dive, from: Time, to: Time) -> List<Cue> {
  var cues = List<Cue>()
  for wave in dive.sea.waves {
    if from <= wave.born < to { cues.push(:run(wave.lane)) }
    if from <= wave.arrival_at(floe_place) < to { cues.push(:arrival(wave.lane)) }
  }

  if dive.surfaced_at is some(time) and from <= time < to { cues.push(:breath) }
  for rider in Rider.all {
    if dive.track_of(rider)?.fell_at is some(time) and from <= time < to { cues.push(:overboard) }
  }

  cues
}
