// The state of the replay: which moment it shows, and whether it's playing.
import ./rules/dive { Dive }
import ./rules/review { Meeting, find_meeting }
import ./rules/units { Time }

// The replay opens this long before the moment that it stops at.
const lead_in = 3_000

pub var meeting: Meeting? = none
pub var end: Time = 0
var position = 0.0

// While it's playing, this is where it will stop.
var playing_to: Time? = none

pub live time: Time = @position.to_int_clamped(0, @end)
pub live is_playing = @playing_to is not none

// Plays up to the pup's fall, or else the meeting, and stops there. If there was neither, it plays
// the whole dive.
pub fn open(dive: Dive) {
  @meeting = find_meeting(dive.sea, dive.now)
  @end = dive.now
  stop = if dive.pup?.fell_at is none { @meeting?.time } else { dive.pup?.fell_at }
  @position = F64(stop.map(moment => max(0, moment - lead_in)) else 0)
  @playing_to = stop else @end
}

pub fn advance(elapsed_ms: F64) {
  stop = @playing_to else return
  @position += elapsed_ms
  if @position >= F64(stop) { seek(stop) }
}

pub fn seek(to: Int) {
  @position = F64(to)
  @playing_to = none
}

pub fn play_or_pause() {
  if @is_playing { return seek(@time) }
  if @time == @end { @position = 0.0 }
  @playing_to = @end
}
