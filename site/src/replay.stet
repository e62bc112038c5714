// The state of the replay: which moment it shows, and whether it's playing.
import ./rules/dive { Dive }
import ./rules/review { Meeting, find_meeting }
import ./rules/units { Time }

// The replay opens this long before the waves meet.
const lead_in = 3_000

pub var meeting: Meeting? = none
pub var end: Time = 0
var position = 0.0

// While it's playing, this is where it will stop.
var playing_to: Time? = none

pub live time: Time = @position.to_int_clamped(0, @end)
pub live is_playing = @playing_to is not none

// Plays up to the meeting, and stops there. If there was none, it plays the whole dive.
pub fn open(dive: Dive) {
  @meeting = find_meeting(dive.sea, dive.now)
  @end = dive.now
  @position = F64(@meeting.map(found => max(0, found.time - lead_in)) else 0)
  @playing_to = @meeting?.time else @end
}

pub fn advance(elapsed_ms: F64) {
  stop = @playing_to else return
  @position += elapsed_ms
  if @position >= F64(stop) { seek(stop) }
}

pub fn seek(to: Int) {
  @position = F64(to)
  @playing_to = none
}

pub fn play_or_pause() {
  if @is_playing { return seek(@time) }
  if @time == @end { @position = 0.0 }
  @playing_to = @end
}
