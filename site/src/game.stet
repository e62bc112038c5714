// The state of the game, and everything that changes it.
import storage
import ./breaths
import ./replay
import ./rules/cues { cues_between }
import ./rules/floe { Floe }
import ./rules/helm { Helm, Hold }
import ./rules/logbook { Logbook, Score }
import ./rules/session { Session }
import ./rules/units { Millimeters, Time, tick }
import ./sound

pub type Dialog = floes | help

pub live logbook = storage.slot("logbook", Logbook {})

pub var session = session_at(@logbook.value.first_unwon())

// The dive that's on the screen.
pub live dive = @session.hunt.dive
pub live phase = @session.phase
pub live is_demo = @session.is_demo()
pub live can_skip = @session.can_skip()
pub live shows_rings = @session.has_rings or @is_demo
var helm = Helm()

// The game is paused while a dialog is open.
pub var open_dialog: Dialog? = none

// The time that has passed, but doesn't yet make a whole tick.
var spare_ms = 0.0

fn session_at(floe: Floe) -> Session { Session(floe, breaths.saved_at(floe)) }

pub fn choose(floe: Floe) {
  @open_dialog = none
  if floe == @session.hunt.dive.floe { return }

  play_out()
  @session.choose(floe, breaths.saved_at(floe))
}

pub fn start_over() {
  if @open_dialog is not none { return }
  play_out()
  start_dive()
}

// A dive that's left still takes its breath, and the waves that she has raised may still earn their
// stars.
fn play_out() {
  come_up()
  skip_ahead()
}

pub fn show(dialog: Dialog) {
  @open_dialog = dialog
  @helm.let_go_of_all()
}

pub fn close_dialog() { @open_dialog = none }

pub fn start_dive() {
  if @phase == :diving { return }
  sound.wake()
  @helm = Helm()
  @session.start_dive()
}

pub fn start_demo() {
  sound.wake()
  @session.start_demo()
}

pub fn set_rings(is_on: Bool) { @session.set_rings(is_on) }

pub fn come_up() { @session.come_up() }

// Plays out the rest of a dive at once.
pub fn skip_ahead() {
  while @can_skip { step() }
}

// The moment of the dive that's on the screen.
fn shown_time() -> Time {
  if @phase == :reviewing { replay.time } else { @session.hunt.dive.now }
}

pub fn advance(elapsed_ms: F64) {
  if @open_dialog is not none { return }
  before = shown_time()
  match @phase {
    :ready => return
    :diving => play_for(elapsed_ms)
    :reviewing => replay.advance(elapsed_ms)
  }

  for cue in cues_between(@session.hunt.dive, before, shown_time()) { sound.play(cue) }
}

fn play_for(elapsed_ms: F64) {
  @spare_ms += elapsed_ms
  while @spare_ms >= F64(tick) and @phase == :diving {
    @spare_ms -= F64(tick)
    step()
  }
}

fn step() {
  @helm.step()
  was_scored = @session.score is not none
  new_count = @session.step(@helm.controls(@session.hunt.dive))
  if not was_scored and @session.score is some(score) { save(score) }
  if new_count is some(count) { breaths.save(@session.hunt.dive.floe, count) }
  if @session.phase == :reviewing { finish_dive() }
}

fn save(score: Score) {
  floe = @session.hunt.dive.floe
  @logbook.change(it => it.record(floe, score))
}

fn finish_dive() {
  replay.open(@session.hunt.dive)
  @spare_ms = 0.0
}

pub fn touch_at(place: Millimeters, depth: Millimeters) { @helm.touch_at(place, depth) }
pub fn hover_at(place: Millimeters, depth: Millimeters) { @helm.hover_at(place, depth) }
pub fn leave_sky() { @helm.leave_sky() }
pub fn hold(held: Hold) { @helm.hold(held) }
pub fn let_go(held: Hold) { @helm.let_go(held) }
pub fn go_down() { @helm.go_down_a_lane(@session.hunt.dive.floe) }
pub fn go_up(may_surface: Bool) { @helm.go_up_a_lane(@session.hunt.dive.floe, may_surface) }

// A key that's let go in another window is never reported.
task let_go_on_blur {
  loop {
    await Window.wait_for(["blur"])
    @helm.let_go_of_all()
  }
}
