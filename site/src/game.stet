// The state of the game, and everything that changes it.
import storage
import ./replay
import ./rules/coach { plan_for }
import ./rules/cues { cues_between }
import ./rules/floe { Floe }
import ./rules/helm { Helm, Hold }
import ./rules/hunt { Hunt }
import ./rules/logbook { Logbook, Score, score_of }
import ./rules/units { Millimeters, Time, tick }
import ./sound

pub type Phase = ready | diving | reviewing
pub type Dialog = floes | help

pub live logbook = storage.slot("logbook", Logbook {})

pub var phase = Phase.ready
pub var hunt = Hunt(@logbook.value.first_unwon())
pub var has_rings = true
pub live shows_rings = @has_rings or @is_demo
var helm = Helm()

// While the coach shows how it's done, the player's own hunt waits here.
var set_aside: Hunt? = none
pub live is_demo = @set_aside is not none

// Whether the player has nothing more to do in this dive.
pub live can_skip = @phase == :diving and (@is_demo or @hunt.dive.activity == :watching)

// What the last dive earned, if it was won.
pub var score: Score? = none

// The game is paused while a dialog is open.
pub var open_dialog: Dialog? = none

// The time that has passed, but doesn't yet make a whole tick.
var spare_ms = 0.0

// Another floe is another hunt. Choosing this one again changes nothing, so it can't hide a breath.
pub fn choose(floe: Floe) {
  @open_dialog = none
  if floe == @hunt.dive.floe { return }

  // A set that's already on its way may still earn its stars.
  skip_ahead()
  @set_aside = none
  @hunt = Hunt(floe)
  @phase = :ready
}

pub fn show(dialog: Dialog) {
  @open_dialog = dialog
  @helm.let_go_of_all()
}

pub fn close_dialog() { @open_dialog = none }

pub fn start_dive() {
  if @phase == :diving { return }
  sound.wake()
  if @set_aside.take() is some(own) { @hunt = own }
  if @hunt.dive.is_won() { @hunt = Hunt(@hunt.dive.floe) } else { @hunt.dive_again() }
  @helm = Helm()
  @phase = :diving
}

pub fn start_demo() {
  if @phase == :diving { return }
  sound.wake()
  if not @is_demo { @set_aside = @hunt }
  @hunt = Hunt(@hunt.dive.floe)
  @phase = :diving
}

pub fn set_rings(is_on: Bool) { @has_rings = is_on }

pub fn come_up() { @hunt.come_up() }

// Plays out the rest of a dive at once.
pub fn skip_ahead() {
  while @can_skip { step() }
}

// The moment of the dive that's on the screen.
fn shown_time() -> Time {
  if @phase == :reviewing { replay.time } else { @hunt.dive.now }
}

pub fn advance(elapsed_ms: F64) {
  if @open_dialog is not none { return }
  before = shown_time()
  match @phase {
    :ready => return
    :diving => play_for(elapsed_ms)
    :reviewing => replay.advance(elapsed_ms)
  }

  for cue in cues_between(@hunt.dive, before, shown_time()) { sound.play(cue) }
}

fn play_for(elapsed_ms: F64) {
  @spare_ms += elapsed_ms
  while @spare_ms >= F64(tick) and @phase == :diving {
    @spare_ms -= F64(tick)
    step()
  }
}

fn step() {
  controls = if @is_demo {
    plan_for(@hunt.dive.floe).controls(@hunt.dive)
  } else {
    @helm.controls(@hunt.dive)
  }

  @hunt.step(controls)
  if @hunt.dive.is_over() { finish_dive() }
}

fn finish_dive() {
  floe = @hunt.dive.floe
  @score = if @is_demo { none } else { score_of(@hunt, @has_rings) }
  if @score is some(score) { @logbook.change(it => it.record(floe, score)) }
  replay.open(@hunt.dive)
  @spare_ms = 0.0
  @phase = :reviewing
}

pub fn point_at(place: Millimeters, depth: Millimeters) { @helm.point_at(place, depth) }
pub fn hold(held: Hold) { @helm.hold(held) }
pub fn let_go(held: Hold) { @helm.let_go(held) }
pub fn go_down() { @helm.go_down_a_lane(@hunt.dive.floe) }
pub fn go_up(may_surface: Bool) { @helm.go_up_a_lane(@hunt.dive.floe, may_surface) }

// A key that's let go in another window is never reported.
task let_go_on_blur {
  loop {
    await Window.wait_for(["blur"])
    @helm.let_go_of_all()
  }
}
