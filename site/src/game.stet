// The state of the game, and everything that changes it.
import ./replay
import ./rules/helm { Helm, Hold }
import ./rules/hunt { Hunt }
import ./rules/units { Millimeters, tick }

pub type Phase = ready | diving | reviewing

pub var phase = Phase.ready
pub var hunt = Hunt(:dawn)
pub var has_rings = true
var helm = Helm()

// The time that has passed, but doesn't yet make a whole tick.
var spare_ms = 0.0

pub fn start_dive() {
  if @phase == :diving { return }
  if @hunt.dive.is_won() { @hunt = Hunt(@hunt.dive.floe) } else { @hunt.dive_again() }
  @helm = Helm()
  @phase = :diving
}

pub fn set_rings(is_on: Bool) { @has_rings = is_on }

pub fn come_up() { @hunt.come_up() }

// Plays out the rest of a dive at once, when she has nothing more to do in it.
pub fn skip_ahead() {
  while @phase == :diving and @hunt.dive.activity == :watching { step() }
}

pub fn advance(elapsed_ms: F64) {
  if @phase == :reviewing { replay.advance(elapsed_ms) }
  @spare_ms += elapsed_ms
  while @spare_ms >= F64(tick) {
    @spare_ms -= F64(tick)
    if @phase == :diving { step() }
  }
}

fn step() {
  controls = @helm.controls(@hunt.dive)
  @hunt.step(controls)
  if @hunt.dive.is_over() { finish_dive() }
}

fn finish_dive() {
  replay.open(@hunt.dive)
  @phase = :reviewing
}

pub fn point_at(place: Millimeters, depth: Millimeters) { @helm.point_at(place, depth) }
pub fn hold(held: Hold) { @helm.hold(held) }
pub fn let_go(held: Hold) { @helm.let_go(held) }
pub fn go_down() { @helm.go_down_a_lane(@hunt.dive.floe) }
pub fn go_up(may_surface: Bool) { @helm.go_up_a_lane(@hunt.dive.floe, may_surface) }

// A key that's let go in another window is never reported.
task let_go_on_blur {
  loop {
    await Window.wait_for(["blur"])
    @helm.let_go_of_all()
  }
}
