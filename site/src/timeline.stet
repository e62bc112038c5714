// The replay's controls. Its slider lies over a chart of the floe's tilt.
import icons { Icon }
import ./game
import ./paint/colors { color_of }
import ./replay
import ./rules/dive { Dive }
import ./rules/floe { floe_place }
import ./rules/review { steepest_tilt }
import ./words { in_degrees, in_seconds }

pub view ReplayControls() {
  <button
    class="icon"
    aria-label={if replay.is_playing { "Pause" } else { "Play" }}
    on.click={replay.play_or_pause()}
  >
    <Icon name={if replay.is_playing { icons.pause } else { icons.play }}/>
  </button>
  if replay.meeting is some(meeting) {
    <button
      class="icon"
      aria-label="Go to the meeting"
      data-tip="Go to the meeting"
      on.click={replay.seek(meeting.time)}
    >
      <Icon name={icons.crosshair}/>
    </button>
  }
  <div class="timeline">
    <TiltChart/>
    <input
      type="range"
      aria-label="Replay time"
      aria-valuetext={in_seconds(replay.time)}
      min="0"
      max={slider_end()}
      step={slider_step}
      value={replay.time}
      on.input={replay.seek(value)}
    />
  </div>
  <p class="readout">
    <span>{in_seconds(replay.time)}</span>
    <span>"Tilt {in_degrees(game.session.hunt.dive.tilt_at(replay.time))}"</span>
  </p>
}

const slider_step = 50

// This is rounded up to a whole step, so that the slider can reach the end.
fn slider_end() -> Int { replay.end.ceil_div(slider_step) * slider_step }

// The chart's units are milliseconds across and slope down. The crate holds inside the band.
view TiltChart() {
  live grip = game.session.hunt.dive.floe.grip
  live limit = max(@grip, steepest_tilt(game.session.hunt.dive)) * 9 / 8

  <svg
    viewBox="0 {-@limit} {slider_end()} {2 * @limit}"
    preserveAspectRatio="none"
    aria-hidden="true"
  >
    <rect x="0" y={-@grip} width={slider_end()} height={2 * @grip}/>
    for wave in game.session.hunt.dive.sea.waves key wave.lane {
      <path d="M {wave.born} 0 h {wave.pushed}" class="run" stroke={color_of(wave.lane)}/>
      <path
        d="M {wave.arrival_at(floe_place)} {-@limit} v {2 * @limit}"
        class="arrival"
        stroke={color_of(wave.lane)}
      />
    }
    <polyline points={tilt_points(game.session.hunt.dive)}/>
  </svg>
}

fn tilt_points(dive: Dive) -> Text {
  List.filled_by(dive.now / 40 + 1, i => "{i * 40},{dive.tilt_at(i * 40)}").join(" ")
}
