// The replay's controls. Its slider lies over a chart of each floe's tilt.
import icons { Icon }
import ./game
import ./paint/colors { color_of }
import ./replay
import ./rules/dive { Dive }
import ./rules/ice { Ice }
import ./rules/review { steepest_tilt }
import ./words { in_degrees, in_seconds }

pub view ReplayControls() {
  live crate_ice = game.dive.crate.ice
  live pup_ice = game.dive.pup?.ice

  <button
    class="icon"
    aria-label={if replay.is_playing { "Pause" } else { "Play" }}
    on.click={replay.play_or_pause()}
  >
    <Icon name={if replay.is_playing { icons.pause } else { icons.play }}/>
  </button>
  if replay.meeting is some(meeting) {
    <button
      class="icon"
      aria-label="Go to the meeting"
      data-tip="Go to the meeting"
      on.click={replay.seek(meeting.time)}
    >
      <Icon name={icons.crosshair}/>
    </button>
  }
  <div class="timeline">
    if @pup_ice is some(ice) {
      <LabeledChart rider="Crate" ice={@crate_ice}/>
      <LabeledChart rider="Pup" ice={ice}/>
    } else {
      <TiltChart ice={@crate_ice}/>
    }
    <input
      type="range"
      aria-label="Replay time"
      aria-valuetext={in_seconds(replay.time)}
      min="0"
      max={slider_end()}
      step={slider_step}
      value={replay.time}
      on.input={replay.seek(value)}
    />
  </div>
  <p class="readout">
    <span>{in_seconds(replay.time)}</span>
    if @pup_ice is some(ice) {
      <TiltNow label="Crate" ice={@crate_ice}/>
      <TiltNow label="Pup" ice={ice}/>
    } else {
      <TiltNow label="Tilt" ice={@crate_ice}/>
    }
  </p>
}

view TiltNow(label: Str, ice: Ice) {
  <span>"{label} {in_degrees(ice.pose_on(game.dive.sea, replay.time).tilt)}"</span>
}

const slider_step = 50

// This is rounded up to a whole step, so that the slider can reach the end.
fn slider_end() -> Int { replay.end.ceil_div(slider_step) * slider_step }

view LabeledChart(rider: Str, ice: Ice) {
  <figure>
    <TiltChart ice={ice}/>
    <figcaption><b>{rider}</b>" grip {in_degrees(ice.grip)}"</figcaption>
  </figure>
}

// The chart's units are milliseconds across and slope down. The rider holds inside the band.
view TiltChart(ice: Ice) {
  live limit = max(ice.grip, steepest_tilt(game.dive, ice)) * 9 / 8

  <svg
    viewBox="0 {-@limit} {slider_end()} {2 * @limit}"
    preserveAspectRatio="none"
    aria-hidden="true"
  >
    <rect x="0" y={-ice.grip} width={slider_end()} height={2 * ice.grip}/>
    for wave in game.dive.sea.waves key wave.lane {
      <path d="M {wave.born} 0 h {wave.pushed}" class="run" stroke={color_of(wave.lane)}/>
      <path
        d="M {wave.arrival_at(ice.middle)} {-@limit} v {2 * @limit}"
        class="arrival"
        stroke={color_of(wave.lane)}
      />
    }
    <polyline points={tilt_points(game.dive, ice)}/>
  </svg>
}

fn tilt_points(dive: Dive, ice: Ice) -> Text {
  List.filled_by(dive.now / 40 + 1, i => "{i * 40},{ice.pose_on(dive.sea, i * 40).tilt}").join(" ")
}
