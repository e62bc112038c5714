// The strip below the sea.
import icons { Icon }
import ./game
import ./hints { countdown_for }
import ./paint/colors { color_of }
import ./rules/lane { Lane }
import ./timeline { ReplayControls }
import ./verdict { result_for }
import ./words { in_meters, in_seconds }

pub view Dashboard() {
  <footer>
    <div class="controls">
      if game.phase == :diving { <StartOver/> }
      if game.phase == :reviewing { <ReplayControls/> } else { <AirGauge/> }
      if game.phase == :diving { <DiveControls/> }
    </div>
    <ul class="waves" aria-label="Waves">
      for lane in Lane.all { <WaveCard lane={lane}/> }
    </ul>
  </footer>
}

view WaveCard(lane: Lane) {
  <li
    style.--wave={color_of(lane)}
    class.raised={game.dive.sea.wave_in(lane) is not none}
    class.here={game.phase == :diving and game.dive.open_lane() == lane}
    class.absent={not game.dive.floe.has_lane(lane)}
  >
    <b>{lane.title}</b>
    <small>
      <span>"{in_meters(lane.length, places: 0)} long"</span>
      <span>"{in_meters(lane.speed())}/s"</span>
    </small>
    <p>
      if game.phase == :reviewing {
        {result_for(game.dive.sea, game.dive.floe, lane)}
      } else {
        {countdown_for(game.dive, lane)}
      }
    </p>
  </li>
}

// The air lies between this and the other buttons, so that it isn't hit in place of one of them.
view StartOver() {
  <button
    class="start-over"
    aria-label="Start over"
    aria-keyshortcuts="R"
    title="Start over (R)"
    on.click={game.start_over()}
  >
    <Icon name={icons.rotate_ccw}/><span class="wide-only">"Start over"</span>
  </button>
}

view AirGauge() {
  live air = game.dive.air_left()

  <label class="air" class.low={@air < 4_000}>
    "Air"
    <progress max={game.dive.floe.air} value={@air}></progress>
    <span>{in_seconds(@air)}</span>
  </label>
}

view DiveControls() {
  if game.can_skip {
    <button on.click={game.skip_ahead()}>"Skip ahead"</button>
  } else {
    <button on.click={game.come_up()}>"Surface"</button>
    <button
      class="primary push"
      on.pointerdown={game.hold(:push_button)}
      // With this handler too, the button follows a mouse or a stylus that's dragged off it, and so
      // still hears it let go.
      on.pointermove={}
      on.pointerup={game.let_go(:push_button)}
      on.pointercancel={game.let_go(:push_button)}
      // There are no pointer events while the browser scrolls with another finger.
      on.touchstart={game.hold(:push_button)}
      on.touchend={game.let_go(:push_button)}
      on.touchcancel={game.let_go(:push_button)}
      on.contextmenu.prevent={}
    >
      "Hold to push"
    </button>
  }
}
