// The strip below the sea.
import ./game
import ./words { in_seconds }

pub view Dashboard() {
  <footer><DiveControls/></footer>
}

view DiveControls() {
  live air = game.hunt.dive.air_left()
  live is_watching = game.hunt.dive.activity == :watching

  <div class="controls">
    <label class="air" class.low={@air < 4_000}>
      "Air"
      <progress max={game.hunt.dive.floe.air} value={@air}></progress>
      <span>{in_seconds(@air)}</span>
    </label>
    if game.phase == :diving {
      if @is_watching {
        <button on.click={game.skip_ahead()}>"Skip ahead"</button>
      } else {
        <button on.click={game.come_up()}>"Surface"</button>
        <button
          class="primary push"
          on.pointerdown={game.hold(:push_button)}
          on.pointermove={}
          on.pointerup={game.let_go(:push_button)}
          on.pointercancel={game.let_go(:push_button)}
          on.contextmenu.prevent={}
        >
          "Hold to push"
        </button>
      }
    }
  </div>
}
