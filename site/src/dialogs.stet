// The list of floes, and the instructions.
import icons { Icon }
import widgets/dialog
import ./game
import ./paint/colors { light_at }
import ./rules/floe { Floe }
import ./words { in_breaths, in_degrees, in_seconds }

pub view Dialogs() {
  match game.open_dialog {
    some(:floes) => <FloeList/>
    some(:help) => <Help/>
    none => {}
  }
}

// The canvas hears nothing of a mouse while a dialog is open. So any move here ends its stay in the
// sky, which would otherwise go on afterward and send her up, wherever the mouse had gone.
view GameDialog(label: Str, children: view()) {
  <dialog.Dialog
    aria-label={label}
    on.close={game.close_dialog()}
    on.pointermove={game.leave_sky()}
  >
    children()
  </dialog.Dialog>
}

view FloeList() {
  <GameDialog label="Floes">
    <h2>"Floes"</h2>
    <div class="floes">
      for floe in Floe.all { <FloeButton floe={floe}/> }
    </div>
    <footer><button on.click={game.close_dialog()}>"Close"</button></footer>
  </GameDialog>
}

view FloeButton(floe: Floe) {
  live best = game.logbook.value.best_at(floe)
  live stars = @best?.stars() else 0

  <button
    class="plain"
    aria-current={floe == game.dive.floe}
    style.--zenith={light_at(floe).zenith}
    style.--horizon={light_at(floe).horizon}
    on.click={game.choose(floe)}
  >
    <b>{floe.title}</b>
    <small>"Grip {in_degrees(floe.grip)} · Air {in_seconds(floe.air, places: 0)}"</small>
    <span class="best">
      <span role="img" aria-label="{@stars} of 3 stars">
        for star in 0..3 { <Icon name={icons.star} class.earned={star < @stars}/> }
      </span>
      if @best is some(score) { {in_breaths(score.breaths)} }
    </span>
  </button>
}

view Help() {
  <GameDialog label="How to play">
    // Otherwise Close would get the focus, and be scrolled to.
    <h2 tabindex="-1" autofocus>"How to play"</h2>
    <ol class="steps">
      <li>"Dive into a shallow lane, and hold a push to raise a short, slow wave."</li>
      <li>"Go deeper. Each lane gives one wave a dive, longer and faster than the lane above."</li>
      <li>"Push as that lane's ring passes over her. Both waves will reach the floe together."</li>
      <li>"Their heights add up. Tilt the ice past the crate's grip, and it slides."</li>
    </ol>
    <dl class="inputs">
      <dt>"Mouse"</dt><dd>"Point to swim, and hold the button to push."</dd>
      <dt>"Keys"</dt><dd>"Swim with the arrows or WASD, and hold Space to push."</dd>
      <dt>"Touch"</dt><dd>"Touch the sea to swim, and hold the blue button to push."</dd>
    </dl>
    <p>
      "Each surfacing is one breath, and ends the set. The next dive starts afresh. To take that "
      "breath and dive again at once, press R or Start over " <Icon name={icons.rotate_ccw}/> "."
    </p>
    <footer><button class="primary" on.click={game.close_dialog()}>"Close"</button></footer>
  </GameDialog>
}
