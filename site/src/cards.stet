// The card that hangs in the sky before and after a dive.
import ./game
import ./hints { hint_for }

pub view Card() {
  match game.phase {
    :ready => <Briefing/>
    :diving => <p class="hint" role="status">{hint_for(game.hunt.dive, game.has_rings)}</p>
    :reviewing => <Outcome/>
  }
}

view Briefing() {
  <section class="notice">
    <h2>{game.hunt.dive.floe.title}</h2>
    <p>
      "Long waves outrun short ones. Send a slow wave, then a fast one to catch it at the floe."
    </p>
    <div class="row">
      <button class="primary" autofocus on.click={game.start_dive()}>"Dive"</button>
    </div>
  </section>
}

view Outcome() {
  <section class="notice">
    <h2>
      if game.hunt.dive.is_won() { "The fish are hers!" } else { "The crate held on" }
    </h2>
    <div class="row">
      <button class="primary" autofocus on.click={game.start_dive()}>"Dive again"</button>
    </div>
  </section>
}
