// The card that hangs in the sky before and after a dive.
import ./game
import ./hints { hint_for }
import ./replay
import ./verdict { advice_for, describe_meeting, describe_tilt }

pub view Card() {
  match game.phase {
    :ready => <Briefing/>
    :diving => <p class="hint" role="status">{hint_for(game.hunt.dive, game.has_rings)}</p>
    :reviewing => <Outcome/>
  }
}

view Briefing() {
  <section class="notice">
    <h2>{game.hunt.dive.floe.title}</h2>
    <p>
      "Long waves outrun short ones. Send a slow wave, then a fast one to catch it at the floe."
    </p>
    <div class="row">
      <button class="primary" autofocus on.click={game.start_dive()}>"Dive"</button>
      <RingSwitch/>
    </div>
  </section>
}

view Outcome() {
  live sea = game.hunt.dive.sea
  live floe = game.hunt.dive.floe
  live is_won = game.hunt.dive.is_won()

  <section class="notice">
    <h2>
      if @is_won { "The fish are hers!" } else { "The crate held on" }
    </h2>
    <p class="summary">
      "{describe_meeting(replay.meeting, @sea, @floe)} {describe_tilt(game.hunt.dive)}"
    </p>
    if not @is_won { <p class="advice">{advice_for(@sea, @floe)}</p> }
    <div class="row">
      <button class="primary" autofocus on.click={game.start_dive()}>"Dive again"</button>
      <RingSwitch/>
    </div>
  </section>
}

// This is only offered between dives, so a dive has rings throughout or not at all.
view RingSwitch() {
  <label class="switch">
    <input
      type="checkbox"
      role="switch"
      checked={game.has_rings}
      on.change={game.set_rings(checked)}
    />
    "Timing rings"
  </label>
}
