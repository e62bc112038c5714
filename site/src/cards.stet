// The card that hangs in the sky before and after a dive.
import icons { Icon }
import ./briefings { briefing_for }
import ./game
import ./hints { commentary_on, hint_for }
import ./replay
import ./rules/floe { Floe }
import ./rules/logbook { Score }
import ./verdict { advice_for, describe_meeting, describe_riders, describe_crate_tilt }
import ./words { in_breaths }

pub view Card() {
  match game.phase {
    :ready => <Briefing/>
    :diving => <p class="hint" role="status">
      if game.is_demo {
        {commentary_on(game.dive)}
      } else {
        {hint_for(game.dive, game.shows_rings)}
      }
    </p>
    :reviewing if game.is_demo => <YourTurn/>
    :reviewing => if game.session.score is some(score) {
      <Victory score={score}/>
    } else {
      <Defeat/>
    }
  }
}

view Briefing() {
  live floe = game.dive.floe

  <section class="notice">
    <h2>{@floe.title}" "<small>"Floe {Int(@floe) + 1} of {Floe.all.size}"</small></h2>
    <p>{briefing_for(@floe)}</p>
    <p class="how">
      <span class="by-mouse">
        "Point or use the arrows to swim. Hold a click or Space to push."
      </span>
      <span class="by-touch">"Touch the sea to swim. Hold the blue button to push."</span>
    </p>
    <div class="row">
      <button class="primary" autofocus on.click={game.start_dive()}>"Dive"</button>
      <button on.click={game.start_demo()}>"Show me"</button>
      <RingSwitch/>
    </div>
  </section>
}

view Victory(score: Score) {
  <section class="notice">
    <h2>"The fish are hers "<small>"in {in_breaths(score.breaths)}"</small></h2>
    <Summary/>
    <ul class="stars">
      <Star label="Crate won" is_earned={true}/>
      <Star label="Crests within 0.3 s" is_earned={score.is_tight}/>
      <Star label="No rings" is_earned={score.is_unaided}/>
    </ul>
    <div class="row">
      if game.dive.floe.next() is some(next) {
        <button class="primary" autofocus on.click={game.choose(next)}>"Next floe"</button>
      } else {
        <button class="primary" autofocus on.click={game.show(:floes)}>"See your stars"</button>
      }
      <button on.click={game.start_dive()}>"Play again"</button>
      <RingSwitch/>
    </div>
  </section>
}

view Star(label: Str, is_earned: Bool) {
  <li class.earned={is_earned}>
    <Icon name={icons.star}/>
    if not is_earned { <span class="sr-only">"Not earned: "</span> }
    {label}
  </li>
}

view Defeat() {
  live has_pup_fallen = game.dive.pup?.fell_at is not none

  <section class="notice">
    <h2>
      if @has_pup_fallen { "The pup fell in" } else { "The crate held on" }
    </h2>
    <Summary/>
    <p class="advice">{advice_for(game.dive.sea, game.dive.floe)}</p>
    <div class="row">
      <button class="primary" autofocus on.click={game.start_dive()}>"Dive again"</button>
      <button on.click={game.start_demo()}>"Show me"</button>
      <RingSwitch/>
    </div>
  </section>
}

view YourTurn() {
  <section class="notice">
    <h2>"Your turn"</h2>
    <Summary/>
    <div class="row">
      <button class="primary" autofocus on.click={game.start_dive()}>"Dive"</button>
      <RingSwitch/>
    </div>
  </section>
}

view Summary() {
  <p class="summary">
    {describe_meeting(replay.meeting, game.dive.sea, game.dive.floe)}
    " {describe_crate_tilt(game.dive)}"
    for sentence in describe_riders(game.dive) { " {sentence}" }
  </p>
}

view RingSwitch() {
  <label class="switch">
    <input
      type="checkbox"
      role="switch"
      checked={game.session.has_rings}
      on.change={game.set_rings(checked)}
    />
    "Timing rings"
  </label>
}
