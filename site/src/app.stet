// A game in which an orca times slow and fast waves to meet at an ice floe.
import icons { Icon }
import widgets/tooltips
import ./cards { Card }
import ./dashboard { Dashboard }
import ./dialogs { Dialogs }
import ./game
import ./keys
import ./sound
import ./stage { Stage }
import ./taps
import ./words { in_breaths }

view Page() {
  <main
    class="dark"
    class.has-pup={game.dive.floe.pup_place is not none}
    on.mount={taps.listen()}
    on.keydown={keys.press(event)}
    on.keyup={keys.release(event)}
  >
    <Header/>
    <div class="stage" class.has-card={game.phase != :diving}>
      <Stage/>
      <Card/>
    </div>
    <Dashboard/>
    <Dialogs/>
    <tooltips.Tooltips/>
  </main>
}

view Header() {
  live sound_label = if sound.is_on { "Turn sound off" } else { "Turn sound on" }

  <header>
    <h1>"Make the Waves Meet"</h1>
    <p class="breaths">
      <Icon name={icons.wind}/>
      if game.is_demo { "Demo" } else { {in_breaths(game.session.hunt.breaths)} }
    </p>
    <button class="ghost" aria-label="Floes" on.click={game.show(:floes)}>
      <Icon name={icons.map}/><span class="wide-only">"Floes"</span>
    </button>
    <button
      class="ghost icon"
      aria-label={@sound_label}
      data-tip={@sound_label}
      on.click={sound.toggle()}
    >
      <Icon name={if sound.is_on { icons.volume_2 } else { icons.volume_x }}/>
    </button>
    <button
      class="ghost icon"
      aria-label="How to play"
      data-tip="How to play"
      on.click={game.show(:help)}
    >
      <Icon name={icons.circle_help}/>
    </button>
  </header>
}
