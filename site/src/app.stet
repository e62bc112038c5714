// A game in which an orca times slow and fast waves to meet at an ice floe.
import widgets/tooltips
import ./cards { Card }
import ./dashboard { Dashboard }
import ./game
import ./keys
import ./stage { Stage }

view Page() {
  <main class="dark" on.keydown={keys.press(event)} on.keyup={keys.release(event)}>
    <header>
      <h1>"Make the Waves Meet"</h1>
      <p class="breaths">{game.hunt.breaths.with_noun("breath", "breaths")}</p>
    </header>
    <div class="stage">
      <Stage/>
      <Card/>
    </div>
    <Dashboard/>
    <tooltips.Tooltips/>
  </main>
}
