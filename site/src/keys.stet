// The keyboard. The letters go by where they are, so WASD works on any layout.
import ./game
import ./rules/helm { Hold }

table hold_for(code: Str) -> Hold? {
  "ArrowLeft" or "KeyA"  => :left
  "ArrowRight" or "KeyD" => :right
  "Space"                => :push_key
  else                   => none
}

pub fn press(event: KeyEvent) {
  // A new card takes the focus, and a key that was already down mustn't press its button.
  if event.repeat and event.key is " " | "Enter" { event.prevent_default() }
  if event.ctrl or event.meta or event.alt { return }
  match event.code {
    "KeyR" => if not event.repeat { game.start_over() }
    _ if game.phase != :diving => return

    // A push that's held over from the last dive isn't a fresh press.
    "Space" if event.repeat => return
    "ArrowUp" | "KeyW" => game.go_up(not event.repeat)
    "ArrowDown" | "KeyS" => game.go_down()
    else => game.hold(hold_for(event.code) else return)
  }

  event.prevent_default()
}

pub fn release(event: KeyEvent) {
  game.let_go(hold_for(event.code) else return)

  // Some browsers press the focused button when Space comes up.
  if game.phase == :diving and game.open_dialog is none { event.prevent_default() }
}
