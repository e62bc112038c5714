// A browser makes no click of a finger that shares the screen with another, and the game is played
// with two thumbs. This makes those clicks, for every button on the page.
import browser

const buttons = "button, .switch"

// A finger that came down on a button. `middle` and `zoom` are how the button was shown then.
data Press {
  button: HTMLElement,
  middle: (F64, F64),
  zoom: F64?,
  is_alone: Bool,
  has_slid_off: Bool = false,
}

var presses = Map<Int, Press>()

// These are touch events, since pointer events stop for every finger once any one starts to scroll.
pub fn listen() {
  document.on_touchstart(event => land(event))
  document.on_touchmove(event => follow(event))
  document.on_touchend(event => lift(event))
  document.on_touchcancel(event => {
    for touch in event.changed_touches { _ = @presses.swap_remove(touch.identifier) }
  })
}

fn land(event: TouchEvent) {
  is_alone = event.touches.size == 1
  for _, edit press in @presses { press.is_alone = false }

  for touch in event.changed_touches {
    _ = @presses.swap_remove(touch.identifier)
    button = button_under(touch) else continue
    @presses[touch.identifier] = Press {
      button,
      middle: middle_of(button),
      zoom: page_zoom(),
      is_alone,
    }
  }
}

fn follow(event: TouchEvent) {
  for touch in event.changed_touches {
    if edit @presses.get(touch.identifier) is some(press)
        and not press.button.is_same_node(button_under(touch)) {
      press.has_slid_off = true
    }
  }
}

fn lift(event: TouchEvent) {
  follow(event)
  for touch in event.changed_touches {
    press = @presses.swap_remove(touch.identifier) else continue
    if press.is_alone and not press.has_slid_off { continue }

    // This stops any click of the browser's own, which would be a second one, or one too many.
    if event.cancelable { event.prevent_default() }
    if not press.has_slid_off and not press.has_moved_page() { click(press.button) }
  }
}

fn click(button: HTMLElement) {
  index = document.query_selector_all(buttons).find_where(other => button.is_same_node(other))
  Window.click_match(buttons, index else return)
}

fn button_under(touch: Touch) -> HTMLElement? {
  element = try document.element_from_point(touch.client_x, touch.client_y)
  (try element.closest(buttons)).as<HTMLElement>()
}

// A finger that scrolls or pinches stays on its button, since the page moves with it.
fn Press.has_moved_page(self) -> Bool {
  (x, y) = middle_of(@button)
  (x - @middle.0).hypot(y - @middle.1) > 1.0 or page_zoom() != @zoom
}

// A button shrinks toward this as it's pressed.
fn middle_of(button: HTMLElement) -> (F64, F64) {
  box = button.get_bounding_client_rect()
  (box.left + box.width / 2.0, box.top + box.height / 2.0)
}

fn page_zoom() -> F64? { window.visual_viewport?.scale }
