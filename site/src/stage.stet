// The canvas, the pointer on it, and the loop that runs the game and paints it.
import browser
import ./game
import ./paint/camera { Camera, zoom_for }
import ./paint/scene { paint_dive, paint_replay }
import ./paint/shapes { Point }
import ./replay

// A hidden tab gets no frames, and a longer gap than this counts as a pause.
const longest_frame_ms = 100.0

pub view Stage() {
  <canvas
    role="img"
    aria-label="The sea from the side, with the orca on the left and the floe on the right"
    on.mount={await animate(element)}
    on.pointermove={steer(event)}
    on.pointerdown={
      steer(event)

      // A finger has to be down to steer, so it pushes with a button of its own.
      if event.button == 0 and not event.touch { game.hold(:push_pointer) }
    }
    on.pointerup={game.let_go(:push_pointer)}
    on.pointercancel={game.let_go(:push_pointer)}
    // A dialog that opens over a mouse hasn't moved it.
    on.pointerleave={if game.open_dialog is none { game.leave_sky() }}
  ></canvas>
}

fn steer(event: PointerEvent) {
  camera = Camera(event.width, event.height)
  (place, depth) = (camera.place_at(event.x), camera.depth_at(event.y))
  if event.touch or (event.pen and event.pressure > 0.0) { return game.touch_at(place, depth) }
  game.hover_at(place, depth)

  // While its button is held, a mouse is heard even after it has left the canvas.
  if event.y < 0.0 or not (0.0 <= event.x < event.width) { game.leave_sky() }
}

fn animate(canvas: HTMLCanvasElement) {
  pen = canvas.get_context("2d") else return
  var last_frame = await Window.next_frame()
  loop {
    now = await Window.next_frame()
    game.advance(min(now - last_frame, longest_frame_ms))
    last_frame = now
    paint(canvas, pen, now / 1_000.0)
  }
}

// Someone who asks for less motion gets still scenery, and a camera that stays put.
fn paint(canvas: HTMLCanvasElement, pen: CanvasRenderingContext2D, clock: F64) {
  (width, height) = fit(canvas, pen)
  is_calm = Window.matches_media("(prefers-reduced-motion: reduce)")
  seconds = if is_calm { 0.0 } else { clock }

  // Going through `game.dive` here makes each frame's script about 5% slower.
  dive = game.session.hunt.dive
  zoom = if is_calm or game.phase == :reviewing { 0.0 } else { zoom_for(dive) }
  camera = Camera(width, height, zoom: zoom, pup_place: dive.floe.pup_place)
  if game.phase == :reviewing {
    paint_replay(pen, camera, dive, replay.meeting, card_corner(canvas), replay.time, seconds)
  } else {
    paint_dive(pen, camera, dive, game.shows_rings, seconds)
  }
}

// Where the card's bottom right corner is on the canvas. It has none in a replay's first frame,
// which is painted before the card appears.
fn card_corner(canvas: HTMLCanvasElement) -> Point? {
  card = (try document.query_selector("section.notice")).get_bounding_client_rect()
  sea = canvas.get_bounding_client_rect()
  (card.right - sea.left, card.bottom - sea.top)
}

// Gives the canvas as many pixels as the screen has under it, and returns its size in CSS pixels.
fn fit(canvas: HTMLCanvasElement, pen: CanvasRenderingContext2D) -> (F64, F64) {
  (width, height) = (F64(max(canvas.client_width, 1)), F64(max(canvas.client_height, 1)))
  density = min(window.device_pixel_ratio, 2.0)
  pixels_across = (width * density).round().to_int_clamped(1, 16_000)
  pixels_down = (height * density).round().to_int_clamped(1, 16_000)
  if canvas.width != pixels_across { canvas.width = pixels_across }
  if canvas.height != pixels_down { canvas.height = pixels_down }
  pen.set_transform(density, 0, 0, density, 0, 0)
  (width, height)
}
