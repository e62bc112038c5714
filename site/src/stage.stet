// The canvas, and the loop that paints it.
import browser
import ./paint/camera { Camera }
import ./paint/scene { paint_scene }
import ./rules/dive { Dive }

pub view Stage() {
  <canvas role="img" aria-label="The sea" on.mount={await animate(element)}></canvas>
}

fn animate(canvas: HTMLCanvasElement) {
  pen = canvas.get_context("2d") else return
  loop {
    now = await Window.next_frame()
    (width, height) = fit(canvas, pen)
    paint_scene(pen, Camera(width, height), Dive(:dawn), 0, now / 1_000.0)
  }
}

// Gives the canvas as many pixels as the screen has under it, and returns its size in CSS pixels.
fn fit(canvas: HTMLCanvasElement, pen: CanvasRenderingContext2D) -> (F64, F64) {
  (width, height) = (F64(max(canvas.client_width, 1)), F64(max(canvas.client_height, 1)))
  density = min(window.device_pixel_ratio, 2.0)
  pixels_across = (width * density).round().to_int_clamped(1, 16_000)
  pixels_down = (height * density).round().to_int_clamped(1, 16_000)
  if canvas.width != pixels_across { canvas.width = pixels_across }
  if canvas.height != pixels_down { canvas.height = pixels_down }
  pen.set_transform(density, 0, 0, density, 0, 0)
  (width, height)
}
