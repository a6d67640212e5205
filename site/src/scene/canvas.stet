// The canvas that shows the island, and the loop that redraws it.
import browser
import ./brush { Brush }
import ./land
import ./layout { height, width }
import ./sea

pub view IslandCanvas() {
  <canvas id="island" role="img" aria-label="The island" on.mount={await animate(element)}></canvas>
}

fn animate(canvas: HTMLCanvasElement) {
  brush = Brush { pen: canvas.get_context("2d") else return }
  backdrop = try_backdrop() else return
  var fitted = 0
  loop {
    time = await Window.next_frame() / 1000.0
    pixels = sharp_width(canvas)
    if pixels != fitted {
      fitted = pixels
      resize(brush, pixels)
      resize(backdrop, pixels)
      land.paint(backdrop)
    }

    sea.paint(brush, time)
    brush.pen.draw_image(backdrop.pen.canvas, 0, 0, width, height)
  }
}

fn try_backdrop() -> Brush? {
  Brush { pen: try document.create_element("canvas").get_context("2d") }
}

// One pixel of the canvas for each of the screen's, up to a size that's still quick to draw.
fn sharp_width(canvas: HTMLCanvasElement) -> Int {
  (F64(canvas.client_width) * window.device_pixel_ratio).to_int_clamped(320, 2400)
}

fn resize(brush: Brush, pixels: Int) {
  scale = F64(pixels) / width
  brush.pen.canvas.width = pixels
  brush.pen.canvas.height = (height * scale).to_int_clamped()
  brush.pen.scale(scale, scale)
}
