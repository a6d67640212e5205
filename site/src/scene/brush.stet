// A few whole shapes on top of the canvas's pen, so that a drawing reads as a list of its parts.
import browser
import math { tau }
import ./layout { Point }
import ./sprites { Drawing }

pub data Brush { pen: CanvasRenderingContext2D }

pub fn Brush.oval(self, color: Str, x: F64, y: F64, wide: F64, tall: F64, tilt: F64 = 0.0) {
  @pen.fill_style = color
  @pen.begin_path()
  @pen.ellipse(x, y, wide, tall, tilt, 0, tau)
  @pen.fill()
}

pub fn Brush.box(self, color: Str, x: F64, y: F64, wide: F64, tall: F64, radius: F64 = 0.0) {
  @pen.fill_style = color
  @pen.begin_path()
  @pen.round_rect(x, y, wide, tall, radius)
  @pen.fill()
}

// Starts a path through some corners, for the caller to fill, stroke or clip to.
pub fn Brush.trace(self, corners: [(F64, F64)]) {
  @pen.begin_path()
  for (x, y) in corners { @pen.line_to(x, y) }
}

pub fn Brush.shape(self, color: Str, corners: [(F64, F64)]) {
  @pen.fill_style = color
  @trace(corners)
  @pen.fill()
}

pub fn Brush.line(self, color: Str, thickness: F64, corners: [(F64, F64)]) {
  @pen.stroke_style = color
  @pen.line_width = thickness
  @pen.line_cap = :round
  @pen.line_join = :round
  @trace(corners)
  @pen.stroke()
}

pub fn Brush.sprite(self, drawing: Drawing) {
  for (color, outline) in drawing.layers {
    @pen.fill_style = color
    @pen.fill(Path2D(outline), :nonzero)
  }
}

pub fn Brush.label(self, color: Str, text: Str, at: Point, size: Int = 14) {
  @pen.font = "600 {size}px system-ui, sans-serif"
  @pen.text_align = :center
  @pen.text_baseline = :middle
  @pen.fill_style = color
  @pen.fill_text(text, at.x, at.y)
}

// Draws something around its own origin. A `facing` of -1 mirrors it.
pub fn Brush.place(
  self,
  at: Point,
  draw: fn(),
  size: F64 = 1.0,
  facing: F64 = 1.0,
  turn: F64 = 0.0,
  opacity: F64 = 1.0,
) {
  @pen.save()
  @pen.translate(at.x, at.y)
  @pen.scale(size * facing, size)
  @pen.rotate(turn)
  if opacity < 1.0 { @pen.global_alpha = max(opacity, 0.0) }
  draw()
  @pen.restore()
}

pub fn Brush.shadow(self, wide: F64) { @oval("rgb(20 35 25 / 0.25)", 1.0, 0.0, wide, wide * 0.32) }
