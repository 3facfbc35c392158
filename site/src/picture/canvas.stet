// Draws shapes on a canvas.
import browser
import ../rules/angles { radians }
import ./shapes { Layer, Shape }

pub fn paint_layers(pen: CanvasRenderingContext2D, layers: [Layer]) {
  for layer in layers {
    pen.save()
    pen.rotate(radians(layer.angle))
    for shape in layer.shapes { paint(pen, shape) }
    pen.restore()
  }
}

pub fn paint(pen: CanvasRenderingContext2D, shape: Shape) {
  path = Path2D(shape.path())
  if shape.fill is some(color) {
    pen.fill_style = color
    pen.fill(path, :nonzero)
  }

  if shape.stroke is some(color) {
    pen.stroke_style = color
    pen.line_width = shape.width
    pen.stroke(path)
  }
}

// How many of the screen's pixels there are across a canvas, up to what a phone can paint.
pub fn sharp_width(canvas: HTMLCanvasElement) -> Int {
  (F64(canvas.client_width) * window.device_pixel_ratio).round().to_int_clamped(1, 2700)
}

// Wipes a canvas, and gives it this many pixels. The pen then has its origin in the middle, and
// `span` of its units across the width.
pub fn start(pen: CanvasRenderingContext2D, width: Int, height: Int, span: Int) {
  if pen.canvas.width != width { pen.canvas.width = width }
  if pen.canvas.height != height { pen.canvas.height = height }
  pen.reset_transform()
  pen.clear_rect(0, 0, width, height)
  scale = F64(width) / F64(span)
  pen.set_transform(scale, 0, 0, scale, F64(width) / 2.0, F64(height) / 2.0)

  // Square ends and mitered corners would reach further than the fitting allows for.
  pen.line_cap = :round
  pen.line_join = :round
}
