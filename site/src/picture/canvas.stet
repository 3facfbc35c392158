// Draws shapes on a canvas.
import browser
import ../rules/angles { radians }
import ./shapes { Layer, Shape }

pub fn paint_layers(pen: CanvasRenderingContext2D, layers: [Layer]) {
  for layer in layers {
    pen.save()
    pen.rotate(radians(layer.angle))
    for shape in layer.shapes { paint(pen, shape) }
    pen.restore()
  }
}

// Paints the even average of the layers as they turn through an angle, from half of it before their
// places to half of it after. The canvas has to be blank and square, with its origin in the middle.
pub fn paint_blurred(pen: CanvasRenderingContext2D, layers: [Layer], angle: F64) {
  half_width = F64(pen.canvas.width) / 2.0

  // Each pass averages the picture with a turned copy of itself, and so doubles the number of
  // evenly spaced views in it. They end up no more than a pixel apart at the rim.
  var spacing = angle / 2.0
  var turns: List<F64> = [spacing]
  while spacing * half_width > 1.0 {
    spacing /= 2.0
    turns.push(spacing)
  }

  pen.save()
  pen.rotate(-(angle - spacing) / 2.0)
  paint_layers(pen, layers)
  for turn in turns {
    // The two halves are added, since laying one over the other would let the dark show through.
    pen.set_transform(1, 0, 0, 1, half_width, half_width)
    pen.global_composite_operation = :destination_in
    pen.fill_style = "rgb(0 0 0 / 0.5)"
    pen.fill_rect(-half_width, -half_width, 2.0 * half_width, 2.0 * half_width)
    pen.global_composite_operation = :lighter
    pen.rotate(turn)
    pen.draw_image(pen.canvas, -half_width, -half_width)
  }

  pen.restore()
}

pub fn paint(pen: CanvasRenderingContext2D, shape: Shape) {
  path = Path2D(shape.path())
  if shape.fill is some(color) {
    pen.fill_style = color
    pen.fill(path, :nonzero)
  }

  if shape.stroke is some(color) {
    pen.stroke_style = color
    pen.line_width = shape.width
    pen.stroke(path)
  }
}

// How many of the screen's pixels there are across a canvas, up to what a phone can paint.
pub fn sharp_width(canvas: HTMLCanvasElement) -> Int {
  (F64(canvas.client_width) * window.device_pixel_ratio).round().to_int_clamped(1, 2700)
}

// Wipes a canvas, and gives it this many pixels. The pen then has its origin in the middle, and
// `span` of its units across the width.
pub fn start(pen: CanvasRenderingContext2D, width: Int, height: Int, span: Int) {
  if pen.canvas.width != width { pen.canvas.width = width }
  if pen.canvas.height != height { pen.canvas.height = height }
  pen.reset_transform()
  pen.clear_rect(0, 0, width, height)
  scale = F64(width) / F64(span)
  pen.set_transform(scale, 0, 0, scale, F64(width) / 2.0, F64(height) / 2.0)

  // Square ends and mitered corners would reach further than the fitting allows for.
  pen.line_cap = :round
  pen.line_join = :round
}
