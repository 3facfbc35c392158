// The drawing pad's picture: one slice of a ring, magnified, with the drawing on it.
import browser
import math { pi }
import ../rules/disc { Ring }
import ../rules/drawing { pad_height, pad_width }
import ../rules/fit { RingSlice }
import ../rules/legs { hip_line }
import ./canvas
import ./shapes

const guide_color = "#2b1d1a99"

pub fn paint_pad(pen: CanvasRenderingContext2D, width: Int, ring: Ring, slice: RingSlice) {
  canvas.start(pen, width, width * pad_height / pad_width, pad_width)
  pen.fill_style = "#a9805a"
  pen.fill_rect(-pad_width, -pad_height, 2 * pad_width, 2 * pad_height)

  // The rest of the ring is fainter than the slice.
  trace_sector(pen, slice, pi)
  pen.fill_style = "{ring.tint.color}90"
  pen.fill()
  trace_sector(pen, slice, pi / F64(slice.copies))
  pen.fill_style = ring.tint.color
  pen.fill()
  pen.stroke_style = guide_color
  pen.line_width = 1.5
  pen.stroke()

  paint_hip_line(pen)
  for stroke in ring.animal.drawing { canvas.paint(pen, shapes.of_stroke(stroke)) }
}

fn trace_sector(pen: CanvasRenderingContext2D, slice: RingSlice, half_angle: F64) {
  scale = F64(slice.full_scale())
  center = F64(slice.band.middle()) / scale
  (left, right) = (-pi / 2.0 - half_angle, -pi / 2.0 + half_angle)
  pen.begin_path()
  pen.arc(0, center, F64(slice.band.outer) / scale, left, right)
  pen.arc(0, center, F64(slice.band.inner) / scale, right, left, counterclockwise: true)
  pen.close_path()
}

fn paint_hip_line(pen: CanvasRenderingContext2D) {
  pen.fill_style = guide_color
  for x in -pad_width / 2..pad_width / 2 by 14 { pen.fill_rect(x, hip_line, 7, 1.5) }
  pen.fill_style = "#2b1d1a"
  pen.font = "italic 19px Georgia, serif"
  pen.fill_text("legs go below", 10 - pad_width / 2, hip_line + 24)
}
