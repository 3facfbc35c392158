import ./picture/shapes
import ./rules/drawing { Stroke, pad_height, pad_width }

// A small picture of a drawing, for a button.
pub view Portrait(drawing: [Stroke]) {
  <svg
    viewBox="{-pad_width / 2} {-pad_height / 2} {pad_width} {pad_height}"
    style.width="100%"
    style.height="auto"
    stroke-linecap="round"
    stroke-linejoin="round"
    aria-hidden="true"
  >
    for i, stroke in drawing key i {
      shape = shapes.of_stroke(stroke)
      <path
        d={shape.path()}
        fill={shape.fill else "none"}
        stroke={shape.stroke}
        stroke-width={shape.width}
      />
    }
  </svg>
}
