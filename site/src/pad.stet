// The pad on which the selected ring's slice is drawn.
import browser
import ./picture/canvas
import ./picture/pad { paint_pad }
import ./rules/drawing { Point, pad_height, pad_width }
import ./rules/engraving { ring_slice }
import ./rules/tools { Gesture }
import ./studio
import ./toolbox
import ./wipes

pub view Pad() {
  var pen: CanvasRenderingContext2D? = none
  var width = 1
  var gesture: Gesture? = none
  live slice = ring_slice(studio.disc, studio.selected_index)

  fn watch(element: HTMLCanvasElement) {
    @pen = element.get_context("2d")
    ResizeObserver(_ => @width = canvas.sharp_width(element)).observe(element)
  }

  task paint {
    restart on studio.selected, @slice, @width, wipes.count

    if @pen is some(pen) { paint_pad(pen, @width, studio.selected, @slice) }
  }

  fn press(event: PointerEvent) {
    if not studio.begin(:pad, event) { return }
    @gesture = Gesture(toolbox.tool, toolbox.ink, toolbox.nib, studio.selected.animal.drawing)
    follow(event)
  }

  fn follow(event: PointerEvent) {
    if studio.is_held(:pad, event) and edit @gesture is some(gesture) {
      gesture.move_to(on_pad(event))
      studio.sketch(:ring(studio.selected.tint, gesture.change()))
    }
  }

  <div class="pad">
    <canvas
      role="img"
      aria-label="The slice to draw on"
      on.mount={watch(element)}
      on.pointerdown={press(event)}
      on.pointermove={follow(event)}
      on.pointerup={studio.release(:pad, event)}
      on.pointercancel={if studio.is_held(:pad, event) { studio.cancel() }}
    ></canvas>
    if studio.selected.animal.drawing.is_empty() { <p>"Draw an animal here, facing right."</p> }
  </div>
}

// A stroke that leaves the pad runs along its edge, so that nothing is drawn where it can't be
// seen.
fn on_pad(event: PointerEvent) -> Point {
  Point.nearest(
    (event.x / event.width - 0.5).clamp(-0.5, 0.5) * F64(pad_width),
    (event.y / event.height - 0.5).clamp(-0.5, 0.5) * F64(pad_height),
  )
}
