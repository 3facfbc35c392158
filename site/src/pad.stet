// The pad on which the selected ring's slice is drawn.
import browser
import ./cursor { Cursor }
import ./picture/canvas
import ./picture/pad { paint_pad }
import ./rules/drawing { Point, pad_height, pad_width }
import ./rules/engraving { ring_slice }
import ./rules/tools { Gesture }
import ./studio
import ./toolbox
import ./wipes

pub view Pad() {
  var pen: CanvasRenderingContext2D? = none
  var width = 1
  var gesture: Gesture? = none
  live ring = studio.pictured.rings[studio.selected_index]
  live slice = ring_slice(studio.disc, studio.selected_index)

  fn watch(element: HTMLCanvasElement) {
    @pen = element.get_context("2d")
    ResizeObserver(_ => @width = canvas.sharp_width(element)).observe(element)
  }

  task paint {
    restart on @ring, @slice, @width, wipes.count

    if @pen is some(pen) { paint_pad(pen, @width, @ring, @slice) }
  }

  fn put_down(at: Point) {
    @gesture = Gesture(toolbox.tool, toolbox.ink, toolbox.nib, studio.selected.animal.drawing)
    move_to(at)
  }

  fn move_to(at: Point) {
    if edit @gesture is some(gesture) {
      gesture.move_to(at)
      studio.sketch(:ring(studio.selected.tint, gesture.change()))
    }
  }

  <div class="pad">
    <canvas
      role="img"
      aria-label="The slice to draw on"
      on.mount={watch(element)}
      on.pointerdown={if studio.begin(:pad, event) { put_down(on_pad(event)) }}
      on.pointermove={if studio.is_held(:pad, event) { move_to(on_pad(event)) }}
      on.pointerup={studio.release(:pad, event)}
      on.pointercancel={if studio.is_held(:pad, event) { studio.cancel() }}
    ></canvas>
    if studio.selected.animal.drawing.is_empty() { <p>"Draw an animal here, facing right."</p> }
    <Cursor on.press={put_down(value)} on.drag={move_to(value)}/>
  </div>
}

// A stroke that leaves the pad runs along its edge, so that nothing is drawn where it can't be
// seen.
fn on_pad(event: PointerEvent) -> Point {
  Point.nearest(
    (event.x / event.width - 0.5).clamp(-0.5, 0.5) * F64(pad_width),
    (event.y / event.height - 0.5).clamp(-0.5, 0.5) * F64(pad_height),
  )
}
