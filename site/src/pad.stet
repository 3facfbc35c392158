// The pad on which the selected ring's slice is drawn.
import browser
import ./cursor { Cursor }
import ./picture/canvas
import ./picture/pad { paint_pad }
import ./pointer
import ./rules/curves { Place }
import ./rules/drawing { pad_height, pad_width }
import ./rules/engraving { ring_slice }
import ./rules/tools { Gesture }
import ./studio
import ./toolbox
import ./wipes

pub view Pad() {
  var pen: CanvasRenderingContext2D? = none
  var width = 1
  var gesture: Gesture? = none
  live ring = studio.pictured.rings[studio.selected_index]
  live slice = ring_slice(studio.disc, studio.selected_index)

  fn watch(element: HTMLCanvasElement) {
    @pen = element.get_context("2d")
    ResizeObserver(_ => @width = canvas.sharp_width(element)).observe(element)
  }

  task paint {
    restart on @ring, @slice, @width, wipes.count

    if @pen is some(pen) { paint_pad(pen, @width, @ring, @slice) }
  }

  fn put_down(at: Place) {
    @gesture = Gesture(toolbox.tool, toolbox.ink, toolbox.nib, studio.selected.animal.drawing)
    follow([at])
  }

  fn follow(path: [Place]) {
    if edit @gesture is some(gesture) {
      for at in path { gesture.move_to(at) }
      studio.sketch(:ring(studio.selected.tint, gesture.change()))
    }
  }

  fn drag(event: PointerEvent) {
    if studio.is_held(:pad, event) { follow(pointer.path(event).map(from_center)) }
  }

  <div class="pad">
    <canvas
      role="img"
      aria-label="The slice to draw on"
      on.mount={watch(element)}
      on.pointerdown={if studio.begin(:pad, event) { put_down(from_center(pointer.press(event))) }}
      on.pointermove={drag(event)}
      on.pointerup={
        drag(event)
        studio.release(:pad, event)
      }
      on.pointercancel={if studio.is_held(:pad, event) { studio.cancel() }}
    ></canvas>
    if studio.selected.animal.drawing.is_empty() { <p>"Draw an animal here, facing right."</p> }
    <Cursor on.press={put_down(value.place())} on.drag={follow([value.place()])}/>
  </div>
}

fn from_center(share: (F64, F64)) -> Place { (share.0 * F64(pad_width), share.1 * F64(pad_height)) }
