// The pad on which the selected ring's slice is drawn.
import browser
import ./cursor { Cursor }
import ./picture/canvas
import ./picture/pad { paint_pad }
import ./pointer { PointerArea, Share }
import ./rules/drawing { PadPlace, pad_height, pad_width }
import ./rules/engraving { ring_slice }
import ./rules/tools { ToolUse }
import ./state/gesture { Holder }
import ./state/selection
import ./state/studio
import ./toolbox
import ./wipes

pub view Pad() {
  var pen: CanvasRenderingContext2D? = none
  var width = 1
  var tool_use: ToolUse? = none
  live ring = studio.pictured.rings[selection.index]
  live slice = ring_slice(studio.disc, selection.index)

  fn watch(element: HTMLCanvasElement) {
    @pen = element.get_context("2d")
    ResizeObserver(_ => @width = canvas.sharp_width(element)).observe(element)
  }

  task paint {
    restart on @ring, @slice, @width, wipes.count

    if @pen is some(pen) { paint_pad(pen, @width, @ring, @slice) }
  }

  fn put_down(holder: Holder, at: PadPlace) {
    gesture.begin(holder)
    drawing = selection.ring.animal.drawing
    @tool_use = ToolUse.begin(toolbox.tool, toolbox.ink, toolbox.nib, drawing, at)
    show()
  }

  fn follow(path: [PadPlace]) {
    if edit @tool_use is some(tool_use) {
      for at in path { tool_use.move_to(at) }
    }

    show()
  }

  fn show() {
    if @tool_use is some(tool_use) { gesture.show(:ring(selection.ring.tint, tool_use.change())) }
  }

  // A line has to end where it's let go, so the tool follows the release as it does a move.
  <div class="pad">
    <PointerArea
      class="slice"
      surface={:pad}
      on.press={put_down(value.holder, on_pad(value.at))}
      on.move={follow(value.map(on_pad))}
      on.lift={follow(value.map(on_pad))}
    >
      <canvas role="img" aria-label="The slice to draw on" on.mount={watch(element)}></canvas>
    </PointerArea>
    if selection.ring.animal.drawing.is_empty() { <p>"Draw an animal here, facing right."</p> }
    <Cursor on.press={put_down(:keys, value.place())} on.drag={follow([value.place()])}/>
  </div>
}

fn on_pad(at: Share) -> PadPlace {
  (at.of_width * F64(pad_width), at.of_height * F64(pad_height))
}
