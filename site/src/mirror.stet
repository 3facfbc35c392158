// The preview: the disc as it's seen through its own slots, in a mirror.
import browser
import ./dial { Dial }
import ./picture/canvas
import ./picture/face { face }
import ./pointer { PointerArea, Press, Share }
import ./rules/angles { radians }
import ./rules/disc { Disc }
import ./rules/exposure { open_angle }
import ./rules/layout { disc_radius }
import ./rules/push { Push }
import ./spin
import ./state/gesture
import ./state/selection
import ./state/studio
import ./wipes

pub view Mirror() {
  var push: Push? = none

  // A press on the rim or the hub starts nothing.
  fn take_hold(press: Press) {
    (x, y) = on_face(press.at)
    found = Push.begin(studio.disc, x, y) else return
    gesture.begin(press.holder)
    selection.select(found.tint)
    @push = found
  }

  fn drag(path: [Share]) {
    var moved = @push else return
    for (x, y) in path.map(on_face) { moved.follow(x, y) }
    gesture.show(:ring(moved.tint, :drift(moved.drift())))
    @push = moved
  }

  // Unlike the pad, this doesn't follow the release, so the ring keeps the drift that was shown.
  <div class="mirror">
    <PointerArea class="disc" surface={:mirror} on.press={take_hold(value)} on.move={drag(value)}>
      <Flashes/>
      if gesture.surface == :mirror and @push is some(push) { <Dial push={push}/> }
    </PointerArea>
  </div>
}

fn on_face(at: Share) -> (F64, F64) {
  diameter = F64(2 * disc_radius(studio.disc.size))
  (at.of_width * diameter, at.of_height * diameter)
}

fn is_detailed(disc: Disc) -> Bool {
  disc.rings.sum(ring => ring.animal.drawing.sum(stroke => stroke.points.size)) > 800
}

view Flashes() {
  var glass: CanvasRenderingContext2D? = none
  var width = 1

  // The face is painted on this hidden canvas when it changes, and each flash only turns it.
  var card: CanvasRenderingContext2D? = none

  fn watch(element: HTMLCanvasElement) {
    @glass = element.get_context("2d")
    ResizeObserver(_ => @width = canvas.sharp_width(element)).observe(element)
  }

  task paint_card {
    restart on studio.pictured, spin.is_blurred, @width, wipes.count

    // Blurring, or copying a detailed drawing, at every move would make the pen stutter, so those
    // wait for a pause.
    if gesture.surface == :pad and (spin.is_blurred or is_detailed(studio.pictured)) {
      await sleep(200ms)
    }

    pen = @card else return

    // The extra pixels keep thin lines sharp when the card is turned. A dense screen has enough
    // without them for a blur, whose time goes by the pixel.
    pixels = if spin.is_blurred and @width > 1000 { @width } else { @width * 3 / 2 }
    canvas.start(pen, pixels, pixels, 2 * disc_radius(studio.pictured.size))
    layers = face(studio.pictured)
    if spin.is_blurred {
      canvas.paint_blurred(pen, layers, open_angle(studio.pictured))
    } else {
      canvas.paint_layers(pen, layers)
    }

    show_flash()
  }

  task follow_flashes {
    restart on spin.flash

    show_flash()
  }

  fn show_flash() {
    (some(pen), some(painted)) = (@glass, @card) else return

    // The card fills the glass, whatever the disc's size.
    canvas.start(pen, @width, @width, 2)
    pen.rotate(radians(spin.flash))
    pen.draw_image(painted.canvas, -1, -1, 2, 2)
  }

  <canvas hidden on.mount={@card = element.get_context("2d")}></canvas>
  <canvas
    class="glass"
    role="img"
    aria-label="The disc in the mirror"
    on.mount={watch(element)}
  ></canvas>
}
