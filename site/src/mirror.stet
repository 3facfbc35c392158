// The preview: the disc as it's seen through its own slots, in a mirror.
import browser
import ./picture/canvas
import ./picture/face { face }
import ./rules/angles { radians }
import ./rules/layout { disc_radius }
import ./spin
import ./studio

const diameter = 2 * disc_radius

pub view Mirror() {
  var glass: CanvasRenderingContext2D? = none
  var width = 1

  // The face is painted on this hidden canvas when it changes, and each flash only turns it.
  var card: CanvasRenderingContext2D? = none

  fn watch(element: HTMLCanvasElement) {
    @glass = element.get_context("2d")
    ResizeObserver(_ => @width = canvas.sharp_width(element)).observe(element)
  }

  task paint_card {
    restart on studio.disc, @width

    pen = @card else return

    // The extra pixels keep thin lines sharp when the card is turned.
    canvas.start(pen, @width * 3 / 2, @width * 3 / 2, diameter)
    canvas.paint_layers(pen, face(studio.disc))
    show_flash()
  }

  task follow_flashes {
    restart on spin.flash

    show_flash()
  }

  fn show_flash() {
    (some(pen), some(painted)) = (@glass, @card) else return
    canvas.start(pen, @width, @width, diameter)
    pen.rotate(radians(spin.flash))
    pen.draw_image(painted.canvas, -disc_radius, -disc_radius, diameter, diameter)
  }

  <div class="mirror">
    <canvas hidden on.mount={@card = element.get_context("2d")}></canvas>
    <canvas
      class="glass"
      role="img"
      aria-label="The disc in the mirror"
      on.mount={watch(element)}
    ></canvas>
  </div>
}
