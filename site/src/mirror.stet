// The preview: the disc as it's seen through its own slots, in a mirror.
import browser
import ./animals/stable
import ./picture/canvas
import ./picture/face { face }
import ./rules/layout { disc_radius }

fn paint(element: HTMLCanvasElement) {
  pen = element.get_context("2d") else return
  width = canvas.sharp_width(element)
  canvas.start(pen, width, width, 2 * disc_radius)
  canvas.paint_layers(pen, face(stable.first_disc()))
}

pub view Mirror() {
  <div class="mirror">
    <canvas role="img" aria-label="The disc in the mirror" on.mount={paint(element)}></canvas>
  </div>
}
