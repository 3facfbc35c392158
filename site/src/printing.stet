// The sheet that gets printed, and the dialog that shows it first.
import browser
import icons { Icon }
import widgets/dialog
import ./picture/canvas
import ./picture/face { face }
import ./picture/svg { svg_file }
import ./rules/layout { disc_radius }
import ./studio
import ./wipes

// Paper gets 300 dots to the inch. A screen gets fewer, since it would shrink that many raggedly.
const paper_pixels = 2126
const screen_pixels = 940

pub view PrintDialog(on.close) {
  <dialog.Dialog class="print-dialog" aria-label="Print the disc" on.close={on.close()}>
    <Sheet is_on_screen={true}/>
    <footer>
      <button class="ghost" on.click={on.close()}>"Close"</button>
      <button on.click={download()}><Icon name={icons.download}/>"Download SVG"</button>
      <button class="primary" autofocus on.click={Window.print()}>
        <Icon name={icons.printer}/>"Print"
      </button>
    </footer>
  </dialog.Dialog>
}

// This waits out of sight, so that the browser's own Print command prints the disc too.
pub view SpareSheet() {
  <div class="spare"><Sheet is_on_screen={false}/></div>
}

fn download() {
  Files.download(Files.from_bytes("carousel-disc.svg", "image/svg+xml", svg_file(studio.disc)))
}

view Sheet(is_on_screen: Bool) {
  var paper: CanvasRenderingContext2D? = none

  // The face is printed reversed, so that the mirror shows what the preview did.
  fn paint(pixels: Int) {
    pen = @paper else return
    canvas.start(pen, pixels, pixels, 2 * disc_radius(studio.disc.size))
    pen.scale(-1, 1)
    canvas.paint_layers(pen, face(studio.disc))
  }

  fn watch(element: HTMLCanvasElement) {
    @paper = element.get_context("2d")
    window.on_beforeprint(_ => paint(paper_pixels))
  }

  task keep_painted {
    run while is_on_screen and @paper is not none
    restart on studio.disc, wipes.count

    paint(screen_pixels)
  }

  <div class="sheet" style.--diameter="{studio.disc.size}mm">
    <canvas role="img" aria-label="The disc on paper" on.mount={watch(element)}></canvas>
    <Instructions/>
  </div>
}

view Instructions() {
  <div>
    <h2>"Make your Carousel Disc"</h2>
    <ol>
      <li>"Glue the sheet to thin card. A black back gives the clearest picture."</li>
      <li>"Cut round the rim, and cut out its {studio.disc.slots} white slots."</li>
      <li>"Push a pin through the center dot, into a cork or a pencil's eraser."</li>
      <li>
        "In bright light, face the animals to a mirror, and look through the slots from behind."
      </li>
      <li>"Spin it clockwise, as you see it from behind, about once a second."</li>
    </ol>
    <p>"The picture is reversed on purpose. The mirror turns it back."</p>
  </div>
}
