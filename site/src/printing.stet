// The sheets that get printed, and the dialog that shows them first.
import browser
import icons { Icon }
import widgets/dialog
import ./picture/paper { paint_piece }
import ./picture/svg { svg_file }
import ./rules/layout { millimeter }
import ./rules/pieces { Piece, pieces, sheet_count }
import ./state/studio
import ./wipes

// Paper gets 300 dots to the inch. A screen gets fewer, since it would shrink that many raggedly.
const paper_dots = 300
const screen_pixels = 940

pub view PrintDialog(on.close) {
  <dialog.Dialog class="print-dialog" aria-label="Print the disc" on.close={on.close()}>
    <Sheets is_on_screen={true}/>
    <footer>
      <p class="count">
        "{sheet_count(studio.disc.size).with_noun("sheet", "sheets")} of A4 or Letter"
      </p>
      <button class="ghost" on.click={on.close()}>"Close"</button>
      <button on.click={download()}><Icon name={icons.download}/>"Download SVG"</button>
      <button class="primary" autofocus on.click={Window.print()}>
        <Icon name={icons.printer}/>"Print"
      </button>
    </footer>
  </dialog.Dialog>
}

// This waits out of sight, so that the browser's own Print command prints the disc too.
pub view SpareSheet() {
  <div class="spare"><Sheets is_on_screen={false}/></div>
}

fn download() {
  Files.download(Files.from_bytes("carousel-disc.svg", "image/svg+xml", svg_file(studio.disc)))
}

view Sheets(is_on_screen: Bool) {
  live all = pieces(studio.disc.size)

  <div class="sheets" class.divided={@all.size > 1}>
    <div class="pieces">
      for piece in @all { <Sheet piece={piece} is_on_screen={is_on_screen}/> }
    </div>
    <Instructions piece_count={@all.size}/>
  </div>
}

view Sheet(piece: Piece, is_on_screen: Bool) {
  var paper: CanvasRenderingContext2D? = none
  live frame = piece.frame(studio.disc.size)

  fn paint(dots_an_inch: Int) {
    if @paper is some(pen) { paint_piece(pen, studio.disc, piece, dots_an_inch) }
  }

  fn watch(element: HTMLCanvasElement) {
    @paper = element.get_context("2d")
    window.on_beforeprint(_ => paint(paper_dots))
  }

  task keep_painted {
    run while is_on_screen and @paper is not none
    restart on studio.disc, wipes.count

    paint(screen_pixels * 254 / (10 * studio.disc.size))
  }

  // The words go above the piece, where they're cut off or outside the rim once it's joined.
  <div class="sheet">
    <div class="heading">
      if piece != :whole { <strong>{piece.label}</strong> }
      <span class="check">"Print at 100%, and measure this bar. It should be 50 mm long."</span>
      <svg class="bar" viewBox="0 0 50 2" preserveAspectRatio="none" aria-hidden="true">
        <rect width="50" height="2"/>
      </svg>
    </div>
    <canvas
      role="img"
      aria-label="{piece.label} on paper"
      style.--width="{@frame.width() / millimeter}"
      style.--height="{@frame.height() / millimeter}"
      on.mount={watch(element)}
    ></canvas>
  </div>
}

view Instructions(piece_count: Int) {
  live disc = studio.disc

  <div class="instructions">
    <h2>"Make your Carousel Disc"</h2>
    <p class="measures">
      "It's {@disc.size} mm across, and its slots are {F64(@disc.slot_width)} mm wide."
    </p>
    <ol>
      if piece_count == 1 {
        <li>"Glue the sheet to thin card. A black back gives the clearest picture."</li>
      } else {
        if piece_count == 2 {
          <li>"Trim the right half along a straight line through its two crosses."</li>
          <li>"Glue it over the edge of the left half, so that the crosses are whole again."</li>
        } else {
          <li>
            "Trim each right quarter along a straight line through its top and bottom crosses."
          </li>
          <li>
            "Glue each over the edge of its left quarter, so that those crosses are whole again."
          </li>
          <li>
            "Trim the bottom pair through its left and right crosses, and glue it over the top pair in the same way."
          </li>
        }
        <li>"Glue the joined sheets to thin card. A black back gives the clearest picture."</li>
      }
      <li>"Cut round the rim, and cut out its {@disc.slots} white slots."</li>
      <li>"Push a pin through the center dot, into a cork or a pencil's eraser."</li>
      <li>
        "In bright light, face the animals to a mirror, and look through the slots from behind."
      </li>
      <li>"Spin it clockwise, as you see it from behind, about once a second."</li>
    </ol>
    <p>"The picture is reversed on purpose. The mirror turns it back."</p>
  </div>
}
