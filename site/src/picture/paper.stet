// The picture on one sheet of a printout: a piece of the disc, and its crosses.
import browser
import ../rules/disc { Disc }
import ../rules/pieces { Piece }
import ./canvas
import ./face { face }

pub fn paint_piece(pen: CanvasRenderingContext2D, disc: Disc, piece: Piece, dots_an_inch: Int) {
  frame = piece.frame(disc.size)
  (width, height) = (dots(frame.width(), dots_an_inch), dots(frame.height(), dots_an_inch))
  canvas.start(pen, width, height, frame.width())

  // Each side was rounded up to whole dots by itself, and the frame has to fill both exactly.
  pen.scale(1, F64(height * frame.width()) / F64(width * frame.height()))
  pen.translate(-(frame.left + frame.right) / 2, -(frame.top + frame.bottom) / 2)
  pen.fill_style = "black"
  for box in piece.crosses(disc.size) {
    pen.fill_rect(box.left, box.top, box.width(), box.height())
  }

  picture = piece.picture(disc.size)
  pen.save()
  pen.begin_path()
  pen.rect(picture.left, picture.top, picture.width(), picture.height())
  pen.clip()

  // The face is printed reversed, so that the mirror shows what the preview did.
  pen.scale(-1, 1)
  canvas.paint_layers(pen, face(disc))
  pen.restore()
}

fn dots(length: Int, dots_an_inch: Int) -> Int { (length * dots_an_inch).ceil_div(25_400) }
