// The disc as an SVG file, for a print shop or a cutting machine.
import ../rules/angles { radians }
import ../rules/disc { Disc }
import ../rules/layout { disc_radius, millimeter }
import ./face { face }
import ./shapes { Shape }

const margin = 5 * millimeter

// Like the printout, this is reversed, so that the mirror turns it the right way round.
pub fn svg_file(disc: Disc) -> Text {
  half_width = disc_radius(disc.size) + margin
  size = "{2 * half_width / millimeter}mm"
  var text = "<svg xmlns='http://www.w3.org/2000/svg' width='{size}' height='{size}'"
  text.add(" viewBox='{-half_width} {-half_width} {2 * half_width} {2 * half_width}'>\n")
  text.add("<g transform='scale(-1 1)' stroke-linecap='round' stroke-linejoin='round'>\n")
  for layer in face(disc) {
    text.add("<g transform='rotate({radians(layer.angle).to_degrees().to_fixed(4)})'>\n")
    for shape in layer.shapes { text.add(path_element(shape)) }
    text.add("</g>\n")
  }

  text + "</g>\n</svg>\n"
}

// Nothing here needs escaping, since a shape has only numbers and the page's own colors.
fn path_element(shape: Shape) -> Text {
  (fill, stroke) = (shape.fill else "none", shape.stroke else "none")
  "<path d='{shape.path()}' fill='{fill}' stroke='{stroke}' stroke-width='{shape.width}'/>\n"
}
