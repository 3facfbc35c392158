// How a disc is divided among sheets of paper. Places are in micrometers from the disc's center, as
// the paper shows it, with y down.
import ./layout { DiscSize, disc_radius, millimeter }

// How far a piece runs past a center line that divides it from a neighbor.
const overrun = 5 * millimeter

// The room that's left all round a piece for its crosses.
const cross_room = 4 * millimeter

pub data Box { left: Int, top: Int, right: Int, bottom: Int }

pub fn Box.width(self) -> Int { @right - @left }
pub fn Box.height(self) -> Int { @bottom - @top }

spec fn Box.has(self, x: Int, y: Int) -> Bool { @left <= x <= @right and @top <= y <= @bottom }

// The numbers say which side of each center line a piece is on. It's 0 if that line isn't cut.
pub table Piece | label: Str             | across: Int | down: Int {
  whole         | "The disc"             | 0           | 0
  left          | "Left half"            | -1          | 0
  right         | "Right half"           | 1           | 0
  top_left      | "Top left quarter"     | -1          | -1
  top_right     | "Top right quarter"    | 1           | -1
  bottom_left   | "Bottom left quarter"  | -1          | 1
  bottom_right  | "Bottom right quarter" | 1           | 1
}

pub fn pieces(size: DiscSize) -> List<Piece> {
  claim result.size == if size <= 180 { 1 } else if size <= 240 { 2 } else { 4 }

  // Inside margins of 10 mm, both A4 and Letter have room for 190 by 259.
  claim every piece in result {
    piece.frame(size).width() <= 188_000 and piece.frame(size).height() <= 248_000
  }

  if size <= 180 {
    [:whole]
  } else if size <= 240 {
    [:left, :right]
  } else {
    [:top_left, :top_right, :bottom_left, :bottom_right]
  }
}

// The instructions only share a sheet with a disc that's whole.
pub fn sheet_count(size: DiscSize) -> Int {
  count = pieces(size).size
  if count == 1 { 1 } else { count + 1 }
}

// The part of the disc's face that's printed on a piece.
pub fn Piece.picture(self, size: DiscSize) -> Box {
  claim every x: Int {
    every y: Int {
      result.has(x, y) == (is_in_square(size, x, y) and @across * x >= -5000 and @down * y >= -5000)
    }
  }

  radius = disc_radius(size)
  Box {
    left: if @across > 0 { -overrun } else { -radius },
    top: if @down > 0 { -overrun } else { -radius },
    right: if @across < 0 { overrun } else { radius },
    bottom: if @down < 0 { overrun } else { radius },
  }
}

// The picture, with room for any crosses.
pub fn Piece.frame(self, size: DiscSize) -> Box {
  (box, room) = (@picture(size), if self == :whole { 0 } else { cross_room })
  Box {
    left: box.left - room,
    top: box.top - room,
    right: box.right + room,
    bottom: box.bottom + room,
  }
}

// The ink of a piece's crosses, two boxes to each. There's one beyond each end of a line that's to
// be cut, and a cut through its middle leaves half of it, to be lined up with the neighbor's.
pub fn Piece.crosses(self, size: DiscSize) -> List<Box> {
  // They're all printed, and none is on the picture.
  claim every box in result {
    every x in box.left..=box.right {
      every y in box.top..=box.bottom { @frame(size).has(x, y) and not @picture(size).has(x, y) }
    }
  }

  (picture, out) = (@picture(size), cross_room / 2)
  var boxes = List<Box>()
  if @across != 0 {
    boxes += cross(0, picture.top - out, 4000, 1500) + cross(0, picture.bottom + out, 4000, 1500)
  }

  if @down != 0 {
    boxes += cross(picture.left - out, 0, 1500, 4000) + cross(picture.right + out, 0, 1500, 4000)
  }

  boxes
}

// Its lines are a fifth of a millimeter thick.
fn cross(x: Int, y: Int, half_width: Int, half_height: Int) -> List<Box> {
  [
    Box { left: x - half_width, top: y - 100, right: x + half_width, bottom: y + 100 },
    Box { left: x - 100, top: y - half_height, right: x + 100, bottom: y + half_height },
  ]
}

// Whether a place is in the square that just holds the disc.
spec fn is_in_square(size: DiscSize, x: Int, y: Int) -> Bool {
  x.abs() <= 500 * size and y.abs() <= 500 * size
}

// Whether a place on a piece still shows once the pieces are joined.
spec fn Piece.shows(self, x: Int, y: Int) -> Bool { @across * x >= 0 and @down * y >= 0 }

pub proof fn pieces_make_the_disc(size: DiscSize, x: Int, y: Int) {
  require is_in_square(size, x, y)

  // Nothing is missing.
  claim any piece in pieces(size) { piece.shows(x, y) and piece.picture(size).has(x, y) }

  // Nothing shows twice, except the very line of a cut.
  claim x == 0 or y == 0 or pieces(size).count(piece => piece.shows(x, y)) == 1

  // No cross shows.
  claim every piece in pieces(size) {
    every box in piece.crosses(size) { not (piece.shows(x, y) and box.has(x, y)) }
  }
}

// Two neighbors have the same two crosses on the line between them, so that lining those up puts
// both pieces in their places.
pub proof fn neighbors_share_their_crosses(size: DiscSize, one: Piece, other: Piece) {
  claim if one.across * other.across == -1 and one.down == other.down {
    shared = one.crosses(size).filter(box => box.left == -box.right)
    shared.size == 4 and shared.all(box => other.crosses(size).has(box))
  }

  claim if one.down * other.down == -1 and one.across == other.across {
    shared = one.crosses(size).filter(box => box.top == -box.bottom)
    shared.size == 4 and shared.all(box => other.crosses(size).has(box))
  }
}
