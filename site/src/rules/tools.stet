// What a tool does to a drawing as it's moved over the pad.
import ./disc { RingChange }
import ./drawing { Ink, PenWidth, Point, Stroke }

pub type Tool = pen | shape

pub table Nib | label: Str   | width: PenWidth {
  fine        | "Fine nib"   | 6
  medium      | "Medium nib" | 14
  broad       | "Broad nib"  | 32
}

const outline_width = 5

// Points any closer than this would only record the hand's trembling.
const least_step = 5.0

// One use of a tool, from the press to the release.
pub type Gesture { tool: Tool, ink: Ink, nib: Nib, points: List<Point> = [] }

pub fn Gesture.new(tool: Tool, ink: Ink, nib: Nib) -> Gesture { Gesture { tool, ink, nib } }

pub fn Gesture.move_to(edit self, point: Point) {
  if @points.last() is some(last) and last.distance(point) < least_step { return }
  @points.push(point)
}

pub fn Gesture.change(self) -> RingChange {
  match @tool {
    :pen => :add(Stroke { ink: @ink, width: @nib.width, is_filled: false, points: @points })
    :shape => :add(Stroke { ink: @ink, width: outline_width, is_filled: true, points: @points })
  }
}
