// The maker's design, which is all that gets saved.
import json { Json }
import ../animals/stable
import ./drawing { Drawing, Ink, Stroke }
import ./drift { Copies, Drift, Slots, closest_copies, lowest_alike }
import ./layout { DiscSize, SlotWidth, max_rings }
import ./motion { Motion, Movement, Percent }

// The color of a ring's paper. No two rings share one, so it also identifies a ring as it's moved.
pub table Tint | label: Str | color: Literal {
  cream        | "Cream"    | "#f8ecd0"
  sky          | "Sky"      | "#c5e0e2"
  rose         | "Rose"     | "#f6d5c8"
  mint         | "Mint"     | "#d6e6c3"
}

pub Tint is Json

pub data Animal is Json { name: Text = "", drawing: Drawing = [], motion: Motion = Motion {} }

// `drift` is what the maker asked for, which the ring matches as nearly as it can.
pub data Ring is Json {
  key tint: Tint,
  animal: Animal,
  drift: Drift = 0,
  has_pole: Bool = false,
  has_border: Bool = false,
}

// The rings are listed from the rim inward. A saved disc that gives no size or slot width gets the
// defaults.
pub type Disc {
  pub readonly size: DiscSize = 180,
  pub readonly slot_width: SlotWidth = 3,
  pub readonly slots: Slots,
  pub readonly rings: List<Ring>,
}
  claim 1 <= @rings.size <= max_rings
  // allow(slow-guard): A disc has at most four rings.
  claim every later in 0..@rings.size {
    every earlier in 0..later { @rings[earlier].tint != @rings[later].tint }
  }

pub Disc is Json

pub fn Disc.new(slots: Slots, take ring: Ring) -> Disc { Disc { slots, rings: [ring] } }

// Adds a ring inside the others, unless its tint is taken.
pub fn Disc.add(edit self, take ring: Ring) {
  if @rings.size < max_rings and @position(ring.tint) is none { @rings.push(ring) }
}

pub fn Disc.position(self, tint: Tint) -> Int? { @rings.find_where(ring => ring.tint == tint) }

pub fn Disc.copies(self, ring: Ring) -> Copies { closest_copies(@slots, ring.drift) }

pub fn Disc.ring(self, tint: Tint) -> read Ring? { @rings.first_where(ring => ring.tint == tint) }

// A disc with the same picture, which stays the same until a drift changes a count of copies.
pub fn Disc.as_pictured(self) -> Disc {
  claim result.size == @size and result.slot_width == @slot_width
  claim result.slots == @slots and result.rings.size == @rings.size
  claim every i, ring in @rings {
    result.rings[i] == Ring { ..ring, drift: result.rings[i].drift }
      and result.copies(result.rings[i]) == @copies(ring)
  }

  rings = @rings.map(ring => Ring { ..ring, drift: lowest_alike(@slots, ring.drift) })
  Disc { size: @size, slot_width: @slot_width, slots: @slots, rings }
}

// One step of the maker's work, which Undo takes back whole.
pub type Change =
  | size(DiscSize)
  | slot_width(SlotWidth)
  | slots(Slots)
  | ring(Tint, RingChange)
  | add(Ring)
  | remove(Tint)
  | move(Tint, Int)
  | replace(Disc)

// `paint` and `erase` name strokes by their positions in the drawing.
pub type RingChange =
  | drift(Drift)
  | add(Stroke)
  | paint(List<Int>, Ink)
  | erase(List<Int>)
  | clear
  | movement(Movement, Percent)
  | name(Text)
  | pole(Bool)
  | border(Bool)
  | animal(Animal)

// Whether two changes come from the same slider or field, so that the later replaces the earlier.
pub table set_same_thing(earlier: Change, later: Change) -> Bool {
  :ring(a, :drift(_))       | :ring(b, :drift(_))       => a == b
  :ring(a, :name(_))        | :ring(b, :name(_))        => a == b
  :ring(a, :movement(x, _)) | :ring(b, :movement(y, _)) => a == b and x == y
  _                         | _                         => false
}

// A change to a ring that has gone does nothing, since another tab may have removed it.
pub fn Disc.apply(edit self, change: Change) {
  // Work on one ring never disturbs another.
  claim if change is :ring(tint, _) {
    @slots == old @slots
      and @rings.size == old @rings.size
      and every i, ring in old @rings { ring.tint == tint or @rings[i] == ring }
  }

  // The size and the slots' width are set as they were asked for, and only by asking. That changes
  // no drawing, drift or count of copies.
  claim if change is :size(size) {
    @size == size
  } else {
    change is :replace(_) or @size == old @size
  }

  claim if change is :slot_width(width) {
    @slot_width == width
  } else {
    change is :replace(_) or @slot_width == old @slot_width
  }

  claim if change is :size(_) | :slot_width(_) { @slots == old @slots and @rings == old @rings }

  // The race is set as it was asked for, and that changes no drawing.
  claim if change is :slots(slots) { @slots == slots and @rings == old @rings }
  claim if change is :ring(tint, :drift(drift)) {
    every i, ring in old @rings {
      if ring.tint == tint { @rings[i] == Ring { ..ring, drift } }
    }
  }

  // A ring's border is switched as it was asked for, and only by asking. That changes nothing else.
  claim if change is :ring(tint, what) {
    every i, ring in old @rings {
      if ring.tint == tint and what is :border(has_border) {
        @rings[i] == Ring { ..ring, has_border }
      } else {
        @rings[i].has_border == ring.has_border
      }
    }
  }

  // Only erasing, clearing or swapping an animal can take a stroke off its ring.
  claim if change is :ring(_, what) and what is not :erase(_) | :clear | :animal(_) {
    every i, ring in old @rings { keeps_strokes(ring.animal.drawing, @rings[i].animal.drawing) }
  }

  // Clearing takes the drawing and a carved animal's name, and nothing else.
  claim if change is :ring(tint, :clear) {
    every i, ring in old @rings {
      if ring.tint == tint { is_cleared(ring, @rings[i]) }
    }
  }

  // Adding, removing or moving a ring loses no other ring, and changes none.
  claim if change is :add(_) | :move(_, _) {
    every ring in old @rings { @rings.has(ring) }
  }

  claim if change is :remove(tint) {
    every ring in old @rings { ring.tint == tint or @rings.has(ring) }
  }

  match change {
    :size(size) => @size = size
    :slot_width(width) => @slot_width = width
    :slots(slots) => @slots = slots
    :ring(tint, ring_change) => if @position(tint) is some(i) { @rings[i].apply(ring_change) }
    :add(ring) => @add(ring)
    :remove(tint) => if @rings.size > 1 and @position(tint) is some(i) { _ = @rings.remove(i) }
    :move(tint, to) => if 0 <= to < @rings.size and @position(tint) is some(from) {
      moved = @rings.remove(from)
      @rings.insert(to, moved)
    }
    :replace(other) => self = other
  }
}

// Every stroke is still in its place, though it may have been repainted.
spec fn keeps_strokes(before: [Stroke], after: [Stroke]) -> Bool {
  after.size >= before.size
    and every i, stroke in before { after[i] == Stroke { ..stroke, ink: after[i].ink } }
}

spec fn is_cleared(before: Ring, after: Ring) -> Bool {
  was_carved = before.animal.name is "Horse" | "Ostrich" | "Hare" | "Tortoise" | "Fox" | "Fish"
  after == Ring { ..before, animal: after.animal }
    and after.animal.drawing.is_empty()
    and after.animal.motion == before.animal.motion
    and if was_carved { after.animal.name == "" } else { after.animal.name == before.animal.name }
}

// A ring to add, if there's room. It's already in motion, so that the first stroke comes alive.
pub fn Disc.blank_ring(self) -> Ring? {
  tint = try Tint.all.first_where(free => @position(free) is none)
  Ring { tint, animal: Animal { motion: Motion { bob: 40, lean: 30, stride: 70 } }, drift: 50 }
}

fn Ring.apply(edit self, change: RingChange) {
  claim @tint == old @tint
  claim if change is :drift(drift) {
    self == Ring { ..old self, drift }
  } else {
    @drift == old @drift
  }

  claim if change is :border(has_border) {
    self == Ring { ..old self, has_border }
  } else {
    @has_border == old @has_border
  }

  claim change is :erase(_) | :clear | :animal(_)
    or keeps_strokes(old @animal.drawing, @animal.drawing)

  claim if change is :clear { is_cleared(old self, self) }

  match change {
    :drift(drift) => @drift = drift
    :add(stroke) => @animal.drawing.push(stroke)
    :paint(picked, ink) => for i in 0..@animal.drawing.size {
      if picked.has(i) { @animal.drawing[i].ink = ink }
    }
    :erase(picked) => for i in reverse 0..@animal.drawing.size {
      if picked.has(i) { _ = @animal.drawing.remove(i) }
    }
    :clear => {
      @animal.drawing.clear()
      if stable.is_carved_name(@animal.name) { @animal.name.clear() }
    }
    :movement(movement, amount) => @animal.motion.amount(movement) = amount
    :name(name) => @animal.name = name
    :pole(has_pole) => @has_pole = has_pole
    :border(has_border) => @has_border = has_border
    :animal(animal) => @animal = animal
  }
}
