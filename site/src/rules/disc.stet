// The maker's design, which is all that gets saved.
import json { Json }
import ./drawing { Drawing }
import ./drift { Copies, Drift, Slots, closest_copies }
import ./layout { max_rings }
import ./motion { Motion }

// The color of a ring's paper. No two rings share one, so it also identifies a ring as it's moved.
pub table Tint | color: Literal {
  cream        | "#f8ecd0"
  sky          | "#c5e0e2"
  rose         | "#f6d5c8"
  mint         | "#d6e6c3"
}

pub Tint is Json

pub data Animal is Json { name: Text = "", drawing: Drawing = [], motion: Motion = Motion {} }

// `drift` is what the maker asked for, which the ring matches as nearly as it can.
pub data Ring is Json { key tint: Tint, animal: Animal, drift: Drift = 0, has_pole: Bool = false }

// The rings are listed from the rim inward.
pub type Disc { pub readonly slots: Slots, pub readonly rings: List<Ring> }
  claim 1 <= @rings.size <= max_rings
  // allow(slow-guard): A disc has at most four rings.
  claim every later in 0..@rings.size {
    every earlier in 0..later { @rings[earlier].tint != @rings[later].tint }
  }

pub Disc is Json

pub fn Disc.new(slots: Slots, take ring: Ring) -> Disc { Disc { slots, rings: [ring] } }

// Adds a ring inside the others, unless its tint is taken.
pub fn Disc.add(edit self, take ring: Ring) {
  if @rings.size < max_rings and @position(ring.tint) is none { @rings.push(ring) }
}

pub fn Disc.position(self, tint: Tint) -> Int? { @rings.find_where(ring => ring.tint == tint) }

pub fn Disc.copies(self, ring: Ring) -> Copies { closest_copies(@slots, ring.drift) }
