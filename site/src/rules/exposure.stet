// What the slots do to the view. The figures and the blur both come from here.
import math { tau }
import ./disc { Disc }
import ./layout { disc_radius, slot_bottom, slot_gap }

// How far the disc turns while a slot is in front of the eye, in radians.
pub fn open_angle(disc: Disc) -> F64 {
  middle = (slot_bottom(disc.size) + disc_radius(disc.size)) / 2
  F64(slot_gap(disc.slot_width)) / F64(middle)
}

// The share of a turn in which some slot is open.
pub fn light(disc: Disc) -> F64 { F64(disc.slots) * open_angle(disc) / tau }
