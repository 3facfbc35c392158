// Puts the race into words.
import ./disc { Disc, Ring }
import ./drift { drift_of }
import ./engraving { fitted_poses }
import ./exposure { light, open_angle }

// An animal that has no name goes by its ring's color.
pub fn name(ring: Ring) -> Text {
  if ring.animal.name.is_blank() { "{ring.tint.label} ring" } else { ring.animal.name.trim() }
}

pub fn fit_note(disc: Disc, index: Int) -> Text {
  require 0 <= index < disc.rings.size

  // It tells of the same fitting that `engrave` draws with.
  spec fitting = fitted_poses(disc, index).fitting
  spec full = fitting.slice.full_scale()
  claim if fitting.scale == full {
    result == "Fits as drawn"
  } else {
    result == "Shrunk to {100 * fitting.scale / full}% to fit"
  }

  percent = fitted_poses(disc, index).fitting.percent()
  if percent < 100 { "Shrunk to {percent}% to fit" } else { "Fits as drawn" }
}

pub fn pace(disc: Disc, ring: Ring) -> Text {
  copies = disc.copies(ring)
  if copies == disc.slots { return "runs on the spot" }
  degrees = drift_of(disc.slots, copies).abs().to_fixed(0)
  "{gait(copies - disc.slots)} {degrees}° a turn"
}

fn gait(extra_copies: Int) -> Str {
  if extra_copies < 0 {
    "drifts back"
  } else if extra_copies == 1 {
    "creeps forward"
  } else {
    "races ahead"
  }
}

// How often the fastest ring gains a whole lap on the slowest.
pub fn outlook(disc: Disc) -> Text {
  if disc.rings.size == 1 { return "It takes two rings to make a race." }
  leader = disc.rings.max_by(ring => disc.copies(ring)) else panic("a disc has a ring")
  last = disc.rings.min_by(ring => disc.copies(ring)) else panic("a disc has a ring")
  if disc.copies(leader) == disc.copies(last) { return "It's a dead heat. Nobody overtakes." }

  gain = drift_of(disc.slots, disc.copies(leader)) - drift_of(disc.slots, disc.copies(last))
  "{name(leader)} laps {name(last)} every {(360.0 / gain).to_fixed(1)} turns of the disc."
}

pub fn slot_note(disc: Disc) -> Text {
  (degrees, percent) =
    (open_angle(disc).to_degrees().to_fixed(1), (100.0 * light(disc)).to_fixed(0))
  "A slot is open for {degrees}°, and the slots pass {percent}% of the light."
}
