// Where the copies and the slots stand round the disc, and when the disc can be seen.
import math { tau }
import ./drift { Copies, Slots }

// Angles are counted in ticks, clockwise from the top as the mirror shows it. Every number up to 21
// divides a turn, so the spacing is exact and nothing is left over at the seam.
pub const full_turn = 232_792_560

pub fn radians(ticks: Int) -> F64 { tau * F64(ticks) / F64(full_turn) }

// The angles of this many evenly spaced things. They run backward from the top, which is the order
// in which the spinning disc brings them there.
pub fn evenly_spaced(count: Copies) -> List<Int> {
  claim result.size == count and result[0] == 0
  claim every i in 1..count { (result[i - 1] - result[i]) * count == full_turn }

  // The gap from the last one round to the first is no different.
  claim (result[count - 1] + full_turn) * count == full_turn

  List.filled_by(count, i => -i * (full_turn / count))
}

// How far the disc had turned at the latest flash, when it has really turned by `spun`. The eye
// sees nothing between two slots, so these are the only angles that the preview may show.
pub fn last_flash(slots: Slots, spun: Int) -> Int {
  require 0 <= spun < full_turn

  // A slot is at the top, in front of the eye.
  claim (result * slots) % full_turn == 0

  // No other slot has come by since.
  claim 0 <= result <= spun and (spun - result) * slots < full_turn

  spun.round_down(full_turn / slots)
}

// The angle of the flash that's `steps` after the latest one, or before it if that's negative.
pub fn flash_after(slots: Slots, spun: Int, steps: Int) -> Int {
  require 0 <= spun < full_turn

  // It's that many slots further on, however often that goes round.
  claim 0 <= result < full_turn
  claim result * slots == (spun * slots / full_turn + steps).floor_mod(slots) * full_turn

  (last_flash(slots, spun) + steps * (full_turn / slots)).floor_mod(full_turn)
}
