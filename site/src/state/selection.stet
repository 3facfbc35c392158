// The ring whose slice is on the pad.
import ../rules/disc { RingChange, Tint }
import ./gesture
import ./studio

var chosen: Tint? = none

// The outermost ring stands in until one is chosen, or if the chosen one has gone.
pub live index = studio.disc.rings.find_where(it => it.tint == @chosen) else 0
pub live ring = studio.disc.rings[@index]

// A stroke stays on the ring where it began.
pub fn select(tint: Tint) {
  if gesture.surface == :pad { gesture.end() }
  @chosen = tint
}

// Chooses a ring that was only standing in, so that it stays on the pad if another tab moves it.
internal fn pin() { @chosen = @ring.tint }

pub fn apply(change: RingChange) { studio.apply(:ring(@ring.tint, change)) }
