// The scale that's laid over a ring while it's dragged. It's no part of the disc's own picture.
import ./rules/drift { max_drift, notches }
import ./rules/layout { disc_radius }
import ./rules/push { Push }
import ./state/studio

// The scale has units of its own, so that its numbers look the same on a disc of any size.
const half = 90

pub view Dial(push: Push) {
  live chosen = studio.disc.ring(push.tint).map(ring => studio.disc.copies(ring))
  live knob = on_ring(push, F64(push.drift()))

  <svg viewBox="{-half} {-half} {2 * half} {2 * half}" aria-hidden="true">
    <path class="scale" d={arc(push, -max_drift, max_drift)}/>
    <path class="wanted" d={arc(push, 0, push.drift())}/>
    <circle class="knob" cx={@knob.0} cy={@knob.1} r="1.3"/>
    for notch in notches(studio.disc.slots) {
      (x, y) = on_ring(push, notch.drift)
      <g class="stop" class.chosen={notch.copies == @chosen}>
        <circle cx={x} cy={y} r="3.2"/>
        <text x={x} y={y}>{notch.copies}</text>
      </g>
    }
  </svg>
}

// The scale follows the ring's outer edge, where it hides little of the animals.
fn radius(push: Push) -> F64 {
  F64(half * push.band.outer) / F64(disc_radius(push.band.size)) + 2.0
}

fn on_ring(push: Push, drift: F64) -> (F64, F64) {
  angle = (push.origin + drift).to_radians()
  (radius(push) * angle.sin(), -radius(push) * angle.cos())
}

fn arc(push: Push, from: Int, to: Int) -> Text {
  (start, end) = (on_ring(push, F64(from)), on_ring(push, F64(to)))
  sweep = if to > from { 1 } else { 0 }
  "M{start.0} {start.1}A{radius(push)} {radius(push)} 0 0 {sweep} {end.0} {end.1}"
}
