// The whole face of the disc, as the mirror shows it, in micrometers from its center with y down.
// The preview and the printout are both drawn from this, so they can't disagree.
import ../rules/disc { Disc }
import ../rules/engraving { ring_slice }
import ../rules/layout { band }
import ./copies { copies }
import ./ornaments { canopy, edged_plate, is_ornamental, rim }
import ./shapes { Layer }

pub fn face(disc: Disc) -> List<Layer> {
  // Every copy of every ring is on it.
  claim every index in 0..disc.rings.size {
    every layer in copies(disc, index) { result.has(layer) }
  }

  // Apart from those, it has only the disc's own ornaments.
  claim every layer in result {
    is_ornamental(layer) or any index in 0..disc.rings.size { copies(disc, index).has(layer) }
  }

  var layers = rim(disc)
  for index, ring in disc.rings {
    invariant every done in 0..index {
      every layer in copies(disc, done) { layers.has(layer) }
    }

    invariant every layer in layers {
      is_ornamental(layer) or any done in 0..index { copies(disc, done).has(layer) }
    }

    layers.push(edged_plate(disc.size, ring_slice(disc, index).band.outer, ring.tint.color))
    layers.append(copies(disc, index))
  }

  hub = band(disc.size, disc.rings.size, disc.rings.size - 1).inner
  layers + canopy(disc.size, disc.slots, hub)
}
