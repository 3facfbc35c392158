// The disc that's being worked on.
import ./animals/stable

pub var disc = stable.first_disc()
