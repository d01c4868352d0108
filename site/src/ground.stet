// What lies under each tile of a floor. Heights are in micrometers.

// The mortar takes up any push that's smaller than this, so the tile above doesn't move at all.
pub const least_rise = 300

// A tile is bedded on bare earth, or over a root. `branch` is the one that pushes it the hardest.
pub type Bed = bare | root(branch: Size, push: Size)

pub fn Bed.has_root(self) -> Bool {
  claim result == (self is :root(_, _))

  self is not :bare
}

// How far the tile stands above where it was laid.
pub fn Bed.rise(self) -> Size {
  claim result == if self is :root(_, push) and push >= 300 { push } else { 0 }

  match self {
    :root(_, push) if push >= least_rise => push
    else => 0
  }
}

// Both the picture and the score go by this, so a tile can be missed only if it's drawn as moved.
pub fn Bed.is_raised(self) -> Bool {
  claim result == (self is :root(_, push) and push >= 300)

  @rise() > 0
}

// A floor that's fit to play. There's something to find, and most of it has no root beneath.
pub type Ground { pub readonly beds: List<Bed> }
  claim @beds.count(bed => bed.is_raised()) > 0
  claim 2 * @beds.count(bed => bed.has_root()) < @beds.size

pub fn Ground.of(beds: [Bed]) -> Ground? {
  claim if result is some(ground) { ground.beds == beds }
  claim (result is not none)
    == (beds.any(bed => bed.is_raised()) and 2 * beds.count(bed => bed != :bare) < beds.size)

  if beds.count(bed => bed.is_raised()) == 0 { return none }
  if 2 * beds.count(bed => bed.has_root()) >= beds.size { return none }
  Ground { beds }
}
