// All that a growing tip can know of the world: what's in its own cell and the six around it.
import shading { Vec2 }
import ./crowd { Crowd }
import ./lattice { Cell }
import ./tissue { Footing, Tissue }

// How much of something there is at a cell's center, and which way it rises.
pub data Cue { level: F32, slope: Vec2 }

pub fn Cue.at(self, offset: Vec2) -> F32 { @level + @slope.dot(offset) }

// `beside` has the footing beyond each side of the cell.
pub data Senses {
  a: Cue,
  b: Cue,
  scent: Cue,
  sheet: Cue,
  barrier: Cue,
  pressure: Cue,
  vacancy: Cue,
  footing: Footing,
  beside: [Footing; 6],
}

pub fn sense(tissue: Tissue, crowd: Crowd, cell: Cell) -> Senses {
  var around: [Cell; 6] = [cell; 6], beside = [Footing.outside; 6]
  for side in 0..6 {
    around[side] = lattice.neighbor(cell, side)
    beside[side] = tissue.patches[around[side]].footing()
  }

  Senses {
    a: feel(cell, around, near => tissue.patches[near].chemicals.x),
    b: feel(cell, around, near => tissue.patches[near].chemicals.y),
    scent: feel(cell, around, near => tissue.patches[near].scent),
    sheet: feel(cell, around, near => tissue.patches[near].sheet),
    barrier: feel(cell, around, near => tissue.patches[near].barrier),
    pressure: feel(cell, around, near => crowd.pressure_beside(cell, near)),
    vacancy: feel(cell, around, near => if crowd.spots[near].has_vacancy { 1 } else { 0 }),
    footing: tissue.patches[cell].footing(),
    beside,
  }
}

inline fn feel(cell: Cell, around: [Cell; 6], level_in: fn(Cell) -> F32) -> Cue {
  rise = lattice.directions[0] * (level_in(around[0]) - level_in(around[3]))
    + lattice.directions[1] * (level_in(around[1]) - level_in(around[4]))
    + lattice.directions[2] * (level_in(around[2]) - level_in(around[5]))
  Cue { level: level_in(cell), slope: rise / 3 }
}

// Two worlds that are alike around a cell feel the same from it, however they differ elsewhere.
pub proof fn senses_are_local(
  tissue: Tissue,
  crowd: Crowd,
  other_tissue: Tissue,
  other_crowd: Crowd,
  cell: Cell,
) {
  require every near: Cell {
    if lattice.are_near(cell, near) {
      identical(tissue.patches[near], other_tissue.patches[near])
        and identical(crowd.spots[near], other_crowd.spots[near])
    }
  }

  claim identical(sense(tissue, crowd, cell), sense(other_tissue, other_crowd, cell))

  senses_ignore_position(tissue, crowd, other_tissue, other_crowd, cell, cell)
}

// Two cells with the same surroundings feel the same, so a tip can't sense where it is.
pub proof fn senses_ignore_position(
  tissue: Tissue,
  crowd: Crowd,
  other_tissue: Tissue,
  other_crowd: Crowd,
  cell: Cell,
  other: Cell,
) {
  require identical(tissue.patches[cell], other_tissue.patches[other])
  require identical(crowd.spots[cell], other_crowd.spots[other])
  require every side in 0..6 {
    (here, there) = (lattice.neighbor(cell, side), lattice.neighbor(other, side))
    identical(tissue.patches[here], other_tissue.patches[there])
      and identical(crowd.spots[here], other_crowd.spots[there])
  }

  claim identical(sense(tissue, crowd, cell), sense(other_tissue, other_crowd, other))
}
