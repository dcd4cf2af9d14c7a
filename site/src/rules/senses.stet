// All that a growing tip can know of the world: what's in its own cell and the six around it.
import shading { Vec2 }
import ./crowd { Crowd }
import ./lattice { Cell }
import ./tissue { Tissue }

// How much of something there is at a cell's center, and which way it rises.
pub data Cue { level: F32, slope: Vec2 }

pub fn Cue.at(self, offset: Vec2) -> F32 { @level + @slope.dot(offset) }

// Some ground that a tip keeps to once it's inside. `allows` says which of the cell's sides it may
// cross while it does.
pub data Bounds { is_inside: Bool, allows: [Bool; 6] }

// `is_open` says, for each side of the cell, that there's no barrier beyond it.
pub data Senses {
  a: Cue,
  b: Cue,
  scent: Cue,
  sheet: Cue,
  barrier: Cue,
  pressure: Cue,
  room: Cue,
  span: Bounds,
  main_piece: Bounds,
  is_open: [Bool; 6],
}

pub fn sense(tissue: Tissue, crowd: Crowd, cell: Cell) -> Senses {
  var around: [Cell; 6] = [cell; 6], is_open = [false; 6]
  for side in 0..6 {
    around[side] = lattice.neighbor(cell, side)
    is_open[side] = not tissue.patches[around[side]].is_barrier()
  }

  Senses {
    a: feel(cell, around, near => tissue.patches[near].chemicals.x),
    b: feel(cell, around, near => tissue.patches[near].chemicals.y),
    scent: feel(cell, around, near => tissue.patches[near].scent),
    sheet: feel(cell, around, near => tissue.patches[near].sheet),
    barrier: feel(cell, around, near => tissue.patches[near].barrier),
    pressure: feel(cell, around, near => crowd.pressure_beside(cell, near)),
    room: feel(cell, around, near => if crowd.spots[near].has_room { 1 } else { 0 }),
    span: feel_bounds(cell, around, near => tissue.patches[near].is_spanned()),
    main_piece: feel_bounds(cell, around, near => tissue.patches[near].is_main_piece()),
    is_open,
  }
}

inline fn feel_bounds(cell: Cell, around: [Cell; 6], is_inside: fn(Cell) -> Bool) -> Bounds {
  var bounds = Bounds { is_inside: is_inside(cell), allows: [true; 6] }
  for side in 0..6 {
    bounds.allows[side] = is_inside(around[side]) or not bounds.is_inside
  }

  bounds
}

inline fn feel(cell: Cell, around: [Cell; 6], level_in: fn(Cell) -> F32) -> Cue {
  rise = lattice.directions[0] * (level_in(around[0]) - level_in(around[3]))
    + lattice.directions[1] * (level_in(around[1]) - level_in(around[4]))
    + lattice.directions[2] * (level_in(around[2]) - level_in(around[5]))
  Cue { level: level_in(cell), slope: rise / 3 }
}

// Two worlds that are alike around a cell feel the same from it, however they differ elsewhere.
pub proof fn senses_are_local(
  tissue: Tissue,
  crowd: Crowd,
  other_tissue: Tissue,
  other_crowd: Crowd,
  cell: Cell,
) {
  require every near: Cell {
    if lattice.are_near(cell, near) {
      identical(tissue.patches[near], other_tissue.patches[near])
        and identical(crowd.spots[near], other_crowd.spots[near])
    }
  }

  claim identical(sense(tissue, crowd, cell), sense(other_tissue, other_crowd, cell))

  senses_ignore_position(tissue, crowd, other_tissue, other_crowd, cell, cell)
}

// Two cells with the same surroundings feel the same, so a tip can't sense where it is.
pub proof fn senses_ignore_position(
  tissue: Tissue,
  crowd: Crowd,
  other_tissue: Tissue,
  other_crowd: Crowd,
  cell: Cell,
  other: Cell,
) {
  require identical(tissue.patches[cell], other_tissue.patches[other])
  require identical(crowd.spots[cell], other_crowd.spots[other])
  require every side in 0..6 {
    (here, there) = (lattice.neighbor(cell, side), lattice.neighbor(other, side))
    identical(tissue.patches[here], other_tissue.patches[there])
      and identical(crowd.spots[here], other_crowd.spots[there])
  }

  claim identical(sense(tissue, crowd, cell), sense(other_tissue, other_crowd, other))
}
