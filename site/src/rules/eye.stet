// The eye's cells, and the surgery that can be done on them.
import shading { Vec2, vec2 }
import ./anatomy
import ./stroke { Stroke }

// Quarter turns from the world's x toward its y.
pub type Turns = Int where 0 <= it < 4

pub fn turned(point: Vec2, turns: Turns) -> Vec2 {
  match turns {
    0 => point
    1 => vec2(-point.y, point.x)
    2 => vec2(-point.x, -point.y)
    else => vec2(point.y, -point.x)
  }
}

// A point in the half that's farther from the brain goes to its mirror image in the nearer half.
pub fn folded(point: Vec2) -> Vec2 { vec2(point.x.abs(), point.y) }

// One of the eye's cells. `spot` is where it now lies, in the unit disc.
pub data Receptor { spot: Vec2, address: Vec2, is_alive: Bool = true }

pub type Eye {
  pub readonly cells: List<Receptor>,
  pub readonly turns: Turns = 0,
  pub readonly is_doubled: Bool = false,
}
  // A cell's address comes from where it was born, wherever it has been turned to since.
  claim every id, cell in @cells {
    home = anatomy.address_of(id, @cells.size)
    identical(cell.spot, turned(home, @turns))
      and identical(cell.address, if @is_doubled { folded(home) } else { home })
  }

pub fn Eye.new(cell_count: Size, turns: Turns = 0, is_doubled: Bool = false) -> Eye {
  cells = anatomy.addresses(cell_count).map(home => Receptor {
    spot: turned(home, turns),
    address: if is_doubled { folded(home) } else { home },
  })

  Eye { cells, turns, is_doubled }
}

// The address that a cell at this spot would have.
pub fn address_at(spot: Vec2, turns: Turns, is_doubled: Bool) -> Vec2 {
  home = turned(spot, (4 - turns) % 4)
  if is_doubled { folded(home) } else { home }
}

// Kills the cells that are farther from the brain than the eye's center is.
pub fn Eye.kill_far_half(edit self) {
  for edit cell in @cells {
    if cell.spot.x < 0 { cell.is_alive = false }
  }
}

pub fn Eye.has_living_cell(self) -> Bool { @cells.any(cell => cell.is_alive) }

// A stroke that kills or revives the cells within a radius of it.
pub data Treatment { stroke: Stroke, radius: F32, leaves_alive: Bool }

fn Treatment.changes(self, cell: Receptor) -> Bool {
  cell.is_alive != @leaves_alive and @stroke.distance_to(anatomy.in_eye(cell.spot)) <= @radius
}

pub fn Eye.is_changed_by(self, treatment: Treatment) -> Bool {
  @cells.any(cell => treatment.changes(cell))
}

pub fn Eye.treat(edit self, treatment: Treatment) {
  for edit cell in @cells {
    if treatment.changes(cell) { cell.is_alive = treatment.leaves_alive }
  }
}

pub fn Eye.turn(edit self, turns: Turns) {
  claim @cells.size == old @cells.size
  claim every id, cell in old @cells {
    identical(@cells[id], Receptor { ..cell, spot: turned(cell.spot, turns) })
  }

  @turns = (@turns + turns) % 4
  for edit cell in @cells { cell.spot = turned(cell.spot, turns) }
}
