// The world is tiled by hexagonal cells, whose centers are one unit apart. They're numbered in rows
// from the top left, and odd rows are shifted half a cell to the right.
import shading { Vec2, vec2 }

pub const columns = 172
pub const rows = 104
pub const cell_count = columns * rows
pub const row_height: F32 = 0.8660254
pub const size: Vec2 = vec2(F32(columns), F32(rows) * row_height)

pub type Cell = Int where 0 <= it < cell_count
pub type Side = Int where 0 <= it < 6

// The way from a cell's center to its neighbor's on each side, going clockwise from the right.
pub const directions: [Vec2; 6] = [
  vec2(1, 0),
  vec2(0.5, row_height),
  vec2(-0.5, row_height),
  vec2(-1, 0),
  vec2(-0.5, -row_height),
  vec2(0.5, -row_height),
]

// The same ways in rows, and in columns from an even row.
const row_steps: [Int; 6] = [0, 1, 1, 0, -1, -1]
const column_steps: [Int; 6] = [1, 0, -1, -1, -1, 0]

// Past an edge of the world, this is the nearest cell inside.
pub fn cell_in(column: Int, row: Int) -> Cell {
  row.clamp(0, rows - 1) * columns + column.clamp(0, columns - 1)
}

pub fn center(cell: Cell) -> Vec2 {
  row = cell / columns
  vec2(F32(cell % columns) + F32(row % 2) * 0.5, F32(row) * row_height)
}

// A cell that's close to the point, though near a corner it may not be the closest.
pub fn cell_near(at: Vec2) -> Cell {
  row = (at.y / row_height).round().to_int_clamped(0, rows - 1)
  cell_in((at.x - F32(row % 2) * 0.5).round().to_int_clamped(0, columns - 1), row)
}

// This is what "near" means in the claims about steering.
pub spec fn are_near(a: Cell, b: Cell) -> Bool {
  -1 <= a / columns - b / columns <= 1 and -1 <= a % columns - b % columns <= 1
}

pub fn neighbor(cell: Cell, side: Side) -> Cell {
  claim are_near(cell, result)

  (column, row) = (cell % columns, cell / columns)
  shift = if row_steps[side] == 0 { 0 } else { row % 2 }
  cell_in(column + column_steps[side] + shift, row + row_steps[side])
}

const farthest_search: F32 = 10

// The ways from a cell's center to the centers around it, nearest first.
const surroundings: List<Vec2> = List
  .filled_by(cell_count, cell => center(cell) - center(cell_in(12, 12)))
  .filter(way => way.length() < farthest_search)
  .sorted_by(way => way.length())

// How far it is to the nearest cell of some kind, up to `farthest_search`.
pub fn distance_to_nearest(cell: Cell, is_wanted: fn(Cell) -> Bool) -> F32 {
  at = center(cell)
  for way in surroundings {
    near = cell_near(at + way)

    // Past the world's edge, there's no cell at the end of the way.
    if is_wanted(near) and (center(near) - at - way).length() < 0.1 { return way.length() }
  }

  farthest_search
}
