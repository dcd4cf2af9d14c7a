// Finds what's left of a sheet that has been cut: how far each cell is from it, and what it spans.
import ./lattice { Cell, cell_count }

// A piece is a crumb if the largest one is over this many times its size.
const crumb_ratio = 4

// For each cell, the steps over clear cells to the nearest piece that isn't a crumb, or none if
// there's no way to any. Pieces that are walled off from the rest are only compared with each
// other.
pub fn distances(is_sheet: [Bool], is_clear: [Bool]) -> List<Int?> {
  var steps: List<Int?> = List.filled(cell_count, none)
  loop {
    unreached =
      List.filled_by(cell_count, cell => is_sheet[cell] and is_clear[cell] and steps[cell] is none)
    if not unreached.has(true) { return steps }
    _ = flood(main_pieces(unreached), edit steps, (from, _) => is_clear[from])
  }
}

fn main_pieces(is_sheet: [Bool]) -> List<Cell> {
  var steps: List<Int?> = List.filled(cell_count, none)
  var pieces = List<List<Cell>>(), largest = 0
  for cell in 0..cell_count {
    if not is_sheet[cell] or steps[cell] is not none { continue }
    piece = flood([cell], edit steps, (_, to) => is_sheet[to])
    largest = max(largest, piece.size)
    pieces.push(piece)
  }

  pieces.filter(piece => piece.size * crumb_ratio >= largest).flat_map(piece => piece)
}

// Spreads outward from some cells, and notes the steps to each. Returns all that it has covered.
fn flood(
  take cells: List<Cell>,
  edit steps: List<Int?>,
  can_spread: fn(Cell, Cell) -> Bool,
) -> List<Cell> {
  for cell in cells { steps[cell] = 0 }
  var done = 0, distance = 0
  while done < cells.size {
    distance += 1
    ring_end = cells.size
    for k in done..ring_end {
      for side in 0..6 {
        next = lattice.neighbor(cells[k], side)
        if steps[next] is not none or not can_spread(cells[k], next) { continue }
        steps[next] = distance
        cells.push(next)
      }
    }

    done = ring_end
  }

  cells
}

// For each cell, whether it's inside a rubber band around all that's left. So a cut is spanned
// where it lies between two parts of the sheet, and a missing half isn't.
pub fn span(is_sheet: [Bool]) -> List<Bool> {
  cells = List.filled_by(cell_count, cell => Cell(cell)).filter(cell => is_sheet[cell])
  [first, .., last] = cells else return is_sheet
  points = cells.map(point_of)
  band = half_band(points) + half_band(points.reversed())
  List.filled_by(cell_count, cell => {
    at = point_of(cell)
    is_sheet[cell] or (first < cell < last and band.all(((from, to)) => turn(from, to, at) >= 0))
  })
}

// A cell's center in whole numbers, so that rounding can't move it across the band.
data Point { x: Int, y: Int }

fn point_of(cell: Cell) -> Point {
  row = cell / lattice.columns
  Point { x: cell % lattice.columns * 2 + row % 2, y: row }
}

// This is positive if the way from `a` through `b` to `c` turns clockwise.
fn turn(a: Point, b: Point, c: Point) -> Int {
  (b.x - a.x) * (c.y - a.y) - (b.y - a.y) * (c.x - a.x)
}

// The band's straight stretches, going clockwise from the first of some sorted points to the last.
fn half_band(points: [Point]) -> List<(Point, Point)> {
  var stretches = List<(Point, Point)>()
  for k in 1..points.size {
    var from = points[k - 1]
    while stretches.last() is some((start, end)) and turn(start, end, points[k]) <= 0 {
      from = start
      _ = stretches.pop()
    }

    stretches.push((from, points[k]))
  }

  stretches
}
