// Finds what's left of a sheet that has been cut: how far each cell is from it, and what it spans.
import ./lattice { Cell, cell_count, columns, rows }

// A piece is a crumb if the largest one is over this many times its size.
const crumb_ratio = 4

// For each cell, the steps over clear cells to the nearest piece that isn't a crumb, or none if
// there's no way to any. Pieces that are walled off from the rest are only compared with each
// other.
pub fn distances(is_sheet: [Bool], is_clear: [Bool]) -> List<Int?> {
  var steps: List<Int?> = List.filled(cell_count, none)
  loop {
    unreached =
      List.filled_by(cell_count, cell => is_sheet[cell] and is_clear[cell] and steps[cell] is none)
    if not unreached.has(true) { return steps }
    _ = flood(main_pieces(unreached), edit steps, (from, _) => is_clear[from])
  }
}

fn main_pieces(is_sheet: [Bool]) -> List<Cell> {
  var steps: List<Int?> = List.filled(cell_count, none)
  var pieces = List<List<Cell>>(), largest = 0
  for cell in 0..cell_count {
    if not is_sheet[cell] or steps[cell] is not none { continue }
    piece = flood([cell], edit steps, (_, to) => is_sheet[to])
    largest = max(largest, piece.size)
    pieces.push(piece)
  }

  pieces.filter(piece => piece.size * crumb_ratio >= largest).flat_map(piece => piece)
}

// Spreads outward from some cells, and notes the steps to each. Returns all that it has covered.
fn flood(
  take cells: List<Cell>,
  edit steps: List<Int?>,
  can_spread: fn(Cell, Cell) -> Bool,
) -> List<Cell> {
  for cell in cells { steps[cell] = 0 }
  var done = 0, distance = 0
  while done < cells.size {
    distance += 1
    ring_end = cells.size
    for k in done..ring_end {
      for side in 0..6 {
        next = lattice.neighbor(cells[k], side)
        if steps[next] is not none or not can_spread(cells[k], next) { continue }
        steps[next] = distance
        cells.push(next)
      }
    }

    done = ring_end
  }

  cells
}

// For each cell, whether it's inside a rubber band around all that's left. So a cut is spanned
// where it lies between two parts of the sheet, and a missing half isn't.
pub fn span(is_sheet: [Bool]) -> List<Bool> {
  (lefts, rights) = (band_reaches(is_sheet, -1), band_reaches(is_sheet, 1))
  var is_spanned = List.filled(cell_count, false)
  for row in 0..rows {
    (some(left), some(right)) = (lefts[row], rights[row]) else continue
    for column in 0..columns {
      is_spanned[row * columns + column] = -left <= x_of(column, row) <= right
    }
  }

  is_spanned
}

// Positions are in rows and half cells, so that rounding can't move a cell across the band.
data Point { x: Int, y: Int }

fn x_of(column: Int, row: Int) -> Int { column * 2 + row % 2 }

// How far the band reaches in each row, to the right if `way` is 1, or to the left if it's -1.
fn band_reaches(is_sheet: [Bool], way: Int) -> List<Int?> {
  var reaches: List<Int?> = List.filled(rows, none), corners = List<Point>()
  for row in 0..rows {
    cells = is_sheet[row * columns..(row + 1) * columns]
    column =
      (if way > 0 { cells.find_last_where(is_in => is_in) } else { cells.find(true) }) else continue
    end = Point { x: x_of(column, row) * way, y: row }

    // The band lifts off any corner that it now passes outside of.
    while corners is [.., earlier, last] and last.x <= x_between(earlier, end, last.y) {
      _ = corners.pop()
    }

    if corners.last() is some(last) {
      for y in last.y..row { reaches[y] = x_between(last, end, y) }
    }

    reaches[row] = end.x
    corners.push(end)
  }

  reaches
}

// Where the line through two points crosses a row, rounded down.
fn x_between(upper: Point, lower: Point, y: Int) -> Int {
  upper.x + ((lower.x - upper.x) * (y - upper.y)).floor_div(lower.y - upper.y)
}
