// Finds what's left of a sheet that has been cut: how far each cell is from it, and what it spans.
import ./lattice { Cell, cell_count, columns, rows }

// A piece is a crumb if the largest one is over this many times its size.
const crumb_ratio = 4

// For each cell, `steps` is how far it is to the nearest piece that isn't a crumb, or none if
// there's no way to any. `is_spanned` marks the sheet, and any cut between two parts of it.
pub data Remains { steps: List<Int?>, is_spanned: List<Bool> }

// A region is a stretch of clear cells. Each is surveyed from its own pieces alone, so it gets no
// news from behind a barrier.
pub fn Remains.of(is_sheet: [Bool], is_clear: [Bool]) -> Remains {
  var steps: List<Int?> = List.filled(cell_count, none), is_spanned = List.filled(cell_count, false)
  var in_region = copy steps, in_piece = copy steps
  every_cell: List<Cell> = List.filled_by(cell_count, cell => cell)
  for region in stretches(every_cell, edit in_region, cell => is_clear[cell]) {
    pieces = stretches(region, edit in_piece, cell => is_clear[cell] and is_sheet[cell])
    largest = pieces.map(piece => piece.size).max() else continue
    main_pieces = pieces.filter(piece => piece.size * crumb_ratio >= largest)
    _ = flood(main_pieces.flat_map(piece => piece), edit steps, cell => is_clear[cell])

    band = Band.around(pieces.flat_map(piece => piece))
    for cell in region { is_spanned[cell] = band.holds(cell) }
  }

  Remains { steps, is_spanned }
}

// The unbroken stretches of one kind of cell that begin among some cells. `seen` notes them.
fn stretches(cells: [Cell], edit seen: List<Int?>, is_in: fn(Cell) -> Bool) -> List<List<Cell>> {
  var found = List<List<Cell>>()
  for cell in cells {
    if is_in(cell) and seen[cell] is none { found.push(flood([cell], edit seen, is_in)) }
  }

  found
}

// Spreads outward from some cells, and notes the steps to each. Returns all that it has covered.
fn flood(
  take cells: List<Cell>,
  edit steps: List<Int?>,
  can_enter: fn(Cell) -> Bool,
) -> List<Cell> {
  for cell in cells { steps[cell] = 0 }
  var done = 0, distance = 0
  while done < cells.size {
    distance += 1
    ring_end = cells.size
    for k in done..ring_end {
      for side in 0..6 {
        next = lattice.neighbor(cells[k], side)
        if steps[next] is not none or not can_enter(next) { continue }
        steps[next] = distance
        cells.push(next)
      }
    }

    done = ring_end
  }

  cells
}

// A rubber band around some pieces. It takes in a cut that lies between two parts of the sheet,
// but not a missing half.
type Band { lefts: List<Int?>, rights: List<Int?> }

fn Band.around(cells: [Cell]) -> Band {
  Band { lefts: band_reaches(cells, -1), rights: band_reaches(cells, 1) }
}

fn Band.holds(self, cell: Cell) -> Bool {
  (some(left), some(right)) = (@lefts[cell / columns], @rights[cell / columns]) else return false
  -left <= x_of(cell) <= right
}

// Positions are in rows and half cells, so that rounding can't move a cell across the band.
data Point { x: Int, y: Int }

fn x_of(cell: Cell) -> Int { cell % columns * 2 + cell / columns % 2 }

// How far the band reaches in each row, to the right if `way` is 1, or to the left if it's -1.
fn band_reaches(cells: [Cell], way: Int) -> List<Int?> {
  var reaches: List<Int?> = List.filled(rows, none), corners = List<Point>()
  for cell in cells {
    (x, row) = (x_of(cell) * way, cell / columns)
    reaches[row] = max(reaches[row] else x, x)
  }

  for row in 0..rows {
    x = reaches[row] else continue
    end = Point { x, y: row }

    // The band lifts off any corner that it now passes outside of.
    while corners is [.., earlier, last] and last.x <= x_between(earlier, end, last.y) {
      _ = corners.pop()
    }

    if corners.last() is some(last) {
      for y in last.y..row { reaches[y] = x_between(last, end, y) }
    }

    corners.push(end)
  }

  reaches
}

// Where the line through two points crosses a row, rounded down.
fn x_between(upper: Point, lower: Point, y: Int) -> Int {
  upper.x + ((lower.x - upper.x) * (y - upper.y)).floor_div(lower.y - upper.y)
}
