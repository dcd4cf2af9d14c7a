// Finds what's left of a sheet that has been cut, and how far each cell is from it.
import ./lattice { Cell, cell_count }

// A piece is a crumb if the largest one is over this many times its size.
const crumb_ratio = 4

// For each cell, the steps to the nearest piece that isn't a crumb, or none if nothing is left.
pub fn distances(is_sheet: [Bool]) -> List<Int?> {
  var steps: List<Int?> = List.filled(cell_count, none)
  _ = flood(main_pieces(is_sheet), edit steps, _ => true)
  steps
}

fn main_pieces(is_sheet: [Bool]) -> List<Cell> {
  var steps: List<Int?> = List.filled(cell_count, none)
  var pieces = List<List<Cell>>(), largest = 0
  for cell in 0..cell_count {
    if not is_sheet[cell] or steps[cell] is not none { continue }
    piece = flood([cell], edit steps, next => is_sheet[next])
    largest = max(largest, piece.size)
    pieces.push(piece)
  }

  pieces.filter(piece => piece.size * crumb_ratio >= largest).flat_map(piece => piece)
}

// Spreads outward from some cells, and notes the steps to each. Returns all that it has covered.
fn flood(
  take cells: List<Cell>,
  edit steps: List<Int?>,
  can_enter: fn(Cell) -> Bool,
) -> List<Cell> {
  for cell in cells { steps[cell] = 0 }
  var done = 0, distance = 0
  while done < cells.size {
    distance += 1
    ring_end = cells.size
    for k in done..ring_end {
      for side in 0..6 {
        next = lattice.neighbor(cells[k], side)
        if steps[next] is not none or not can_enter(next) { continue }
        steps[next] = distance
        cells.push(next)
      }
    }

    done = ring_end
  }

  cells
}
