// Small numbers are generated most often, so the cells are kept close together.
fn cell_at(point: (u8, u8)) -> Cell { lattice.cell_in(point.0 % 16, point.1 % 16) }

fn point_of(cell: Cell) -> Point {
  Point { x: (lattice.center(cell).x * 2).to_int_clamped(), y: cell / columns }
}

fn is_in_triangle(at: Point, a: Point, b: Point, c: Point) -> Bool {
  (xs, ys) = ([a.x, b.x, c.x].sorted(), [a.y, b.y, c.y].sorted())
  sides = [(a, b), (b, c), (c, a)].map(((from, to)) => {
    (at.x - from.x) * (to.y - from.y) - (at.y - from.y) * (to.x - from.x)
  })

  xs[0] <= at.x <= xs[2]
    and ys[0] <= at.y <= ys[2]
    and (sides.all(side => side >= 0) or sides.all(side => side <= 0))
}

test "a cell is spanned just if it lies among three cells of the sheet" (points: [(u8, u8); 6]) {
  set_time_limit(120s)
  cells = points[..each(0, 1, 2, 6)].map(cell_at)
  corners = cells.map(point_of)
  is_sheet = List.filled_by(cell_count, cell => cells.has(cell))
  is_spanned = Remains.of(is_sheet, List.filled(cell_count, true)).is_spanned
  for row in 0..18 {
    for column in 0..18 {
      cell = lattice.cell_in(column, row)
      expect is_spanned[cell] == corners.any(a => corners.any(b => {
        corners.any(c => is_in_triangle(point_of(cell), a, b, c))
      }))
    }
  }
}
