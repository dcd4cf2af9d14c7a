test "each neighbor lies one unit away, in its own direction" {
  cell = cell_in(40, each(30, 31))
  for side in 0..6 {
    expect (center(neighbor(cell, side)) - center(cell) - directions[side]).length() < 0.001
  }
}

test "a cell is found from its center" (cell: Cell) { expect cell_near(center(cell)) == cell }

test "the world doesn't wrap around" {
  expect neighbor(cell_in(0, 5), 3) == cell_in(0, 5)
  expect cell_near(vec2(-50, -50)) == 0
  expect cell_near(vec2(999, 999)) == cell_count - 1
}

test "the nearest of some cells is found, even at the world's edge" (points: [(u8, u8); 4]) {
  cells = points.map(point => cell_in(point.0 % 16, point.1 % 16))
  gaps = cells[1..].map(cell => (center(cell) - center(cells[0])).length())
  nearest = min(gaps[0], min(gaps[1], gaps[2]))
  found = distance_to_nearest(cells[0], cell => cells[1..].has(cell))
  expect (found - min(nearest, 10)).abs() < 0.001
}
