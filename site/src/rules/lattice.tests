test "each neighbor lies one unit away, in its own direction" {
  cell = cell_in(40, each(30, 31))
  for side in 0..6 {
    expect (center(neighbor(cell, side)) - center(cell) - directions[side]).length() < 0.001
  }
}

test "a cell is found from its center" (cell: Cell) { expect cell_near(center(cell)) == cell }

test "the world doesn't wrap around" {
  expect neighbor(cell_in(0, 5), 3) == cell_in(0, 5)
  expect cell_near(vec2(-50, -50)) == 0
  expect cell_near(vec2(999, 999)) == cell_count - 1
}
