const middle: Cell = lattice.cell_in(50, 50)

fn only_in_middle(count: Size) -> List<Size> {
  List.filled_by(cell_count, cell => if cell == middle { count } else { 0 })
}

test "pressure builds around an overfull place, and drains once the tips have left" {
  capacities: List<Size> = List.filled(cell_count, 2)
  var crowd = Crowd(capacities)
  for _ in 0..5 {
    crowd.step(capacities, only_in_middle(2), only_in_middle(30))
  }

  expect crowd.spots[middle].pressure > crowd.spots[middle + 1].pressure > 0
  expect crowd.spots[middle + 6].pressure == 0
  expect not crowd.spots[middle].has_vacancy and crowd.spots[middle + 1].has_vacancy

  for _ in 0..20 { crowd.step(capacities, only_in_middle(1), only_in_middle(0)) }
  expect crowd.spots.all(spot => spot.pressure == 0 and spot.has_vacancy)
}

test "tips that are off the sheet raise no pressure" {
  nothing = only_in_middle(0)
  var crowd = Crowd(nothing)
  crowd.step(nothing, nothing, only_in_middle(30))
  expect crowd.spots.all(spot => spot.pressure == 0)
}

test "a crush spreads by one ring of cells in each step" {
  capacities: List<Size> = List.filled(cell_count, 2)
  var crowd = Crowd(capacities)
  for hexagon in [1, 7, 19, 37] {
    crowd.step(capacities, only_in_middle(2), only_in_middle(5000))
    expect crowd.spots.count(spot => spot.pressure > 0) == hexagon
  }
}

test "a crush isn't felt on the other side of a barrier" {
  wall = middle % lattice.columns + 1
  capacities: List<Size> =
    List.filled_by(cell_count, cell => if cell % lattice.columns == wall { 0 } else { 2 })
  var crowd = Crowd(capacities)
  for _ in 0..9 {
    crowd.step(capacities, only_in_middle(2), only_in_middle(5000))
  }

  expect crowd.spots[middle - 2].pressure > 0
  expect crowd.spots[middle + 2].pressure == 0
}
