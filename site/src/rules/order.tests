import ./experiments { Experiment }
import ./helpers { grow_out, in_order }
import ./lab { Lab }

test "the neighbors are every pair of cells within 1, however the eye is turned" {
  set_time_limit(120s)
  eye = Eye(5000, turns: each(0, 1, 2, 3), is_doubled: true)
  points = eye.cells.map(cell => (F64(cell.spot.x) * 25, F64(cell.spot.y) * 25))
  var plain = List<Pair>()
  for first, one in points {
    for second in first + 1..points.size {
      (across, down) = (one.0 - points[second].0, one.1 - points[second].1)
      if across * across + down * down <= 1 { plain.push((first, second)) }
    }
  }

  expect neighbors(Eye(5000)) == plain and plain.size > 10_000
}

test "only pairs that have both landed count, and the percentage is rounded down" {
  // These are 4, 4.36 and 4.58 from the first.
  places: List<Size?> = [0, 4, lattice.cell_in(4, 2), lattice.cell_in(3, 4), none]
  places_apart = [1, 2, 3].map(k => lattice.center(places[k] else panic("it has landed")).length())
  expect places_apart.map(distance => F64(distance).to_fixed(2)) == ["4.00", "4.36", "4.58"]
  expect percentage([(0, 1), (0, 2), (0, 3), (0, 4)], places) == 66
  expect percentage([(0, 1), (0, 2)], places) == 100
  expect percentage([(0, 3)], places) == 0
  expect percentage([(0, 4), (4, 1)], places) is none and percentage([], places) is none
}

test "a squeezed or a stirred map is still in order, and one without B isn't" {
  set_time_limit(120s)
  (experiment, least, most) = each(
    (Experiment.untouched, 99, 100),
    (Experiment.half, 95, 100),
    (Experiment.whirlpool, 90, 96),
    (Experiment.knockout, 15, 22),
  )
  var lab = Lab()
  lab.handle(:run(experiment))
  expect in_order(lab) is none
  grow_out(edit lab, [])
  expect in_order(lab) is some(percent) and least <= percent <= most
}

test "half an eye stays in order on the wrong half of the sheet" {
  set_time_limit(120s)
  var lab = Lab()
  grow_out(edit lab, [:operate(:half), :run(:half)])
  expect in_order(lab) is some(percent) and percent >= 95
}
