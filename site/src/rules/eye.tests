import ./census { Census }
import ./helpers { grown }
import ./tissue { Tissue }
import ./tracer

test "a quarter turn takes the top of the eye to the side that faces the brain" {
  expect [0, 1, 2, 3].map(turns => turned(vec2(0.1, -1), Turns(turns)))
    == [vec2(0.1, -1), vec2(1, 0.1), vec2(-0.1, 1), vec2(-1, -0.1)]
}

test "a cell's address can be told from where it lies" (turns: Turns, is_doubled: Bool) {
  for cell in Eye(100, turns: turns, is_doubled: is_doubled).cells {
    expect address_at(cell.spot, turns, is_doubled) == cell.address
  }
}

test "a fiber sets out from where its cell lies, and lands where its address says" {
  eye = Eye(200, turns: each(0, 1, 2, 3), is_doubled: each(false, true))
  growth = grown(eye, Tissue())
  var astray = 0
  for id, fiber in growth.fibers {
    cell = eye.cells[id]
    expect fiber.trail[0] == anatomy.in_eye(cell.spot)
    expect tracer.is_dyed(fiber, anatomy.in_eye(cell.spot))
    if (fiber.tip.position() - anatomy.proper_spot(cell.address)).length() > 3 { astray += 1 }
  }

  // As from any eye, over 99% get there before they run out of patience.
  expect astray * 100 < eye.cells.size
}

test "a dead cell sends no fiber, is in no count and can't be traced" {
  var eye = Eye(200)
  eye.kill_far_half()
  growth = grown(eye, Tissue())
  expect Census.of(growth.fibers) == Census { in_place: eye.cells.count(cell => cell.spot.x >= 0) }
  for id, fiber in growth.fibers {
    cell = eye.cells[id]
    expect (growth.wiring.places[id] is not none) == cell.is_alive
    expect (fiber.trail.size > 1) == cell.is_alive
    expect tracer.is_dyed(fiber, anatomy.in_eye(cell.spot)) == cell.is_alive
  }
}
