import shading { Vec2, vec2 }
import ./anatomy
import ./helpers { counts, dab, downward, grow_out, nerve }
import ./lab { Lab, Request }
import ./lattice
import ./stroke { Stroke }
import ./tracer

fn total(bench: Lab) -> Int {
  census = counts(bench)
  census.growing + census.in_place + census.elsewhere + census.withered
}

// The landing places that get any light from the eye.
fn lit_places(bench: Lab) -> List<Vec2> {
  var lit = List<Vec2>()
  for place, light in nerve(bench).wiring
      .transmit(bench.sight.light(bench.specimen.eye, 0, false)) {
    if light > 0 { lit.push(lattice.center(place)) }
  }

  lit
}

// One click of Pen on Blank.
fn dot(edit bench: Lab, at: Vec2) {
  for request in [Request.show(:blank), :begin_drag, :doodle(dab(at))] { bench.handle(request) }
}

fn lights_only(bench: Lab, near: Vec2, within: F32 = 5) -> Bool {
  lit = lit_places(bench)
  lit.any(at => (at - near).length() < 1.5) and lit.all(at => (at - near).length() < within)
}

test "half an eye passes over the near half of the sheet, and brings only the fish's head" {
  set_time_limit(120s)
  var bench = Lab()
  grow_out(edit bench, [:operate(:half)])
  fibers = nerve(bench).fibers
  expect 2490 <= total(bench) <= 2510 and counts(bench).in_place >= 2450
  expect fibers.count(fiber => fiber.stage is :landed(_) and fiber.tip.position().x < 125) <= 10
  expect lit_places(bench).count(at => at.x > 128) > 400
  expect not fibers.any(fiber => tracer.is_dyed(fiber, vec2(15, 45)))
  dot(edit bench, vec2(15, 45))
  expect lit_places(bench).is_empty()
}

test "half an eye settles for the wrong half of the sheet, if its tips avoid crowds" {
  set_time_limit(120s)
  var bench = Lab()
  grow_out(edit bench, [:operate(:half), :run(:half)])
  expect bench.specimen.operation == :half and bench.specimen.experiment == :half
  expect counts(bench).in_place <= 50 and counts(bench).withered <= 250
  expect lit_places(bench).size > 300

  grow_out(edit bench, [:grow], minds_crowds: false)
  expect counts(bench).withered > 1800
  bench.handle(:run(:untouched))
  expect bench.specimen.operation == :half and nerve(bench).eye == Operation.half.prepare(5000)
}

test "a turned eye sends its picture upside down" {
  set_time_limit(120s)
  var bench = Lab()
  grow_out(edit bench, [:operate(:turned)])
  expect counts(bench).in_place >= 4900
  dot(edit bench, vec2(30, 30))
  expect lights_only(bench, vec2(128, 66))
}

test "both halves of a doubled eye light the same half of the sheet" {
  set_time_limit(120s)
  var bench = Lab()
  grow_out(edit bench, [:operate(:doubled)])
  expect counts(bench).withered <= 50
  for at in [vec2(15, 45), vec2(45, 45)] {
    dot(edit bench, at)
    expect lights_only(bench, vec2(149, 45))
  }

  dyed = nerve(bench).fibers.filter(fiber => tracer.is_dyed(fiber, vec2(149, 45)))
  expect dyed.any(fiber => fiber.origin.x < 20) and dyed.any(fiber => fiber.origin.x > 40)
}

test "an eye is tried on the sheet as it is, and is shown what the last one was" {
  var bench = Lab()
  bench.handle(:alter(:cut, downward(128)))
  dot(edit bench, vec2(15, 45))
  before = copy bench
  for operation in Operation.all {
    bench.handle(:operate(operation))
    expect nerve(bench).tissue == before.specimen.tissue and bench.sight == before.sight
  }

  bench.handle(:operate(:whole))
  expect bench.specimen.eye == before.specimen.eye
}

test "a lesion leaves a dark hole in the fish, and a second one there does nothing" {
  set_time_limit(120s)
  var bench = Lab()
  bench.handle(:lesion(dab(vec2(30, 45))))
  expect bench.specimen.growth is none
    and bench.specimen.operation is none
    and bench.specimen.experiment == :untouched
  grow_out(edit bench, [:grow])
  expect total(bench) == 4872
  expect lit_places(bench).all(at => (at - vec2(128, 45)).length() > 3.5)
  expect lit_places(bench).any(at => (at - vec2(128, 45)).length() < 6)

  before = copy bench
  for request in [Request.lesion(dab(vec2(30, 45))), :revive(dab(vec2(30, 58)))] {
    bench.handle(request)
    expect bench == before
  }

  bench.handle(:show(:cat))
  expect bench.specimen.eye == before.specimen.eye
}

test "Revive brings cells back as they were, and a doodle over them then shows" {
  var bench = Lab()
  bench.handle(:operate(each(Operation.whole, Operation.turned, Operation.doubled)))
  before = copy bench.specimen.eye
  bench.handle(:lesion(dab(vec2(15, 45))))
  dot(edit bench, vec2(15, 45))
  expect bench.sight.light(bench.specimen.eye, 0, false).all(light => light == 0)

  bench.handle(:revive(dab(vec2(15, 49.5))))
  expect bench.specimen.eye != before
  bench.handle(:revive(dab(vec2(15, 41.1))))
  expect bench.specimen.eye == before and bench.specimen.operation is none
  expect bench.sight.light(bench.specimen.eye, 0, false).has(255)
}

test "with no cell alive, Grow is no step, and an experiment only changes the sheet" {
  var bench = Lab()
  for y in 20..=70 by 5 {
    bench.handle(:lesion(Stroke { from: vec2(0, F32(y)), to: vec2(60, F32(y)) }))
  }

  before = copy bench
  bench.handle(:grow)
  expect bench == before and not bench.specimen.eye.has_living_cell()

  bench.handle(:run(:graft))
  expect bench.specimen.growth is none
    and bench.specimen.experiment == :graft
    and bench.specimen.tissue != before.specimen.tissue
  graft = copy bench.specimen.tissue
  bench.handle(:operate(:whole))
  expect nerve(bench).tissue == graft
  expect nerve(bench).fibers.count(fiber => fiber.stage is :waiting(_)) == 5000
}

test "a turn by hand turns the picture, and four bring it back, while the doodle stays put" {
  set_time_limit(120s)
  var bench = Lab()
  dot(edit bench, vec2(30, 30))
  bench.handle(:turn(false))
  expect bench.specimen.growth is none and bench.specimen.operation is none
  grow_out(edit bench, [:grow])
  expect lights_only(bench, vec2(107, 45))

  grow_out(edit bench, [:turn(false), :turn(false), :turn(false), :grow])
  expect lights_only(bench, vec2(128, 24))
  expect bench.specimen.eye == Lab().specimen.eye and bench.specimen.operation is none
}

test "a lesion turns with the eye, and Undo takes back Revive, Grow, the turn and the lesion" {
  set_time_limit(120s)
  var bench = Lab()
  opening = copy bench
  grow_out(edit bench, [:begin_drag, :lesion(dab(vec2(30, 30))), :turn(false), :grow])
  for cell in bench.specimen.eye.cells {
    expect cell.is_alive == ((anatomy.in_eye(cell.spot) - vec2(45, 45)).length() > 4)
  }

  grown = copy bench
  for request in [Request.begin_drag, :revive(dab(vec2(45, 38))), :revive(dab(vec2(45, 52)))] {
    bench.handle(request)
  }

  expect bench.specimen.growth is none and bench.specimen.eye.cells.all(cell => cell.is_alive)
  bench.handle(:undo)
  expect bench.specimen.eye == grown.specimen.eye and bench.specimen.growth == grown.specimen.growth
  for _ in 0..3 { bench.handle(:undo) }
  expect bench.specimen.eye == opening.specimen.eye
    and bench.specimen.growth == opening.specimen.growth
  expect bench.specimen.operation == :whole and not bench.can_undo()
}
