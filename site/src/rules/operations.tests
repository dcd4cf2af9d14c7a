import shading { Vec2, vec2 }
import ./anatomy
import ./helpers { counts, dab, downward, grow_out, nerve }
import ./lab { Lab, Request }
import ./lattice
import ./stroke { Stroke }
import ./tracer

fn total(lab: Lab) -> Int {
  census = counts(lab)
  census.growing + census.in_place + census.elsewhere + census.withered
}

// The landing places that get any light from the eye.
fn lit_places(lab: Lab) -> List<Vec2> {
  var lit = List<Vec2>()
  for place, light in nerve(lab).wiring.transmit(lab.sight.light(lab.specimen.eye, 0, false)) {
    if light > 0 { lit.push(lattice.center(place)) }
  }

  lit
}

// One click of Pen on Blank.
fn dot(edit lab: Lab, at: Vec2) {
  for request in [Request.show(:blank), :begin_drag, :doodle(dab(at))] { lab.handle(request) }
}

fn lights_only(lab: Lab, near: Vec2, within: F32 = 5) -> Bool {
  lit = lit_places(lab)
  lit.any(at => (at - near).length() < 1.5) and lit.all(at => (at - near).length() < within)
}

test "half an eye passes over the near half of the sheet, and brings only the fish's head" {
  set_time_limit(120s)
  var lab = Lab()
  grow_out(edit lab, [:operate(:half)])
  fibers = nerve(lab).fibers
  expect 2490 <= total(lab) <= 2510 and counts(lab).in_place >= 2450
  expect fibers.count(fiber => fiber.stage is :landed(_) and fiber.tip.position().x < 125) <= 10
  expect lit_places(lab).count(at => at.x > 128) > 400
  expect not fibers.any(fiber => tracer.is_dyed(fiber, vec2(15, 45)))
  dot(edit lab, vec2(15, 45))
  expect lit_places(lab).is_empty()
}

test "half an eye settles for the wrong half of the sheet, if its tips avoid crowds" {
  set_time_limit(120s)
  var lab = Lab()
  grow_out(edit lab, [:operate(:half), :run(:half)])
  expect lab.specimen.operation == :half and lab.specimen.experiment == :half
  expect counts(lab).in_place <= 50 and counts(lab).withered <= 250
  expect lit_places(lab).size > 300

  grow_out(edit lab, [:grow], avoids_crowds: false)
  expect counts(lab).withered > 1800
  lab.handle(:run(:untouched))
  expect lab.specimen.operation == :half and nerve(lab).eye == Operation.half.prepare(5000)
}

test "a turned eye sends its picture upside down" {
  set_time_limit(120s)
  var lab = Lab()
  grow_out(edit lab, [:operate(:turned)])
  expect counts(lab).in_place >= 4900
  dot(edit lab, vec2(30, 30))
  expect lights_only(lab, vec2(128, 66))
}

test "both halves of a doubled eye light the same half of the sheet" {
  set_time_limit(120s)
  var lab = Lab()
  grow_out(edit lab, [:operate(:doubled)])
  expect counts(lab).withered <= 50
  for at in [vec2(15, 45), vec2(45, 45)] {
    dot(edit lab, at)
    expect lights_only(lab, vec2(149, 45))
  }

  dyed = nerve(lab).fibers.filter(fiber => tracer.is_dyed(fiber, vec2(149, 45)))
  expect dyed.any(fiber => fiber.origin.x < 20) and dyed.any(fiber => fiber.origin.x > 40)
}

test "an eye is tried on the sheet as it is, and is shown what the last one was" {
  var lab = Lab()
  lab.handle(:alter(:cut, downward(128)))
  dot(edit lab, vec2(15, 45))
  before = copy lab
  for operation in Operation.all {
    lab.handle(:operate(operation))
    expect nerve(lab).tissue == before.specimen.tissue and lab.sight == before.sight
  }

  lab.handle(:operate(:whole))
  expect lab.specimen.eye == before.specimen.eye
}

test "a lesion leaves a dark hole in the fish, and a second one there does nothing" {
  set_time_limit(120s)
  var lab = Lab()
  lab.handle(:lesion(dab(vec2(30, 45))))
  expect lab.specimen.growth is none
    and lab.specimen.operation is none
    and lab.specimen.experiment == :untouched
  grow_out(edit lab, [:grow])
  expect total(lab) == 4872
  expect lit_places(lab).all(at => (at - vec2(128, 45)).length() > 3.5)
  expect lit_places(lab).any(at => (at - vec2(128, 45)).length() < 6)

  before = copy lab
  for request in [Request.lesion(dab(vec2(30, 45))), :revive(dab(vec2(30, 58)))] {
    lab.handle(request)
    expect lab == before
  }

  lab.handle(:show(:cat))
  expect lab.specimen.eye == before.specimen.eye
}

test "Revive brings cells back as they were, and a doodle over them then shows" {
  var lab = Lab()
  lab.handle(:operate(each(Operation.whole, Operation.turned, Operation.doubled)))
  before = copy lab.specimen.eye
  lab.handle(:lesion(dab(vec2(15, 45))))
  dot(edit lab, vec2(15, 45))
  expect lab.sight.light(lab.specimen.eye, 0, false).all(light => light == 0)

  lab.handle(:revive(dab(vec2(15, 49.5))))
  expect lab.specimen.eye != before
  lab.handle(:revive(dab(vec2(15, 41.1))))
  expect lab.specimen.eye == before and lab.specimen.operation is none
  expect lab.sight.light(lab.specimen.eye, 0, false).has(255)
}

test "with no cell alive, Grow is no step, and an experiment only changes the sheet" {
  var lab = Lab()
  for y in 20..=70 by 5 {
    lab.handle(:lesion(Stroke { from: vec2(0, F32(y)), to: vec2(60, F32(y)) }))
  }

  before = copy lab
  lab.handle(:grow)
  expect lab == before and not lab.specimen.eye.has_living_cell()

  lab.handle(:run(:graft))
  expect lab.specimen.growth is none
    and lab.specimen.experiment == :graft
    and lab.specimen.tissue != before.specimen.tissue
  graft = copy lab.specimen.tissue
  lab.handle(:operate(:whole))
  expect nerve(lab).tissue == graft
  expect nerve(lab).fibers.count(fiber => fiber.stage is :waiting(_)) == 5000
}

test "a turn by hand turns the picture, and four bring it back, while the doodle stays put" {
  set_time_limit(120s)
  var lab = Lab()
  dot(edit lab, vec2(30, 30))
  lab.handle(:turn(false))
  expect lab.specimen.growth is none and lab.specimen.operation is none
  grow_out(edit lab, [:grow])
  expect lights_only(lab, vec2(107, 45))

  grow_out(edit lab, [:turn(false), :turn(false), :turn(false), :grow])
  expect lights_only(lab, vec2(128, 24))
  expect lab.specimen.eye == Lab().specimen.eye and lab.specimen.operation is none
}

test "a lesion turns with the eye, and Undo takes back Revive, Grow, the turn and the lesion" {
  set_time_limit(120s)
  var lab = Lab()
  opening = copy lab
  grow_out(edit lab, [:begin_drag, :lesion(dab(vec2(30, 30))), :turn(false), :grow])
  for cell in lab.specimen.eye.cells {
    expect cell.is_alive == ((anatomy.in_eye(cell.spot) - vec2(45, 45)).length() > 4)
  }

  grown = copy lab
  for request in [Request.begin_drag, :revive(dab(vec2(45, 38))), :revive(dab(vec2(45, 52)))] {
    lab.handle(request)
  }

  expect lab.specimen.growth is none and lab.specimen.eye.cells.all(cell => cell.is_alive)
  lab.handle(:undo)
  expect lab.specimen.eye == grown.specimen.eye and lab.specimen.growth == grown.specimen.growth
  for _ in 0..3 { lab.handle(:undo) }
  expect lab.specimen.eye == opening.specimen.eye and lab.specimen.growth == opening.specimen.growth
  expect lab.specimen.operation == :whole and not lab.can_undo()
}
