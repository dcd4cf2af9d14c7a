import shading { vec2 }
import ./anatomy
import ./lattice

const dab = Stroke { from: anatomy.sheet_center, to: anatomy.sheet_center }

test "altering the tissue clears the fibers, and the next nerve grows on what was prepared" {
  var lab = Lab()
  lab.handle(:grow)
  lab.handle(:alter(each(Tool.barrier, Tool.cut), dab))
  expect lab.growth is none

  lab.handle(:grow)
  growth = lab.growth else panic("it should be growing")
  expect growth.wiring.capacities[lattice.cell_near(anatomy.sheet_center)] == 0
}

test "a stroke clears the fibers just if it leaves a mark" {
  middle = anatomy.sheet_center
  nudge = Stroke { from: middle, to: middle + vec2(0.1, 0) }
  astray = Stroke { from: vec2(60, 5), to: vec2(70, 5) }
  cases: List<(Experiment, Tool, Stroke, Bool)> = [
    (:untouched, :barrier, astray, true),
    (:untouched, :barrier, Stroke { from: vec2(60, -9), to: vec2(70, -9) }, false),
    (:graft, :smear, nudge, true),
    (:graft, :smear, dab, false),
    (:graft, :smear, astray, false),
    (:half, :cut, dab, true),
    (:half, :cut, Stroke { from: middle + vec2(9, 0), to: middle + vec2(20, 0) }, false),
    (:half, :cut, astray, false),
    (:half, :heal, dab, true),
    (:scars, :heal, dab, true),
    (:graft, :heal, dab, true),
    (:untouched, :heal, dab, false),
  ]

  for (experiment, tool, stroke, leaves_mark) in cases {
    var lab = Lab()
    lab.handle(:run(experiment))
    lab.handle(:alter(tool, stroke))
    expect (lab.growth is none) == leaves_mark
    expect lab.experiment == if leaves_mark { none } else { experiment }
  }
}

test "the last trace of a half-healed barrier can still be healed" {
  (middle, beside) = (anatomy.sheet_center, anatomy.sheet_center + vec2(5.5, 0))
  var lab = Lab()
  lab.handle(:alter(:barrier, dab))
  lab.handle(:alter(:heal, Stroke { from: beside, to: beside }))
  expect lab.tissue.capacities() == Tissue().capacities()
  expect lab.tissue.patches[lattice.cell_near(middle)].barrier > -3.9

  lab.handle(:alter(:heal, dab))
  expect lab.tissue.patches[lattice.cell_near(middle)].barrier < -3.99
}

test "what the eye is shown makes no difference to how the fibers grow" {
  var watching = Lab(), doodling = Lab()
  watching.handle(:run(:scars))
  doodling.handle(:run(:scars))
  doodling.handle(:doodle(Stroke { from: anatomy.eye_center, to: anatomy.sheet_center }))
  watching.advance(10, true)
  doodling.advance(10, true)
  expect watching.growth == doodling.growth
}

test "no slide disturbs a nerve that has begun to connect" {
  set_time_limit(60s)
  var lab = Lab()
  lab.handle(:grow)
  lab.advance(12, true)
  before = copy lab.growth
  expect before is some(growth) and growth.wiring.loads.sum() > 0
  for slide in Slide.all {
    lab.handle(:show(slide))
    expect lab.retina.slide == slide and lab.growth == before
  }
}
