import ./anatomy
import ./lattice

const dab = Stroke { from: anatomy.sheet_center, to: anatomy.sheet_center }

test "altering the tissue clears the fibers, and the next nerve grows on what was prepared" {
  var lab = Lab()
  lab.handle(:grow)
  lab.handle(:alter(each(Tool.barrier, Tool.cut), dab))
  expect lab.growth is none

  lab.handle(:grow)
  growth = lab.growth else panic("it should be growing")
  expect growth.wiring.capacities[lattice.cell_near(anatomy.sheet_center)] == 0
}

test "what the eye is shown makes no difference to how the fibers grow" {
  var watching = Lab(), doodling = Lab()
  watching.handle(:run(:scars))
  doodling.handle(:run(:scars))
  doodling.handle(:doodle(Stroke { from: anatomy.eye_center, to: anatomy.sheet_center }))
  watching.advance(10, true)
  doodling.advance(10, true)
  expect watching.growth == doodling.growth
}

test "no slide disturbs a nerve that has begun to connect" {
  set_time_limit(60s)
  var lab = Lab()
  lab.handle(:grow)
  lab.advance(12, true)
  before = copy lab.growth
  expect before is some(growth) and growth.wiring.loads.sum() > 0
  for slide in Slide.all {
    lab.handle(:show(slide))
    expect lab.retina.slide == slide and lab.growth == before
  }
}
