import ./growth { Fiber, Growth }

fn grown(experiment: Experiment) -> Growth {
  var growth = Growth(experiment.prepare(), 1000, 1)
  while not growth.is_over() { growth.step(true) }
  growth
}

// The fibers that ended up where the chemicals don't match their address.
fn mismatched(growth: Growth) -> List<Fiber> {
  growth.fibers.filter(fiber => {
    (growth.tissue.chemicals_at(fiber.tip.position()) - fiber.address()).length() > 0.1
  })
}

test "if the gradients are smoothly bent, fibers still land where the chemicals match them" {
  expect mismatched(grown(each(Experiment.whirlpool, Experiment.mirror))).size < 100
}

test "fibers cross a graft's seam, and their part of the map is turned with it" {
  growth = grown(:graft)
  expect mismatched(growth).size < 100

  var belonging = 0, turned = 0
  for fiber in growth.fibers {
    offset = anatomy.proper_spot(fiber.address()) - graft_center
    if offset.length() > graft_radius - 2 { continue }
    belonging += 1
    if (fiber.tip.position() - graft_center - vec2(-offset.y, offset.x)).length() < 2 {
      turned += 1
    }
  }

  expect turned * 10 > belonging * 8
}

test "a mirrored gradient shares the fibers between its two halves" {
  expect 250 < grown(:mirror).fibers.count(fiber => fiber.tip.position().y < sheet_center.y) < 750
}
