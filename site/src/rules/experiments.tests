import ./growth { Fiber, Growth }

fn grown(experiment: Experiment) -> Growth {
  var growth = Growth(experiment.prepare(), 1000, 1)
  while not growth.is_over() { growth.step(true) }
  growth
}

// The fibers that ended up where the chemicals don't match their address.
fn mismatched(growth: Growth) -> List<Fiber> {
  growth.fibers.filter(fiber => {
    (growth.tissue.chemicals_at(fiber.tip.position()) - fiber.address()).length() > 0.1
  })
}

test "if the gradients are smoothly bent, fibers still land where the chemicals match them" {
  expect mismatched(grown(each(Experiment.whirlpool, Experiment.mirror))).size < 100
}

test "a tip can't see past a graft's seam, so some are trapped along it" {
  trapped = mismatched(grown(:graft))
  expect 50 < trapped.size < 300
  for fiber in trapped {
    expect ((fiber.tip.position() - graft_center).length() - graft_radius).abs() < 5
  }
}

test "a mirrored gradient shares the fibers between its two halves" {
  expect 250 < grown(:mirror).fibers.count(fiber => fiber.tip.position().y < sheet_center.y) < 750
}
