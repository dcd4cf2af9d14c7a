import ./census
import ./eye { Eye }
import ./growth { Fiber, Growth }
import ./helpers { grown }

// The fibers that ended up where the chemicals don't match their address.
fn mismatched(growth: Growth) -> List<Fiber> {
  growth.fibers.filter(fiber => {
    (sampling.chemicals_at(growth.tissue, fiber.tip.position()) - fiber.address()).length() > 0.1
  })
}

test "if the gradients are smoothly bent, fibers still land where the chemicals match them" {
  experiment = each(Experiment.whirlpool, Experiment.mirror)
  expect mismatched(grown(Eye(1000), experiment.prepare())).size < 100
}

test "fibers cross a graft's seam, and their part of the map is turned with it" {
  growth = grown(Eye(1000), Experiment.graft.prepare())
  expect mismatched(growth).size < 100

  var belonging = 0, turned = 0
  for fiber in growth.fibers {
    offset = anatomy.proper_spot(fiber.address()) - graft_center
    if offset.length() > graft_radius - 2 { continue }
    belonging += 1
    if (fiber.tip.position() - graft_center - vec2(-offset.y, offset.x)).length() < 2 {
      turned += 1
    }
  }

  expect turned * 10 > belonging * 8
}

test "a mirrored gradient shares the fibers between its two halves" {
  fibers = grown(Eye(1000), Experiment.mirror.prepare()).fibers
  expect 250 < fibers.count(fiber => fiber.tip.position().y < sheet_center.y) < 750
}

test "most fibers get around a scar's wall, and the rest land in front of it" {
  (from, to) = each((vec2(2, -27), vec2(7, -5)), (vec2(0, 3), vec2(-3, 24)))
  wall = Stroke { from: sheet_center + from, to: sheet_center + to }
  far_side = max(wall.from.x, wall.to.x)

  var blocked = 0, around = 0, in_front = 0
  for fiber in grown(Eye(1000), Experiment.scars.prepare()).fibers {
    (spot, at) = (anatomy.proper_spot(fiber.address()), fiber.tip.position())
    if spot.x < far_side + 5 or not (wall.from.y < spot.y < wall.to.y) { continue }
    expect fiber.stage is :landed(_)
    blocked += 1
    if census.miss(fiber) <= 3 { around += 1 }
    if at.x < far_side and wall.distance_to(at) < 6 { in_front += 1 }
  }

  expect around * 10 > blocked * 7 and in_front * 10 > blocked
  expect (around + in_front) * 100 > blocked * 95
}

test "without B, fibers go the right distance, but pick a side by chance" {
  var right_distance = 0, right_side = 0
  for fiber in grown(Eye(1000), Experiment.knockout.prepare()).fibers {
    (spot, at) = (anatomy.proper_spot(fiber.address()), fiber.tip.position())
    expect fiber.stage is :landed(_)
    if (at.x - spot.x).abs() < 2 { right_distance += 1 }
    if (at.y < sheet_center.y) == (spot.y < sheet_center.y) { right_side += 1 }
  }

  expect right_distance > 980
  expect 430 < right_side < 570
}

test "a whirlpool takes most fibers away from their proper spots" {
  fibers = grown(Eye(1000), Experiment.whirlpool.prepare()).fibers
  expect fibers.count(fiber => census.miss(fiber) > 3) > 850
}

test "removing half leaves the half that's nearer the eye" {
  var tissue = Tissue()
  whole = tissue.capacities(2).sum()
  remove_half(edit tissue)
  expect 49 <= tissue.capacities(2).sum() * 100 / whole <= 50
  expect tissue.capacities(2)[lattice.cell_near(sheet_center - vec2(2, 0))] == 2
  expect tissue.capacities(2)[lattice.cell_near(sheet_center + vec2(2, 0))] == 0
}

test "a graft that's turned by a quarter has at its bottom what was on its right" {
  var tissue = Tissue()
  turn_graft(edit tissue, sheet_center, 15, F32(tau) / 4)
  was_right = sampling.chemicals_at(Tissue(), sheet_center + vec2(10, 0))
  expect (sampling.chemicals_at(tissue, sheet_center + vec2(0, 10)) - was_right).length() < 0.001
}
