import shading { vec2 }
import ./census { Census }
import ./helpers { dab, downward, grown, half_sheet }
import ./painting
import ./sampling
import ./stroke { Stroke }
import ./tools { Tool }

test "on an untouched sheet, every fiber lands, and nearly all in place" {
  set_time_limit(120s)
  count = Census.of(grown(Eye(5000), Tissue()).fibers)
  expect count.in_place + count.elsewhere == 5000
  expect count.in_place > 4950
}

test "competition squeezes the whole map, in order, onto half a sheet" {
  set_time_limit(120s)
  fibers = grown(Eye(5000), half_sheet()).fibers
  expect Census.of(fibers).withered <= 250
  squeezed = fibers.count(fiber => {
    if fiber.stage is not :landed(_) { return false }

    // Each row of the eye is spread between the sheet's round edge and its cut.
    (address, at) = (fiber.address(), fiber.tip.position() - anatomy.sheet_center)
    expected =
      vec2((address.x - sqrt(1 - address.y * address.y)) / 2, address.y) * anatomy.sheet_radius
    (at - expected).length() < 10
  })

  expect squeezed > 4500
}

test "without competition, half a sheet takes only its own half of the eye" {
  set_time_limit(120s)
  fibers = grown(Eye(5000), half_sheet(), avoids_crowds: false).fibers
  for fiber in fibers {
    if fiber.address().x < -0.2 { expect fiber.stage is :landed(_) }
    if fiber.address().x > 0.5 { expect fiber.tip.position().x > anatomy.sheet_center.x - 3 }
  }

  // Of the 2,500 that have lost their match, only a few hundred find a vacancy along the cut.
  count = Census.of(fibers)
  expect 2100 < count.withered < 2300
  expect count.in_place + count.elsewhere + count.withered == 5000
}

// Sweeps the Cut tool from side to side over a rectangle.
fn cut_by_hand(edit tissue: Tissue, xs: (F32, F32), top: Int, bottom: Int) {
  for y in top..=bottom {
    Tool.cut.apply(edit tissue, Stroke { from: vec2(xs.0, F32(y)), to: vec2(xs.1, F32(y)) })
  }
}

test "if the upper half is cut away, along with where the nerve arrives, fibers land on the rest" {
  var tissue = Tissue()
  cut_by_hand(edit tissue, (80, 172), 0, 47)
  growth = grown(Eye(300), tissue)

  // Some that have lost their match press on a full place at the cut until they wither.
  expect Census.of(growth.fibers).withered < 40
  for fiber in growth.fibers {
    expect fiber.stage is :landed(_) or growth.wiring.loads[fiber.tip.cell] == 2
  }
}

test "a crumb that a cut has missed doesn't lure the nerve away from the sheet" {
  var tissue = Tissue()
  cut_by_hand(edit tissue, (80, 124), 0, 25)
  cut_by_hand(edit tissue, (80, 124), 36, 90)
  cut_by_hand(edit tissue, (102, 124), 26, 35)
  expect tissue.patches[lattice.cell_near(vec2(96, 30.5))].is_sheet()
  for fiber in grown(Eye(300), tissue).fibers {
    expect fiber.tip.position().x > 127 or (fiber.stage is :landed(_) and census.miss(fiber) < 1)
  }
}

test "no fiber strays into a missing half, though some cross a cut on their way" {
  var tissue = half_sheet()
  if each(false, true) { Tool.cut.apply(edit tissue, downward(110)) }
  for fiber in grown(Eye(300), tissue).fibers {
    expect fiber.trail.all(at => at.x < anatomy.sheet_center.x + 1)
  }
}

test "an island in a missing half gets its own fibers, and doesn't trap the rest" {
  set_time_limit(120s)
  island = vec2(150, 45)
  var tissue = half_sheet()
  Tool.heal.apply(edit tissue, dab(island))
  fibers = grown(Eye(5000), tissue).fibers
  expect Census.of(fibers).withered <= 250
  for fiber in fibers {
    if (anatomy.proper_spot(fiber.address()) - island).length() > 3 { continue }
    expect fiber.stage is :landed(_) and (fiber.tip.position() - island).length() < 8
  }
}

test "fibers that meet a barrier at the far side of a cut turn back, and land" {
  set_time_limit(120s)
  var tissue = cut_along([downward(128)])
  Tool.barrier.apply(edit tissue, downward(131))
  fibers = grown(Eye(5000), tissue).fibers
  expect fibers.all(fiber => fiber.trail.all(at => at.x < 131))
  expect Census.of(fibers).withered <= 250
}

test "no fiber gets through a wall across the nerve, and they all wither" {
  var tissue = Tissue()
  painting.paint_barrier(edit tissue, downward(75, top: -9, bottom: 99), 1)
  growth = grown(Eye(200), tissue)
  expect Census.of(growth.fibers) == Census { withered: 200 }
  expect growth.fibers.all(fiber => fiber.trail.all(at => at.x < 75))
}

test "a trail runs without a gap from a fiber's cell in the eye to its landing place" {
  growth = grown(Eye(100), Tissue())
  for id, fiber in growth.fibers {
    place = growth.wiring.places[id] else panic("fiber {id} didn't land")
    expect fiber.trail[0] == anatomy.in_eye(fiber.address())
    expect (fiber.trail[fiber.trail.size - 1] - lattice.center(place)).length() < 0.6
    for k in 1..fiber.trail.size { expect (fiber.trail[k] - fiber.trail[k - 1]).length() < 2 }
  }
}

// A stroke whose ends can be anywhere in the world, or a little outside it.
data Scribble { tool: Tool, from: (u8, u8), to: (u8, u8) }

// Small numbers are generated most often, so they stand for the middle of the sheet.
fn in_world(point: (u8, u8)) -> Vec2 {
  (vec2(F32(point.0 +% 180), F32(point.1 +% 128)) / 255 * 1.2 - 0.1) * lattice.size
}

// Growth has to end within a minute, with each tip by its own cell and outside any barrier.
fn expect_sound_growth(scribbles: [Scribble], avoids_crowds: Bool) {
  var tissue = Tissue()
  for scribble in scribbles {
    scribble.tool.apply(edit tissue, Stroke {
      from: in_world(scribble.from),
      to: in_world(scribble.to),
    })
  }

  growth = grown(Eye(30), tissue, avoids_crowds)
  expect growth.time < 60
  for fiber in growth.fibers {
    expect (fiber.tip.position() - lattice.center(fiber.tip.cell)).length() < 1
    expect not tissue.patches[fiber.tip.cell].is_barrier()
  }
}

test "growth is sound whatever is painted" (scribbles: [Scribble; 5], avoids_crowds: Bool) {
  set_time_limit(120s)
  expect_sound_growth(scribbles, avoids_crowds)
}

fn expect_all_arrive(tissue: Tissue, fiber_count: Size) {
  var growth = Growth(Eye(fiber_count), tissue, 1)
  while not growth.fibers.all(fiber => tissue.patches[fiber.tip.cell].is_sheet()) {
    expect growth.time < 25
    growth.step(true)
  }
}

// A sweep of the Cut or the Heal tool, which is as wide as several strokes.
data Surgery { is_cut: Bool, from: (u8, u8), to: (u8, u8), radius: u8 }

fn operated(steps: [Surgery]) -> Tissue {
  var tissue = Tissue()
  for step in steps {
    stroke = Stroke { from: in_world(step.from), to: in_world(step.to) }
    radius = F32(4 + step.radius % 28)
    if step.is_cut {
      painting.cut(edit tissue, stroke, radius)
    } else {
      painting.heal(edit tissue, stroke, radius)
    }
  }

  tissue
}

test "however the sheet is cut and healed, every fiber reaches what's left" (steps: [Surgery; 4]) {
  set_time_limit(120s)
  tissue = operated(steps)
  if tissue.capacities(2).sum() > 0 { expect_all_arrive(tissue, 30) }
}

// So few fibers don't crowd each other, so only the tissue could keep one from its match.
test "however the sheet is cut and healed, a fiber lands on its match if that's left" (
  steps: [Surgery; 4],
) {
  set_time_limit(120s)
  tissue = operated(steps)
  for fiber in grown(Eye(30), tissue).fibers {
    spot = anatomy.proper_spot(fiber.address())
    if sampling.patch_at(tissue.patches, spot).sheet < 1.5 { continue }
    expect fiber.stage is :landed(_) and census.miss(fiber) <= census.tolerance
  }
}

test "no tip stalls in the very middle of a cut" {
  var tissue = Tissue()
  cut_by_hand(edit tissue, (80, 172), 45, 45)
  expect_all_arrive(tissue, 1000)
}

test "a tip that races along a slanting wall doesn't outrun its cell" {
  smear = Scribble { tool: :smear, from: (211, 11), to: (96, 176) }
  pillar = Scribble { tool: :barrier, from: (0, 0), to: (0, 0) }
  wall = Scribble { tool: :barrier, from: (93, 150), to: (210, 10) }
  expect_sound_growth([smear, pillar, wall], true)
}

fn cut_along(strokes: [Stroke]) -> Tissue {
  var tissue = Tissue()
  for stroke in strokes { Tool.cut.apply(edit tissue, stroke) }
  tissue
}

test "fibers cross one stroke of Cut, and none lands in it" {
  set_time_limit(120s)
  slant = Stroke { from: vec2(90, 10), to: vec2(135, 90) }
  stroke = each(downward(97), downward(110), downward(128), slant)
  growth = grown(Eye(5000), cut_along([stroke]))
  count = Census.of(growth.fibers)
  expect count.withered <= 300 and count.in_place >= 3000
  for place in growth.wiring.places.filter_map(landing => landing) {
    expect stroke.distance_to(lattice.center(place)) > Tool.cut.radius
  }
}

test "fibers leave a sliver, and cross a wide gap to the far half" {
  set_time_limit(120s)
  fibers = grown(Eye(5000), cut_along([F32(97), 103, 109, 115, 121].map(x => downward(x)))).fibers
  expect Census.of(fibers).withered <= 500
  expect fibers.count(fiber => fiber.stage is :landed(_) and fiber.tip.position().x > 124) >= 4000
}

test "no fiber gets beyond a barrier in a cut, and they fill the sliver in front of it" {
  set_time_limit(120s)
  var tissue = cut_along([downward(97)])
  Tool.barrier.apply(edit tissue, downward(97))
  fibers = grown(Eye(5000), tissue).fibers
  expect fibers.all(fiber => fiber.trail.all(at => at.x < 97))
  expect Census.of(fibers) == Census { elsewhere: 300, withered: 4700 }
}
