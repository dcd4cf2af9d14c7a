import random
import shading { Vec2, direction, vec2 }
import ./helpers { dab, downward, scattered, stroke_near }
import ./sampling { patch_at }
import ./tools { counts_as_change }

const middle: Vec2 = anatomy.sheet_center
const through_middle = downward(middle.x, top: middle.y - 5, bottom: middle.y + 5)

fn capacity_at(tissue: Tissue, at: Vec2) -> Int { tissue.capacities(2)[lattice.cell_near(at)] }

test "nothing can land under a barrier or in a cut, until it's healed" {
  var tissue = Tissue()
  if each(true, false) {
    paint_barrier(edit tissue, through_middle, 2)
  } else {
    cut(edit tissue, through_middle, 2)
  }

  expect capacity_at(tissue, middle + vec2(1, 4)) == 0
  expect capacity_at(tissue, middle + vec2(3, 4)) == 2

  heal(edit tissue, through_middle, 6)
  expect tissue.capacities(2) == Tissue().capacities(2)
}

test "a barrier can't be painted on the eye" {
  var tissue = Tissue()
  paint_barrier(edit tissue, Stroke { from: anatomy.eye_center, to: middle }, 30)
  for address in anatomy.addresses(500) {
    expect not tissue.patches[lattice.cell_near(anatomy.in_eye(address))].is_barrier()
  }
}

test "a smear drags the chemicals under the brush, and no others" {
  var tissue = Tissue()
  smear(edit tissue, through_middle, 8)
  expect sampling.chemicals_at(tissue, middle).y < -0.15
  expect sampling.chemicals_at(tissue, middle + vec2(12, 0)).y.abs() < 0.001
}

test "a long, slow scribble only mixes the levels that were there" {
  set_time_limit(60s)
  var tissue = Tissue()
  for k in 0..1000 {
    (from, to) = (direction(F32(k) * 0.1) * 6, direction(F32(k + 1) * 0.1) * 6)
    smear(edit tissue, Stroke { from: middle + from, to: middle + to }, 15)
  }

  for cell, patch in tissue.patches {
    if (lattice.center(cell) - middle).length() < 25 { expect patch.chemicals.length() < 0.75 }
  }
}

// Whether the tissue is drawn as barrier here, over a spot that's half a cell across or more.
fn shows_barrier(tissue: Tissue, at: Vec2) -> Bool {
  lattice.directions.all(way => {
    in_view = (at + way * 0.25).max(Vec2.zero()).min(lattice.center(cell_count - 1))
    patch_at(tissue.patches, in_view).is_barrier()
  })
}

// Whatever blocks or repels a tip does so as a barrier that's in plain view would, to within two
// cells.
fn expect_barriers_to_show(tissue: Tissue) {
  felt = List
    .filled_by(cell_count, cell => (lattice.center(cell), tissue.patches[cell].barrier))
    .filter(((_, level)) => level > -barrier_reach)
  seen = felt.filter(((at, _)) => shows_barrier(tissue, at))
  for (at, level) in felt {
    expect seen.any(((spot, _)) => (spot - at).length() < 2 - level)
  }
}

test "however it's painted and healed, a barrier that tips can feel is one that shows" (seed: u32) {
  set_time_limit(120s)
  var rng = random.new(seed), tissue = Tissue()

  // These are on the sheet, on the iris, and just past two edges of the world.
  spots = [middle, anatomy.in_eye(vec2(1.1, 0)), vec2(73, -3), vec2(175, 92)]
  spot = spots[rng.below(spots.size)]
  for _ in 0..3 {
    paint_barrier(edit tissue, stroke_near(edit rng, spot, 6), 1.2)
    expect_barriers_to_show(tissue)

    stroke = stroke_near(edit rng, scattered(edit rng, spot, 12), 3)
    before = copy tissue
    heal(edit tissue, stroke, 8)
    expect_barriers_to_show(tissue)

    // Heal clears all that's in its ring, and leaves the wall beyond it standing.
    for cell, patch in tissue.patches {
      distance = stroke.distance_to(lattice.center(cell))
      if distance < 8 { expect not patch.is_barrier() }
      if distance > 11 {
        expect patch.is_barrier() == before.patches[cell].is_barrier()
      }
    }
  }
}

test "a cut that's healed by the edge of the ring leaves no edge to glow" {
  at = each(middle, middle + vec2(0, 36))
  var tissue = Tissue()
  cut(edit tissue, dab(at), 4)
  for way in [vec2(3.5, 0), vec2(0, 2), vec2(-2, 0)] {
    if counts_as_change(Tissue(), tissue) { heal(edit tissue, dab(at + way), 8) }
  }

  for cell, patch in Tissue().patches {
    expect min(tissue.patches[cell].sheet, glow_reach) > min(patch.sheet, glow_reach) - 0.001
  }
}
