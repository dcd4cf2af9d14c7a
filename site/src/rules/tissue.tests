import math { tau }
import random
import shading { vec2 }
import ./helpers { dab, downward, scattered, stroke_near }

const middle: Vec2 = anatomy.sheet_center
const through_middle = downward(middle.x, top: middle.y - 5, bottom: middle.y + 5)

fn room_at(tissue: Tissue, at: Vec2) -> Int { tissue.capacities(2)[lattice.cell_near(at)] }

test "on an untouched sheet, the chemicals at a fiber's proper spot match its address" {
  tissue = Tissue()
  capacities = tissue.capacities(2)
  for address in anatomy.addresses(200) {
    spot = anatomy.proper_spot(address)
    expect (tissue.chemicals_at(spot) - address).length() < 0.001
    expect capacities[lattice.cell_near(spot)] == 2
  }
}

test "nothing can land under a barrier or in a cut, until it's healed" {
  var tissue = Tissue()
  if each(true, false) {
    tissue.paint_barrier(through_middle, 2)
  } else {
    tissue.cut(through_middle, 2)
  }

  expect room_at(tissue, middle + vec2(1, 4)) == 0
  expect room_at(tissue, middle + vec2(3, 4)) == 2

  tissue.heal(through_middle, 6)
  expect tissue.capacities(2) == Tissue().capacities(2)
}

test "a barrier can't be painted on the eye" {
  var tissue = Tissue()
  tissue.paint_barrier(Stroke { from: anatomy.eye_center, to: middle }, 30)
  for address in anatomy.addresses(500) {
    expect not tissue.patches[lattice.cell_near(anatomy.in_eye(address))].is_barrier()
  }
}

test "a slanting wall doesn't go on straight up past the world's edge" {
  var tissue = Tissue()
  tissue.paint_barrier(Stroke { from: vec2(60, 20), to: vec2(100, -20) }, 1.2)
  expect patch_at(tissue.patches, vec2(80, 0)).is_barrier()
  expect not patch_at(tissue.patches, vec2(80, -15)).is_barrier()
}

// A canvas can reach well beyond the world.
fn on_canvas(point: (u8, u8)) -> Vec2 { vec2(F32(point.0), F32(point.1) * 0.6) - 35 }

test "anywhere on a canvas, a barrier shows only under the brush" (from: (u8, u8), to: (u8, u8)) {
  stroke = Stroke { from: on_canvas(from), to: on_canvas(to) }
  var tissue = Tissue()
  tissue.paint_barrier(stroke, 1.2)
  for x in 0..256 by 2 {
    for y in 0..256 by 3 {
      at = on_canvas((u8(x), u8(y)))
      expect stroke.distance_to(at) < 2 or not patch_at(tissue.patches, at).is_barrier()
    }
  }
}

test "removing half leaves the half that's nearer the eye" {
  var tissue = Tissue()
  whole = tissue.capacities(2).sum()
  tissue.remove_half()
  expect 49 <= tissue.capacities(2).sum() * 100 / whole <= 50
  expect room_at(tissue, middle - vec2(2, 0)) == 2
  expect room_at(tissue, middle + vec2(2, 0)) == 0
}

test "a smear drags the chemicals under the brush, and no others" {
  var tissue = Tissue()
  tissue.smear(through_middle, 8)
  expect tissue.chemicals_at(middle).y < -0.15
  expect tissue.chemicals_at(middle + vec2(12, 0)).y.abs() < 0.001
}

test "a graft that's turned by a quarter has at its bottom what was on its right" {
  var tissue = Tissue()
  tissue.turn_graft(middle, 15, F32(tau) / 4)
  was_right = Tissue().chemicals_at(middle + vec2(10, 0))
  expect (tissue.chemicals_at(middle + vec2(0, 10)) - was_right).length() < 0.001
}

test "a long, slow scribble only mixes the levels that were there" {
  set_time_limit(60s)
  var tissue = Tissue()
  for k in 0..1000 {
    (from, to) = (direction(F32(k) * 0.1) * 6, direction(F32(k + 1) * 0.1) * 6)
    tissue.smear(Stroke { from: middle + from, to: middle + to }, 15)
  }

  for cell, patch in tissue.patches {
    if (lattice.center(cell) - middle).length() < 25 { expect patch.chemicals.length() < 0.75 }
  }
}

// Whether the ground is drawn as barrier here, over a spot that's half a cell across or more.
fn shows_barrier(tissue: Tissue, at: Vec2) -> Bool {
  lattice.directions.all(way => {
    in_view = (at + way * 0.25).max(Vec2.zero()).min(lattice.center(cell_count - 1))
    patch_at(tissue.patches, in_view).is_barrier()
  })
}

// Whatever blocks or repels a tip does so as a barrier that's in plain view would, to within two
// cells.
fn expect_barriers_to_show(tissue: Tissue) {
  felt = List
    .filled_by(cell_count, cell => (lattice.center(cell), tissue.patches[cell].barrier))
    .filter(((_, level)) => level > -barrier_reach)
  seen = felt.filter(((at, _)) => shows_barrier(tissue, at))
  for (at, level) in felt {
    expect seen.any(((spot, _)) => (spot - at).length() < 2 - level)
  }
}

test "however it's painted and healed, a barrier that tips can feel is one that shows" (seed: u32) {
  set_time_limit(120s)
  var rng = random.new(seed), tissue = Tissue()

  // These are on the sheet, on the iris, and just past two edges of the world.
  spots = [middle, anatomy.in_eye(vec2(1.1, 0)), vec2(73, -3), vec2(175, 92)]
  spot = spots[rng.below(spots.size)]
  for _ in 0..3 {
    tissue.paint_barrier(stroke_near(edit rng, spot, 6), 1.2)
    expect_barriers_to_show(tissue)

    stroke = stroke_near(edit rng, scattered(edit rng, spot, 12), 3)
    before = copy tissue
    tissue.heal(stroke, 8)
    expect_barriers_to_show(tissue)

    // Heal clears all that's in its ring, and leaves the wall beyond it standing.
    for cell, patch in tissue.patches {
      distance = stroke.distance_to(lattice.center(cell))
      if distance < 8 { expect not patch.is_barrier() }
      if distance > 11 {
        expect patch.is_barrier() == before.patches[cell].is_barrier()
      }
    }
  }
}

test "a cut that's healed by the edge of the ring leaves no edge to glow" {
  at = each(middle, middle + vec2(0, 36))
  var tissue = Tissue()
  tissue.cut(dab(at), 4)
  for way in [vec2(3.5, 0), vec2(0, 2), vec2(-2, 0)] {
    if not tissue.looks_like(Tissue()) { tissue.heal(dab(at + way), 8) }
  }

  for cell, patch in Tissue().patches {
    expect min(tissue.patches[cell].sheet, glow_reach) > min(patch.sheet, glow_reach) - 0.001
  }
}
