import math { tau }
import shading { vec2 }

const middle: Vec2 = anatomy.sheet_center
const downward = Stroke { from: middle - vec2(0, 5), to: middle + vec2(0, 5) }

fn room_at(tissue: Tissue, at: Vec2) -> Int { tissue.capacities(2)[lattice.cell_near(at)] }

test "on an untouched sheet, the chemicals at a fiber's proper spot match its address" {
  tissue = Tissue()
  capacities = tissue.capacities(2)
  for address in anatomy.addresses(200) {
    spot = anatomy.proper_spot(address)
    expect (tissue.chemicals_at(spot) - address).length() < 0.001
    expect capacities[lattice.cell_near(spot)] == 2
  }
}

test "nothing can land under a barrier or in a cut, until it's healed" {
  var tissue = Tissue()
  if each(true, false) { tissue.paint_barrier(downward, 2) } else { tissue.cut(downward, 2) }
  expect room_at(tissue, middle + vec2(1, 4)) == 0
  expect room_at(tissue, middle + vec2(3, 4)) == 2

  tissue.heal(downward, 6)
  expect tissue.capacities(2) == Tissue().capacities(2)
}

test "a barrier can't be painted on the eye" {
  var tissue = Tissue()
  tissue.paint_barrier(Stroke { from: anatomy.eye_center, to: middle }, 30)
  for address in anatomy.addresses(500) {
    expect not tissue.patches[lattice.cell_near(anatomy.in_eye(address))].is_barrier()
  }
}

test "a slanting wall doesn't go on straight up past the world's edge" {
  var tissue = Tissue()
  tissue.paint_barrier(Stroke { from: vec2(60, 20), to: vec2(100, -20) }, 1.2)
  expect patch_at(tissue.patches, vec2(80, 0)).is_barrier()
  expect not patch_at(tissue.patches, vec2(80, -15)).is_barrier()
}

// A canvas can reach well beyond the world.
fn on_canvas(point: (u8, u8)) -> Vec2 { vec2(F32(point.0), F32(point.1) * 0.6) - 35 }

test "anywhere on a canvas, a barrier shows only under the brush" (from: (u8, u8), to: (u8, u8)) {
  stroke = Stroke { from: on_canvas(from), to: on_canvas(to) }
  var tissue = Tissue()
  tissue.paint_barrier(stroke, 1.2)
  for x in 0..256 by 2 {
    for y in 0..256 by 3 {
      at = on_canvas((u8(x), u8(y)))
      expect stroke.distance_to(at) < 2 or not patch_at(tissue.patches, at).is_barrier()
    }
  }
}

test "removing half leaves the half that's nearer the eye" {
  var tissue = Tissue()
  whole = tissue.capacities(2).sum()
  tissue.remove_half()
  expect 49 <= tissue.capacities(2).sum() * 100 / whole <= 50
  expect room_at(tissue, middle - vec2(2, 0)) == 2
  expect room_at(tissue, middle + vec2(2, 0)) == 0
}

test "a smear drags the chemicals under the brush, and no others" {
  var tissue = Tissue()
  tissue.smear(downward, 8)
  expect tissue.chemicals_at(middle).y < -0.15
  expect tissue.chemicals_at(middle + vec2(12, 0)).y.abs() < 0.001
}

test "a graft that's turned by a quarter has at its bottom what was on its right" {
  var tissue = Tissue()
  tissue.turn_graft(middle, 15, F32(tau) / 4)
  was_right = Tissue().chemicals_at(middle + vec2(10, 0))
  expect (tissue.chemicals_at(middle + vec2(0, 10)) - was_right).length() < 0.001
}

test "a long, slow scribble only mixes the levels that were there" {
  set_time_limit(60s)
  var tissue = Tissue()
  for k in 0..1000 {
    (from, to) = (direction(F32(k) * 0.1) * 6, direction(F32(k + 1) * 0.1) * 6)
    tissue.smear(Stroke { from: middle + from, to: middle + to }, 15)
  }

  for cell, patch in tissue.patches {
    if (lattice.center(cell) - middle).length() < 25 { expect patch.chemicals.length() < 0.75 }
  }
}
