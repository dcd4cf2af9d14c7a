import shading { vec2 }
import ./anatomy
import ./painting
import ./stroke { Stroke }

test "on an untouched sheet, the chemicals at a fiber's proper spot match its address" {
  tissue = Tissue()
  capacities = tissue.capacities(2)
  for address in anatomy.addresses(200) {
    spot = anatomy.proper_spot(address)
    expect (chemicals_at(tissue, spot) - address).length() < 0.001
    expect capacities[lattice.cell_near(spot)] == 2
  }
}

test "a slanting wall doesn't go on straight up past the world's edge" {
  var tissue = Tissue()
  painting.paint_barrier(edit tissue, Stroke { from: vec2(60, 20), to: vec2(100, -20) }, 1.2)
  expect patch_at(tissue.patches, vec2(80, 0)).is_barrier()
  expect not patch_at(tissue.patches, vec2(80, -15)).is_barrier()
}

// A canvas can reach well beyond the world.
fn on_canvas(point: (u8, u8)) -> Vec2 { vec2(F32(point.0), F32(point.1) * 0.6) - 35 }

test "anywhere on a canvas, a barrier shows only under the brush" (from: (u8, u8), to: (u8, u8)) {
  stroke = Stroke { from: on_canvas(from), to: on_canvas(to) }
  var tissue = Tissue()
  painting.paint_barrier(edit tissue, stroke, 1.2)
  for x in 0..256 by 2 {
    for y in 0..256 by 3 {
      at = on_canvas((u8(x), u8(y)))
      expect stroke.distance_to(at) < 2 or not patch_at(tissue.patches, at).is_barrier()
    }
  }
}
