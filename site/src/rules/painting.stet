// What each of the sheet's tools does to the tissue, within a radius of a stroke.
import shading { smoothstep }
import ./anatomy
import ./lattice { cell_count }
import ./sampling
import ./stroke { Stroke }
import ./tissue { Patches, Tissue, barrier_reach, glow_reach, is_in_outline, untouched_patch }

// A barrier is plain to see around any cell that's `core_depth` inside it. The edge of a whole
// stroke is always within `core_reach` of such a cell.
const core_depth: F32 = 0.5
const core_reach: F32 = 1.7

// A barrier stops short of the eye, so that no fiber is born inside one.
pub fn paint_barrier(edit tissue: Tissue, stroke: Stroke, radius: F32) {
  // Most of the world is well out of the repellent's reach, and needn't be measured.
  reach = radius + barrier_reach + 1
  (low, high) = (stroke.from.min(stroke.to) - reach, stroke.from.max(stroke.to) + reach)
  tissue.reshape((edit patches) => {
    for cell, edit patch in patches {
      at = lattice.center(cell)
      if not (low.y < at.y < high.y and low.x < at.x < high.x) { continue }
      depth = radius - stroke.distance_to(at)
      beyond_eye = (at - anatomy.eye_center).length() - anatomy.eye_radius - barrier_reach
      patch.barrier = max(patch.barrier, min(depth, beyond_eye))
    }

    clear_unseen_barrier(edit patches, stroke, radius)
  })
}

// Drags both gradients along with the brush, like wet paint.
pub fn smear(edit tissue: Tissue, stroke: Stroke, radius: F32) {
  before = copy tissue
  tissue.regrade((at, levels) => {
    grip = smoothstep(radius, 0, stroke.distance_to(at))
    if grip == 0 { return levels }
    sampling.chemicals_at(before, at - (stroke.to - stroke.from) * grip * 0.7)
  })
}

pub fn cut(edit tissue: Tissue, stroke: Stroke, radius: F32) {
  tissue.reshape((edit patches) => {
    for cell, edit patch in patches {
      patch.sheet = min(patch.sheet, stroke.distance_to(lattice.center(cell)) - radius)
    }
  })
}

// Undoes every alteration under the brush. A barrier is cut off cleanly at the brush's ring, and
// the rest is blended in toward that.
pub fn heal(edit tissue: Tissue, stroke: Stroke, radius: F32) {
  tissue.reshape((edit patches) => {
    for cell, edit patch in patches {
      at = lattice.center(cell)
      distance = stroke.distance_to(at)
      patch.barrier = min(patch.barrier, max(distance - radius, -barrier_reach))
      grip = smoothstep(radius, radius * 0.6, distance)
      if grip == 0 { continue }
      healthy = untouched_patch(at)
      patch.chemicals = patch.chemicals.mix(healthy.chemicals, grip)
      patch.sheet += (healthy.sheet - patch.sheet) * grip
    }

    // These look at the cells around each one, so they wait until all of those have been healed.
    // One uses only `barrier` and the other only `sheet`, so either could go first.
    clear_unseen_barrier(edit patches, stroke, radius)
    clear_healed_edge(edit patches, stroke, radius)
  })
}

// Wipes away any barrier that's too thin to see, and any repellent that has no barrier to seep
// from. Those are left where Heal, the eye or the world's edge takes a part of a stroke.
fn clear_unseen_barrier(edit patches: Patches, stroke: Stroke, radius: F32) {
  reach = radius + core_depth + core_reach + barrier_reach
  for cell in 0..cell_count {
    level = patches[cell].barrier
    if not (-barrier_reach < level < core_depth) { continue }
    if stroke.distance_to(lattice.center(cell)) > reach { continue }
    gap = lattice.distance_to_nearest(cell, near => patches[near].barrier >= core_depth)
    patches[cell].barrier = max(min(level, core_reach - gap), -barrier_reach)
  }
}

// A cut's edge glows for some way into the sheet, beyond the ring that heals it. That glow has to
// go with the cut, since healing it alone would be no change.
fn clear_healed_edge(edit patches: Patches, stroke: Stroke, radius: F32) {
  for cell in 0..cell_count {
    (at, level) = (lattice.center(cell), patches[cell].sheet)
    if not (0 < level < glow_reach) or stroke.distance_to(at) > radius + glow_reach { continue }
    gap = lattice.distance_to_nearest(
      cell,
      near => is_in_outline[near] and not patches[near].is_sheet(),
    )

    // The edge may be over a cell nearer than the nearest cell that's cut.
    patches[cell].sheet = max(level, min(gap - 1.2, anatomy.depth_in_sheet(at)))
  }
}
