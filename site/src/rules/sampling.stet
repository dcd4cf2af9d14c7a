// The tissue at any point, and not just at a cell's center. The shader draws what this gives.
import shading { Vec2, floor, saturate }
import ./lattice { cell_count }
import ./tissue { Patch, Tissue, barrier_reach }

// Past the world's edge, a barrier's depth falls by this much in each cell. That ends a painted
// wall within half a cell, where it would otherwise be drawn on across the rest of the canvas.
const fall_past_edge: F32 = 3

pub fn chemicals_at(tissue: Tissue, at: Vec2) -> Vec2 { patch_at(tissue.patches, at).chemicals }

// Blends the patches in the two rows of cells that a point lies between. Past the world's edge
// those are its last cells, but a barrier in them soon ends.
pub fn patch_at(patches: [Patch], at: Vec2) -> Patch {
  rows_down = at.y / lattice.row_height
  row = floor(rows_down).to_int_clamped(0, lattice.rows - 2)
  (upper, lower) = (patch_in_row(patches, row, at.x), patch_in_row(patches, row + 1, at.x))
  blend = upper + (lower - upper) * saturate(rows_down - F32(row))
  beyond = (at - at.max(lattice.center(0)).min(lattice.center(cell_count - 1))).length()
  Patch { ..blend, barrier: max(blend.barrier - beyond * fall_past_edge, -barrier_reach) }
}

fn patch_in_row(patches: [Patch], row: Int, x: F32) -> Patch {
  along = x - F32(row % 2) * 0.5
  column = floor(along).to_int_clamped(0, lattice.columns - 2)
  (left, right) = (patches[lattice.cell_in(column, row)], patches[lattice.cell_in(column + 1, row)])
  left + (right - left) * saturate(along - F32(column))
}
