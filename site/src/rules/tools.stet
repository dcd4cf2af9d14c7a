// The brushes with which the student prepares the tissue and the eye. A radius is in cells.
import ./painting
import ./sight { pen_radius }
import ./stroke { Stroke }
import ./tissue { Patch, Tissue }

const rounding_error: F32 = 0.0001

pub table Tool | label: Str | radius: F32 | purpose: Str {
  barrier      | "Barrier"  | 1.2         | "Paint a wall that no fiber can cross"
  smear        | "Smear"    | 15          | "Drag the gradients out of shape"
  cut          | "Cut"      | 4           | "Cut away a part of the sheet"
  heal         | "Heal"     | 8           | "Put the tissue back as it was"
}

pub fn Tool.apply(self, edit tissue: Tissue, stroke: Stroke) {
  match self {
    :barrier => painting.paint_barrier(edit tissue, stroke, @radius)
    :smear => painting.smear(edit tissue, stroke, @radius)
    :cut => painting.cut(edit tissue, stroke, @radius)
    :heal => painting.heal(edit tissue, stroke, @radius)
  }
}

pub fn Tool.applied(self, tissue: Tissue, stroke: Stroke) -> Tissue {
  var painted = tissue
  @apply(edit painted, stroke)
  painted
}

// Whether a stroke has done enough to clear the fibers and be a step. If not, its work is dropped.
pub fn counts_as_change(before: Tissue, after: Tissue) -> Bool {
  for cell, patch in after.patches {
    if not counts_as_same(patch, before.patches[cell]) { return true }
  }

  false
}

// What counts is whether it's a barrier or a landing place, and a place's chemicals. How far it is
// from an edge doesn't, though that shows as a glow or a shadow, since a brush shifts that in cells
// that it leaves as they were.
fn counts_as_same(patch: Patch, other: Patch) -> Bool {
  if patch.is_barrier() or other.is_barrier() { return patch.is_barrier() == other.is_barrier() }
  if not patch.is_sheet() or not other.is_sheet() { return patch.is_sheet() == other.is_sheet() }
  (patch.chemicals - other.chemicals).length() <= rounding_error
}

pub table EyeTool | label: Str | radius: F32 | purpose: Str {
  pen             | "Pen"      | pen_radius  | "Doodle on the eye"
  lesion          | "Lesion"   | 4           | "Kill cells in the eye"
  revive          | "Revive"   | 8           | "Bring dead cells back to life"
}
