// The brushes with which the student prepares the tissue and the eye. A radius is in cells.
import ./painting
import ./retina { pen_radius }
import ./stroke { Stroke }
import ./tissue { Tissue }

pub table Tool | label: Str | radius: F32 | purpose: Str {
  barrier      | "Barrier"  | 1.2         | "Paint a wall that no fiber can cross"
  smear        | "Smear"    | 15          | "Drag the gradients out of shape"
  cut          | "Cut"      | 4           | "Cut away a part of the sheet"
  heal         | "Heal"     | 8           | "Put the tissue back as it was"
}

pub fn Tool.apply(self, edit tissue: Tissue, stroke: Stroke) {
  match self {
    :barrier => painting.paint_barrier(edit tissue, stroke, @radius)
    :smear => painting.smear(edit tissue, stroke, @radius)
    :cut => painting.cut(edit tissue, stroke, @radius)
    :heal => painting.heal(edit tissue, stroke, @radius)
  }
}

pub fn Tool.applied(self, tissue: Tissue, stroke: Stroke) -> Tissue {
  var painted = tissue
  @apply(edit painted, stroke)
  painted
}

pub table EyeTool | label: Str | radius: F32 | purpose: Str {
  pen             | "Pen"      | pen_radius  | "Doodle on the eye"
  lesion          | "Lesion"   | 4           | "Kill cells in the eye"
  revive          | "Revive"   | 8           | "Bring dead cells back to life"
}
