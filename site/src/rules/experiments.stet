// Ready-made ways to prepare the sheet, loosely after experiments on fish, frogs and mice.
import math { tau }
import shading { Vec2, direction, smoothstep, vec2 }
import ./anatomy { sheet_center }
import ./lattice
import ./painting
import ./room { Room }
import ./sampling
import ./stroke { Stroke }
import ./tissue { Tissue }

const graft_center: Vec2 = sheet_center + vec2(10, 0)
const graft_radius: F32 = 19

// The `summary` is for a caption that has to speak of the eye too, and is true of any eye.
pub table Experiment | label: Str     | summary: Str {
  untouched          | "Untouched"    | "The sheet is untouched."
  half               | "Half removed" | "The far half of the sheet has been removed."
  scars              | "Scars"        | "Scars lie across the sheet."
  whirlpool          | "Whirlpool"    | "The sheet's gradients have been stirred."
  graft              | "Graft"        | "A disc of the sheet has been turned."
  mirror             | "Mirrored B"   | "B is mirrored across the sheet."
  knockout           | "No B"         | "The sheet has no B."
}

pub table explanation(experiment: Experiment, room: Room) -> Str {
  :untouched | _ => "Two chemicals, A and B, rise across the sheet. Each fiber seeks the mix of its own color."
  :half      | 1 => "Half the fibers have lost their match. At Room 1, what's left has too few places for them all."
  :half      | _ => "Half the fibers have lost their match. Crowding can squeeze the whole map onto what's left."
  :scars     | _ => "Some fibers feel their way around a barrier. Others give up, and land in the wrong place."
  :whirlpool | _ => "Both gradients have been stirred, and the fibers follow them faithfully."
  :graft     | _ => "A disc of the sheet has been given a quarter turn, chemicals and all."
  :mirror    | _ => "B rises from the middle toward both edges, so every fiber has two matches."
  :knockout  | _ => "Without B, a fiber knows how far to go, but not to which side."
}

pub fn Experiment.prepare(self) -> Tissue {
  var tissue = Tissue()
  match self {
    :untouched => {}
    :half => remove_half(edit tissue)
    :scars => scar(edit tissue)
    :whirlpool => tissue.regrade(
      (_, levels) => levels.rotate(direction(smoothstep(1.15, -0.1, levels.length()) * 1.6))
    )
    :graft => turn_graft(edit tissue, graft_center, graft_radius, F32(tau) / 4)
    :mirror => tissue.regrade((_, levels) => vec2(levels.x, levels.y.abs() * 2 - 1))
    :knockout => tissue.regrade((_, levels) => vec2(levels.x, 0))
  }

  tissue
}

// Removes the half of the sheet that's farther from the eye. The cells' centers come at every half
// cell across, so the edge is a quarter past the middle, where it runs through none of them.
fn remove_half(edit tissue: Tissue) {
  edge = sheet_center.x + 0.25
  tissue.reshape((edit patches) => {
    for cell, edit patch in patches {
      patch.sheet = min(patch.sheet, edge - lattice.center(cell).x)
    }
  })
}

// Lifts out a disc of the sheet, and puts it back turned clockwise by an angle in radians.
fn turn_graft(edit tissue: Tissue, middle: Vec2, radius: F32, angle: F32) {
  before = copy tissue
  tissue.regrade((at, levels) => {
    if (at - middle).length() >= radius { return levels }
    sampling.chemicals_at(before, middle + (at - middle).rotate(direction(-angle)))
  })
}

// Three pillars and two walls.
fn scar(edit tissue: Tissue) {
  for offset in [vec2(-23, 1), vec2(-15, -17), vec2(-17, 18)] {
    painting.paint_barrier(
      edit tissue,
      Stroke { from: sheet_center + offset, to: sheet_center + offset },
      2.4,
    )
  }

  for (from, to) in [(vec2(2, -27), vec2(7, -5)), (vec2(0, 3), vec2(-3, 24))] {
    painting.paint_barrier(
      edit tissue,
      Stroke { from: sheet_center + from, to: sheet_center + to },
      1.2,
    )
  }
}
