// Proofs that Undo brings back exactly what was there. Each takes a real step, lets any amount of
// time pass, and presses Undo once. The page never calls these.
import ./lab { Lab, Request }
import ./room { Room }
import ./stroke { Stroke }
import ./tools { Tool, counts_as_change }

pub fn button_is_undone(
  edit lab: Lab,
  request: Request,
  seconds: F32,
  avoids_crowds: Bool,
  room: Room,
) {
  proved require request is :run(_) | :operate(_) | :turn(_)
    or (request is :grow and lab.specimen.eye.has_living_cell())

  claim identical(lab.specimen, old lab.specimen) and identical(lab.sight, old lab.sight)

  lab.handle(request)
  lab.advance(seconds, avoids_crowds, room)
  lab.handle(:undo)
}

// The drag's first stroke changes the sheet, and the `rest` may or may not.
pub fn painting_is_undone(
  edit lab: Lab,
  tool: Tool,
  first: Stroke,
  rest: [Stroke],
  seconds: F32,
  avoids_crowds: Bool,
  room: Room,
) {
  proved require counts_as_change(lab.specimen.tissue, tool.applied(lab.specimen.tissue, first))

  claim identical(lab.specimen, old lab.specimen) and identical(lab.sight, old lab.sight)

  lab.handle(:begin_drag)
  lab.handle(:alter(tool, first))
  spec begun = lab
  for stroke in rest {
    invariant lab.is_mid_drag and identical(lab.steps, begun.steps)

    lab.advance(seconds, avoids_crowds, room)
    lab.handle(:alter(tool, stroke))
  }

  lab.advance(seconds, avoids_crowds, room)
  lab.handle(:undo)
}

// The step is a drag of Lesion or Revive. Returns false if its `first` stroke changes no cell.
pub fn surgery_is_undone(
  edit lab: Lab,
  first: Request,
  rest: [Request],
  seconds: F32,
  avoids_crowds: Bool,
  room: Room,
) -> Bool {
  proved require first is :lesion(_) | :revive(_)
  proved require every request in rest { request is :lesion(_) | :revive(_) }

  claim identical(lab.specimen, old lab.specimen) and identical(lab.sight, old lab.sight)

  edition = lab.edition
  lab.handle(:begin_drag)
  lab.handle(first)
  if lab.edition == edition { return false }
  spec begun = lab
  for request in rest {
    invariant lab.is_mid_drag and identical(lab.steps, begun.steps)

    lab.advance(seconds, avoids_crowds, room)
    lab.handle(request)
  }

  lab.advance(seconds, avoids_crowds, room)
  lab.handle(:undo)
  true
}

// The step is a slide, or a drag on the eye. Returns false if its `first` request changes nothing.
pub fn showing_is_undone(
  edit lab: Lab,
  first: Request,
  rest: [Stroke],
  seconds: F32,
  avoids_crowds: Bool,
  room: Room,
) -> Bool {
  proved require first is :doodle(_) or (first is :show(_) and rest.is_empty())

  claim if result { identical(lab.sight, old lab.sight) } else { lab.sight == old lab.sight }

  claim lab.keeps_wiring_of(old lab)

  before = copy lab.sight
  lab.handle(:begin_drag)
  lab.handle(first)
  if lab.sight == before { return false }
  spec begun = lab
  for stroke in rest {
    invariant lab.is_mid_drag == begun.is_mid_drag and identical(lab.steps, begun.steps)

    lab.advance(seconds, avoids_crowds, room)
    lab.handle(:doodle(stroke))
  }

  lab.advance(seconds, avoids_crowds, room)
  lab.handle(:undo)
  true
}
