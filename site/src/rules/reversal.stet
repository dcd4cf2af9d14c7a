// Proofs that Undo brings back exactly what was there. Each takes a real step, lets any amount of
// time pass, and presses Undo once. The page never calls these.
import ./lab { Lab, Request }
import ./room { Room }
import ./stroke { Stroke }
import ./tools { Tool, counts_as_change }

pub fn button_is_undone(
  edit bench: Lab,
  request: Request,
  seconds: F32,
  minds_crowds: Bool,
  room: Room,
) {
  proved require request is :run(_) | :operate(_) | :turn(_)
    or (request is :grow and bench.specimen.eye.has_living_cell())

  claim identical(bench.specimen, old bench.specimen) and identical(bench.sight, old bench.sight)

  bench.handle(request)
  bench.advance(seconds, minds_crowds, room)
  bench.handle(:undo)
}

// The drag's first stroke changes the sheet, and the `rest` may or may not.
pub fn painting_is_undone(
  edit bench: Lab,
  tool: Tool,
  first: Stroke,
  rest: [Stroke],
  seconds: F32,
  minds_crowds: Bool,
  room: Room,
) {
  proved require counts_as_change(bench.specimen.tissue, tool.applied(bench.specimen.tissue, first))

  claim identical(bench.specimen, old bench.specimen) and identical(bench.sight, old bench.sight)

  bench.handle(:begin_drag)
  bench.handle(:alter(tool, first))
  spec begun = bench
  for stroke in rest {
    invariant bench.is_mid_drag and identical(bench.steps, begun.steps)

    bench.advance(seconds, minds_crowds, room)
    bench.handle(:alter(tool, stroke))
  }

  bench.advance(seconds, minds_crowds, room)
  bench.handle(:undo)
}

// The step is a drag of Lesion or Revive. Returns false if its `first` stroke changes no cell.
pub fn surgery_is_undone(
  edit bench: Lab,
  first: Request,
  rest: [Request],
  seconds: F32,
  minds_crowds: Bool,
  room: Room,
) -> Bool {
  proved require first is :lesion(_) | :revive(_)
  proved require every request in rest { request is :lesion(_) | :revive(_) }

  claim identical(bench.specimen, old bench.specimen) and identical(bench.sight, old bench.sight)

  edition = bench.edition
  bench.handle(:begin_drag)
  bench.handle(first)
  if bench.edition == edition { return false }
  spec begun = bench
  for request in rest {
    invariant bench.is_mid_drag and identical(bench.steps, begun.steps)

    bench.advance(seconds, minds_crowds, room)
    bench.handle(request)
  }

  bench.advance(seconds, minds_crowds, room)
  bench.handle(:undo)
  true
}

// The step is a slide, or a drag on the eye. Returns false if its `first` request changes nothing.
pub fn showing_is_undone(
  edit bench: Lab,
  first: Request,
  rest: [Stroke],
  seconds: F32,
  minds_crowds: Bool,
  room: Room,
) -> Bool {
  proved require first is :doodle(_) or (first is :show(_) and rest.is_empty())

  claim if result {
    identical(bench.sight, old bench.sight)
  } else {
    bench.sight == old bench.sight
  }

  claim bench.keeps_wiring_of(old bench)

  before = copy bench.sight
  bench.handle(:begin_drag)
  bench.handle(first)
  if bench.sight == before { return false }
  spec begun = bench
  for stroke in rest {
    invariant bench.is_mid_drag == begun.is_mid_drag and identical(bench.steps, begun.steps)

    bench.advance(seconds, minds_crowds, room)
    bench.handle(:doodle(stroke))
  }

  bench.advance(seconds, minds_crowds, room)
  bench.handle(:undo)
  true
}
