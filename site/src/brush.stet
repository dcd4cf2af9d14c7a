// The pointer, which doodles on the eye and alters the tissue anywhere else.
import shading { Vec2, vec2 }
import ./controls
import ./draw/overlay { Ring }
import ./draw/viewport { Viewport }
import ./rules/anatomy
import ./rules/retina
import ./rules/tissue { Stroke }
import ./rules/tools { Tool }

// A drag that begins on the eye stays a doodle, even if it strays onto the tissue.
data Drag { pointer_id: Int, is_doodle: Bool }

pub var tool = Tool.barrier
var position: Vec2? = none
var drag: Drag? = none

pub fn choose(chosen: Tool) { @tool = chosen }

// A stray click on the background does nothing, so that it doesn't clear the fibers.
pub fn press(event: PointerEvent) {
  if event.button != 0 or @drag is not none { return }
  at = in_world(event)
  (@position, @drag) = (at, Drag { pointer_id: event.id, is_doodle: anatomy.is_on_eye(at) })
  if anatomy.is_on_eye(at) or anatomy.depth_in_sheet(at) > 0 { paint(Stroke { from: at, to: at }) }
}

pub fn move(event: PointerEvent) {
  if is_second_finger(event) { return }
  to = in_world(event)
  if @position is some(from) and from != to { paint(Stroke { from, to }) }
  @position = to
}

pub fn lift(event: PointerEvent) {
  if not is_second_finger(event) { @drag = none }
}

pub fn leave() {
  if @drag is none { @position = none }
}

// The ring that shows what a press would touch.
pub fn outline() -> Ring? {
  at = try @position
  is_doodle = @drag?.is_doodle else anatomy.is_on_eye(at)
  Ring { at, radius: if is_doodle { retina.pen_radius } else { @tool.radius } }
}

fn paint(stroke: Stroke) {
  held = @drag else return
  controls.ask(if held.is_doodle { :doodle(stroke) } else { :alter(@tool, stroke) })
}

fn is_second_finger(event: PointerEvent) -> Bool {
  @drag is some(drag) and drag.pointer_id != event.id
}

fn in_world(event: PointerEvent) -> Vec2 {
  size = vec2(F32(event.width), F32(event.height)).max(vec2(1, 1))
  Viewport(size.x, size.y).to_world(vec2(F32(event.x), F32(event.y)) / size)
}
