// The pointer, which doodles on the eye and alters the tissue anywhere else.
import shading { Vec2, vec2 }
import ./controls
import ./draw/overlay { Ring }
import ./draw/viewport { Viewport }
import ./rules/anatomy
import ./rules/retina
import ./rules/tissue { Stroke }
import ./rules/tools { Tool }

// A click or a tap may slip by this many pixels without being a drag.
const slip: F32 = 8

// A drag that begins on the eye stays a doodle, even if it strays onto the tissue. It paints its
// next stroke once it's more than `slack` cells from where that one begins, at `from`.
data Drag { pointer_id: Int, is_doodle: Bool, from: Vec2, slack: F32 }

pub var tool = Tool.barrier
var position: Vec2? = none
var drag: Drag? = none

pub fn choose(chosen: Tool) { @tool = chosen }

// A stray click on the background does nothing, so that it doesn't clear the fibers. Nor does a tap
// on the fibers, since that's the only way for a finger to point at them.
pub fn press(event: PointerEvent) {
  if event.button != 0 or @drag is not none { return }
  (at, slack) = (in_world(event), slip * viewport_of(event).pixel)
  is_doodle = anatomy.is_on_eye(at)
  (@position, @drag) = (at, Drag { pointer_id: event.id, is_doodle, from: at, slack })

  is_pointing = event.touch and controls.phase != :preparing
  if is_doodle or (anatomy.depth_in_sheet(at) > 0 and not is_pointing) {
    paint_to(at, viewport_of(event))
  }
}

pub fn move(event: PointerEvent) {
  if is_second_finger(event) { return }
  to = in_world(event)
  if @drag is some(drag) and (to - drag.from).length() > drag.slack {
    paint_to(to, viewport_of(event))
  }

  @position = to
}

pub fn lift(event: PointerEvent) {
  if not is_second_finger(event) { @drag = none }
}

// A finger goes on pointing after it's lifted, since until then it hides what it points at.
pub fn leave(event: PointerEvent) {
  if @drag is none and not event.touch { @position = none }
}

// The ring that shows what a press would touch.
pub fn outline() -> Ring? {
  at = try @position
  is_doodle = @drag?.is_doodle else anatomy.is_on_eye(at)
  Ring { at, radius: if is_doodle { retina.pen_radius } else { @tool.radius } }
}

fn paint_to(to: Vec2, viewport: Viewport) {
  held = @drag else return
  if held.is_doodle {
    controls.ask(:doodle(Stroke { from: as_seen(held.from, viewport), to: as_seen(to, viewport) }))
  } else {
    controls.ask(:alter(@tool, Stroke { from: held.from, to }))
  }

  @drag = Drag { ..held, from: to, slack: 0 }
}

// A point of a doodle, measured from the eye's center along the screen's axes.
fn as_seen(at: Vec2, viewport: Viewport) -> Vec2 {
  anatomy.eye_center + viewport.orient(at - anatomy.eye_center)
}

fn is_second_finger(event: PointerEvent) -> Bool {
  @drag is some(drag) and drag.pointer_id != event.id
}

fn viewport_of(event: PointerEvent) -> Viewport { Viewport(F32(event.width), F32(event.height)) }

fn in_world(event: PointerEvent) -> Vec2 {
  size = vec2(F32(event.width), F32(event.height)).max(vec2(1, 1))
  viewport_of(event).to_world(vec2(F32(event.x), F32(event.y)) / size)
}
