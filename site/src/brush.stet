// The brush, which has one tool for the eye and another for the tissue. A mouse, a finger or the
// keyboard moves it.
import shading { Vec2, vec2 }
import ./controls { Phase }
import ./draw/overlay { Ring }
import ./draw/viewport { Viewport }
import ./rules/anatomy
import ./rules/lattice
import ./rules/stroke { Stroke }
import ./rules/tools { EyeTool, Tool }

// A click or a tap may slip by this many pixels without being a drag.
const slip: F32 = 8

// A drag that begins on the eye keeps its tool, even if it strays onto the tissue. It paints its
// next stroke once it's more than `slack` cells from where that one begins, at `from`. The
// keyboard's has no `pointer_id`.
data Drag { pointer_id: Int?, is_for_eye: Bool, from: Vec2, slack: F32 }

fn Drag.new(pointer_id: Int?, from: Vec2, slack: F32) -> Drag {
  Drag { pointer_id, is_for_eye: anatomy.is_on_eye(from), from, slack }
}

pub var tool = Tool.barrier
pub var eye_tool = EyeTool.pen
var position: Vec2? = none
var drag: Drag? = none

pub fn choose(chosen: Tool) { @tool = chosen }
pub fn choose_for_eye(chosen: EyeTool) { @eye_tool = chosen }

pub fn press(event: PointerEvent, viewport: Viewport) {
  if event.button != 0 { return }

  // The viewport's own pixels are the screen's, which may be smaller than the page's.
  slack = slip * viewport.camera.size.x / size_of(event).max_abs_component()
  held = Drag(event.id, in_world(event, viewport), slack)
  begin(held, viewport, if event.touch { :tap } else { :click })
}

pub fn move(event: PointerEvent, viewport: Viewport) {
  if is_free_for(event.id) { move_to(in_world(event, viewport), viewport) }
}

pub fn lift(event: PointerEvent) {
  if is_free_for(event.id) { @drag = none }
}

// A finger goes on pointing after it's lifted, since until then it hides what it points at.
pub fn leave(event: PointerEvent) {
  if @drag is none and not event.touch { @position = none }
}

// An arrow moves the brush by a cell, or by ten with Shift, and Space holds it down.
pub fn press_key(event: KeyEvent, viewport: Viewport) {
  if event.ctrl or event.alt or event.meta or not is_free_for(none) { return }
  at = @position else anatomy.eye_center
  if event.key == " " {
    event.prevent_default()

    // A key that's held repeats, which mustn't start again a drag that Undo has ended.
    if not event.repeat { begin(Drag(none, at, 0), viewport, :space) }
  } else if arrow(event.key) is some(way) {
    event.prevent_default()
    to = at + viewport.orient(if event.shift { way * 10 } else { way })
    move_to(to.max(Vec2.zero()).min(lattice.size), viewport)
  }
}

pub fn lift_key() {
  if is_free_for(none) { @drag = none }
}

// Any drag ends first, so that it's taken back whole and paints no more.
pub fn undo() {
  @drag = none
  controls.ask(:undo)
}

table arrow(key: Str) -> Vec2? {
  "ArrowLeft"  => vec2(-1, 0)
  "ArrowRight" => vec2(1, 0)
  "ArrowUp"    => vec2(0, -1)
  "ArrowDown"  => vec2(0, 1)
  else         => none
}

// The ring that shows what a press would touch.
pub fn outline() -> Ring? {
  at = try @position
  is_for_eye = @drag?.is_for_eye else anatomy.is_on_eye(at)
  Ring { at, radius: if is_for_eye { @eye_tool.radius } else { @tool.radius } }
}

// What a press is aimed at. The eye's cells and the sheet are the specimen, and Pen alters the
// sight.
type Target = sight | specimen | background

type Press = click | tap | space

// Whether a press paints before it has moved. A stray one mustn't clear the fibers, and a tap is
// the only way for a finger to point at them. A doodle clears none, so it needs no such care.
table paints_at_once(target: Target, kind: Press, phase: Phase) -> Bool {
  :background | _              | _                  => false
  :sight      | _              | _                  => true
  :specimen   | :click         | _                  => true
  :specimen   | :tap or :space | :preparing         => true
  :specimen   | :tap or :space | :growing or :wired => false
}

fn target_of(held: Drag) -> Target {
  if held.is_for_eye {
    return if @eye_tool == :pen { :sight } else { :specimen }
  }

  if anatomy.depth_in_sheet(held.from) > 0 { :specimen } else { :background }
}

fn begin(held: Drag, viewport: Viewport, kind: Press) {
  if @drag is not none { return }
  (@position, @drag) = (held.from, held)
  controls.ask(:begin_drag)
  if paints_at_once(target_of(held), kind, controls.phase) { paint_to(held.from, viewport) }
}

fn move_to(to: Vec2, viewport: Viewport) {
  if @drag is some(drag) and (to - drag.from).length() > drag.slack { paint_to(to, viewport) }
  @position = to
}

fn paint_to(to: Vec2, viewport: Viewport) {
  held = @drag else return
  stroke = Stroke { from: held.from, to }
  controls.ask(match @eye_tool {
    _ if not held.is_for_eye => :alter(@tool, stroke)
    :pen => :doodle(Stroke { from: as_seen(held.from, viewport), to: as_seen(to, viewport) })
    :lesion => :lesion(stroke)
    :revive => :revive(stroke)
  })

  @drag = Drag { ..held, from: to, slack: 0 }
}

// A point of a doodle, measured from the eye's center along the screen's axes.
fn as_seen(at: Vec2, viewport: Viewport) -> Vec2 {
  anatomy.eye_center + viewport.orient(at - anatomy.eye_center)
}

// While one pointer drags, the others and the keyboard are ignored.
fn is_free_for(pointer_id: Int?) -> Bool {
  held = @drag else return true
  held.pointer_id == pointer_id
}

fn size_of(event: PointerEvent) -> Vec2 {
  vec2(F32(event.width), F32(event.height)).max(vec2(1, 1))
}

fn in_world(event: PointerEvent, viewport: Viewport) -> Vec2 {
  viewport.to_world(vec2(F32(event.x), F32(event.y)) / size_of(event))
}
