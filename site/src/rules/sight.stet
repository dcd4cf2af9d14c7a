// What the eye sees: a slide, or the student's own doodle. Those are the world outside, so they
// stay upright however the eye is turned.
import shading { Vec2, smoothstep, vec2 }
import ./anatomy
import ./eye { Eye, Turns }
import ./slides { Slide }
import ./stroke { Stroke }
import ./wiring { Light }

pub const pen_radius: F32 = 1.2
const pen_blur: F32 = 0.3

// A cell can be at this many spots on the screen: after each turn of the eye, in a world that's
// shown lying or upright.
const poses = 8

// `ink` has the doodle's brightness, from 0 to 1, on each cell in each of its poses.
pub type Sight { pub readonly cell_count: Size, pub readonly slide: Slide, ink: List<F32> }
  claim @ink.size == @cell_count * poses

fn ink_index(cell: Size, turns: Turns, is_upright: Bool) -> Int {
  cell * poses + turns * 2 + (if is_upright { 1 } else { 0 })
}

pub fn Sight.new(cell_count: Size) -> Sight {
  Sight { cell_count, slide: :fish, ink: List.filled(cell_count * poses, F32(0)) }
}

// A slide wipes the doodle away.
pub fn Sight.show(edit self, slide: Slide) {
  @slide = slide
  @ink.fill(0)
}

// A doodle takes the place of the slide. The stroke runs as it does on the screen.
pub fn Sight.doodle(edit self, stroke: Stroke) {
  @slide = :blank
  nearest = stroke.distance_to(anatomy.eye_center) - pen_radius - pen_blur
  farthest = stroke.farthest_from(anatomy.eye_center) + pen_radius + pen_blur
  for cell in 0..@cell_count {
    // In every pose it's just as far from the center, so most cells are out of the pen's reach.
    distance = anatomy.remoteness(cell, @cell_count) * anatomy.eye_radius
    if distance < nearest or distance > farthest { continue }
    home = anatomy.address_of(cell, @cell_count)
    for turns in 0..4 {
      for is_upright in [false, true] {
        edit ink = @ink[ink_index(cell, turns, is_upright)]
        ink = max(ink, pen_mark(stroke, on_screen(eye.turned(home, turns), is_upright)))
      }
    }
  }
}

fn pen_mark(stroke: Stroke, spot: Vec2) -> F32 {
  smoothstep(pen_radius + pen_blur, pen_radius - pen_blur, stroke.distance_to(anatomy.in_eye(spot)))
}

// If the world is shown with x and y swapped, so is what the eye sees, and then it looks the right
// way up.
pub fn on_screen(spot: Vec2, is_upright: Bool) -> Vec2 {
  if is_upright { vec2(spot.y, spot.x) } else { spot }
}

// The light that each cell takes in, from where it now lies.
pub fn Sight.light(self, eye: Eye, time: F32, is_upright: Bool) -> List<Light> {
  require eye.cells.size == @cell_count

  // A dead cell takes in none, and a living one's has nothing to do with its address.
  claim result.size == @cell_count
  claim every id, cell in eye.cells {
    on_slide = @slide.brightness(on_screen(cell.spot, is_upright), time)
    doodled = @ink[ink_index(id, eye.turns, is_upright)]
    result[id]
      == if cell.is_alive { (max(on_slide, doodled) * 255).to_int_clamped(0, 255) } else { 0 }
  }

  List.filled_by(@cell_count, id => {
    cell = eye.cells[id]
    if not cell.is_alive { return 0 }
    on_slide = @slide.brightness(on_screen(cell.spot, is_upright), time)
    doodled = @ink[ink_index(id, eye.turns, is_upright)]
    Light((max(on_slide, doodled) * 255).to_int_clamped(0, 255))
  })
}
