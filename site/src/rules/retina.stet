// What the eye sees: a slide, or the student's own doodle. It has one cell for each fiber.
import shading { Vec2, smoothstep, vec2 }
import ./anatomy
import ./slides { Slide }
import ./tissue { Stroke }
import ./wiring { Light }

pub const pen_radius: F32 = 1.2

// `ink` is the doodle's brightness on each cell, from 0 to 1.
pub type Retina { pub readonly addresses: List<Vec2>, pub readonly slide: Slide, ink: List<F32> }

pub fn Retina.new(cell_count: Size) -> Retina {
  Retina { addresses: anatomy.addresses(cell_count), slide: :fish, ink: List.filled(cell_count, 0) }
}

// A slide wipes the doodle away.
pub fn Retina.show(edit self, slide: Slide) {
  @slide = slide
  @ink.fill(0)
}

// A doodle takes the place of the slide.
pub fn Retina.doodle(edit self, stroke: Stroke) {
  @slide = :blank
  for cell, address in @addresses {
    distance = stroke.distance_to(anatomy.in_eye(address))
    @ink[cell] = max(@ink[cell], smoothstep(pen_radius + 0.3, pen_radius - 0.3, distance))
  }
}

// The light on each cell. If the world is shown with x and y swapped, so is the slide, and then it
// looks the right way up.
pub fn Retina.light(self, time: F32, is_upright: Bool) -> List<Light> {
  List.filled_by(@addresses.size, cell => {
    address = @addresses[cell]
    on_slide = if is_upright { vec2(address.y, address.x) } else { address }
    Light((max(@slide.brightness(on_slide, time), @ink[cell]) * 255).to_int_clamped(0, 255))
  })
}
