// What the eye sees: a slide, or the student's own doodle. It has one cell for each fiber.
import shading { Vec2, smoothstep, vec2 }
import ./anatomy
import ./slides { Slide }
import ./tissue { Stroke }
import ./wiring { Light }

pub const pen_radius: F32 = 1.2

// The doodle's brightness on one cell, from 0 to 1, for each way that the world can be shown.
data Ink { lying: F32 = 0, upright: F32 = 0 }

pub type Retina { pub readonly addresses: List<Vec2>, pub readonly slide: Slide, ink: List<Ink> }
  claim every cell, address in @addresses {
    identical(address, anatomy.address_of(cell, @addresses.size))
  }

pub fn Retina.new(cell_count: Size) -> Retina {
  Retina {
    addresses: anatomy.addresses(cell_count),
    slide: :fish,
    ink: List.filled(cell_count, Ink {}),
  }
}

// A slide wipes the doodle away.
pub fn Retina.show(edit self, slide: Slide) {
  @slide = slide
  @ink.fill(Ink {})
}

// A doodle takes the place of the slide. The stroke runs as it does on the screen.
pub fn Retina.doodle(edit self, stroke: Stroke) {
  @slide = :blank
  for cell, address in @addresses {
    edit ink = @ink[cell]
    ink.lying = max(ink.lying, pen_mark(stroke, address))
    ink.upright = max(ink.upright, pen_mark(stroke, swapped(address)))
  }
}

fn pen_mark(stroke: Stroke, address: Vec2) -> F32 {
  smoothstep(pen_radius + 0.3, pen_radius - 0.3, stroke.distance_to(anatomy.in_eye(address)))
}

fn swapped(address: Vec2) -> Vec2 { vec2(address.y, address.x) }

// The light on each cell. If the world is shown with x and y swapped, so is what the eye sees, and
// then it looks the right way up.
pub fn Retina.light(self, time: F32, is_upright: Bool) -> List<Light> {
  List.filled_by(@addresses.size, cell => {
    (address, ink) = (@addresses[cell], @ink[cell])
    (on_slide, doodled) = if is_upright {
      (swapped(address), ink.upright)
    } else {
      (address, ink.lying)
    }

    Light((max(@slide.brightness(on_slide, time), doodled) * 255).to_int_clamped(0, 255))
  })
}
