// Small points of light, such as the growing tips.
import gpu
import graphics { RenderPass }
import shading { Quad, Vec2, exp, white }
import ../rules/growth { Growth }
import ./palette

// A speck has the color of its fiber's address.
pub data Speck { at: Vec2, address: Vec2, radius: F32, brightness: F32 }

// `progress` runs from 0 to 1 between one step of the growth and the next.
pub fn tips(growth: Growth, progress: F32) -> List<Speck> {
  growth.fibers.filter_map(fiber => {
    if fiber.stage is not :growing { return none }
    at = fiber.tip.last_position.mix(fiber.tip.position(), progress)
    Speck { at, address: fiber.address(), radius: 0.6, brightness: 0.9 }
  })
}

pub fn draw(edit pass: RenderPass, specks: [Speck]) {
  pass.draw_quads(
    gpu.Buffer.of(specks),
    :add,
    speck => Quad.square(speck.at, speck.radius),
    (pixel, speck) => {
      core = exp((pixel.uv - 0.5).length_squared() * -26)
      (palette.color_of(speck.address).mix(white, core * 0.25) * speck.brightness).with_alpha(core)
    },
  )
}
