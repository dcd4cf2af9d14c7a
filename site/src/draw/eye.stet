// The eye, as a dark bowl of cells inside a pale rim. The fibers leave from behind it.
import gpu
import graphics { RenderPass }
import shading { Quad, Rgba, Vec2, abs, exp, fract, mix, noise, rgb, smoothstep, vec2 }
import ../rules/anatomy { eye_center, eye_radius, iris_width }
import ../rules/eye { Eye, Turns }
import ../rules/wiring { Light }
import ./palette

data Glint { at: Vec2, address: Vec2, light: F32 }

pub fn draw(edit pass: RenderPass, eye: Eye, shown: [Light]) {
  (turns, is_doubled) = (eye.turns, eye.is_doubled)
  pass.draw_quads(
    gpu.Buffer.of([eye_center]),
    :alpha,
    center => Quad.square(center, eye_radius + 4.5),
    (pixel, center) => eyeball(pixel.position_2d() - center, turns, is_doubled),
  )

  var living = List<Glint>(), dead = List<Vec2>()
  for id, cell in eye.cells {
    at = anatomy.in_eye(cell.spot)
    if cell.is_alive {
      living.push(Glint { at, address: cell.address, light: F32(shown[id]) / 255 })
    } else {
      dead.push(at)
    }
  }

  draw_dead(edit pass, dead)
  pass.draw_quads(
    gpu.Buffer.of(living),
    :add,
    cell => Quad.square(cell.at, 0.34 + cell.light * 0.16),
    (pixel, cell) => {
      color =
        (palette.color_of(cell.address) * 0.09).mix(palette.lit(cell.address) * 1.2, cell.light)
      color.with_alpha(smoothstep(0.5, 0.15, (pixel.uv - 0.5).length()))
    },
  )
}

// Dead cells run together into a gray, hatched scar, which shows even among unlit ones.
fn draw_dead(edit pass: RenderPass, dead: [Vec2]) {
  pass.draw_quads(
    gpu.Buffer.of(dead),
    :alpha,
    at => Quad.square(at, 0.65),
    (pixel, _) => {
      at = pixel.position_2d()
      hatch = smoothstep(0.3, 0.1, abs(fract((at.x + at.y) * 0.4) - 0.5))
      (rgb(1, 1, 1) * mix(0.02, 0.085, hatch)).with_alpha(
        smoothstep(0.5, 0.35, (pixel.uv - 0.5).length())
      )
    },
  )
}

// The bowl is slightly translucent, so the tips can be seen setting out behind it. The iris has the
// colors of the cells beside it.
fn eyeball(offset: Vec2, turns: Turns, is_doubled: Bool) -> Rgba {
  beyond = offset.length() - eye_radius
  address = eye.address_at(offset.normalize_or_zero(), turns, is_doubled)
  streaks = noise(address * 46 + vec2(beyond * 0.25, 0)) * noise(address * 13)
  iris = palette.color_of(address) * ((0.07 + streaks * 0.75) * smoothstep(4, 0.8, beyond))
  edge = rgb(0.5, 0.56, 0.8) * (exp(-abs(beyond - iris_width) * 7) * 0.7)
  color = palette.night.mix(iris, smoothstep(0.5, 1, beyond)) + edge
  color.with_alpha(smoothstep(4.2, iris_width, beyond) * 0.93)
}
