// The eye, as a dark bowl of cells inside a pale rim. The fibers leave from behind it.
import gpu
import graphics { RenderPass }
import shading { Quad, Rgba, Vec2, abs, exp, noise, rgb, smoothstep, vec2 }
import ../rules/anatomy { eye_center, eye_radius, iris_width }
import ../rules/wiring { Light }
import ./palette

data Receptor { address: Vec2, light: F32 }

pub fn draw(edit pass: RenderPass, addresses: [Vec2], shown: [Light]) {
  pass.draw_quads(
    gpu.Buffer.of([eye_center]),
    :alpha,
    center => Quad.square(center, eye_radius + 4.5),
    (pixel, center) => eyeball(pixel.position_2d() - center),
  )

  receptors =
    List.filled_by(shown.size, k => Receptor { address: addresses[k], light: F32(shown[k]) / 255 })
  pass.draw_quads(
    gpu.Buffer.of(receptors),
    :add,
    cell => Quad.square(anatomy.in_eye(cell.address), 0.34 + cell.light * 0.16),
    (pixel, cell) => {
      color =
        (palette.color_of(cell.address) * 0.09).mix(palette.lit(cell.address) * 1.2, cell.light)
      color.with_alpha(smoothstep(0.5, 0.15, (pixel.uv - 0.5).length()))
    },
  )
}

// The bowl is slightly translucent, so the tips can be seen setting out behind it.
fn eyeball(offset: Vec2) -> Rgba {
  (beyond, outward) = (offset.length() - eye_radius, offset.normalize_or_zero())
  streaks = noise(outward * 46 + vec2(beyond * 0.25, 0)) * noise(outward * 13)
  iris = palette.color_of(outward) * ((0.07 + streaks * 0.75) * smoothstep(4, 0.8, beyond))
  edge = rgb(0.5, 0.56, 0.8) * (exp(-abs(beyond - iris_width) * 7) * 0.7)
  color = palette.night.mix(iris, smoothstep(0.5, 1, beyond)) + edge
  color.with_alpha(smoothstep(4.2, iris_width, beyond) * 0.93)
}
