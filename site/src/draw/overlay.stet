// Marks that are drawn over the world, and are no part of it.
import gpu
import graphics { RenderPass }
import shading { Quad, Vec2, abs, smoothstep, white }

pub data Ring { at: Vec2, radius: F32 }

pub fn draw_rings(edit pass: RenderPass, rings: [Ring], pixel_size: F32) {
  pass.draw_quads(
    gpu.Buffer.of(rings),
    :alpha,
    ring => Quad.square(ring.at, ring.radius + 1),
    (pixel, ring) => {
      off_line = abs((pixel.position_2d() - ring.at).length() - ring.radius)
      white.with_alpha(smoothstep(pixel_size + 0.06, 0, off_line) * 0.8)
    },
  )
}
