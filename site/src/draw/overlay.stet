// Marks that are drawn over the world, and are no part of it.
import gpu
import graphics { RenderPass }
import shading { Quad, Vec2, abs, black, smoothstep, white }
import ../rules/growth { Fiber }
import ../rules/tracer
import ./palette
import ./trails { Piece }

// Thousands of tips can pile up in one spot behind a barrier.
const most_traced = 16

pub data Ring { at: Vec2, radius: F32 }

// Lights up the fibers that start or end at a point, from end to end.
pub fn draw_traced(edit pass: RenderPass, fibers: [Fiber], at: Vec2, pixel_size: F32) {
  var pieces = List<Piece>(), ends = List<Ring>()
  for fiber in fibers {
    if not tracer.is_dyed(fiber, at) { continue }
    if ends.size >= 2 * most_traced { break }
    color = palette.lit(fiber.address()).mix(white, 0.4).opaque()
    trails.add_pieces(edit pieces, fiber.trail, color)
    ends.push(Ring { at: fiber.origin, radius: 0.25 })
    ends.push(Ring { at: fiber.tip.position(), radius: 0.25 })
  }

  // A dark edge keeps them visible where they cross the bright picture.
  shadows = pieces.map(piece => Piece { ..piece, color: black.with_alpha(0.7) })
  trails.draw_pieces(edit pass, shadows, pixel_size + 0.4)
  trails.draw_pieces(edit pass, pieces, pixel_size + 0.03)
  draw_rings(edit pass, ends, pixel_size)
}

// A ring is white with dark edges, so that it shows on anything.
pub fn draw_rings(edit pass: RenderPass, rings: [Ring], pixel_size: F32) {
  pass.draw_quads(
    gpu.Buffer.of(rings),
    :alpha,
    ring => Quad.square(ring.at, ring.radius + pixel_size * 2 + 0.1),
    (pixel, ring) => {
      off_line = abs((pixel.position_2d() - ring.at).length() - ring.radius)
      color = white * smoothstep(pixel_size + 0.06, 0, off_line)
      color.with_alpha(smoothstep(pixel_size * 2 + 0.1, pixel_size, off_line) * 0.8)
    },
  )
}
