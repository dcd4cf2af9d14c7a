// The fibers' trails. There are some 350,000 pieces in the end, so each is drawn only once, on a
// texture that lasts.
import gpu
import graphics { Extent, RenderPass, Texture }
import shading { Quad, Rgba, Vec2, abs, random, smoothstep, transparent }
import ../rules/growth { Fiber }
import ../rules/lab
import ./palette
import ./viewport { Viewport }

// A new texture is filled over a few frames, so that resizing the window doesn't stall the page.
const pieces_per_frame = 60_000

pub data Piece { from: Vec2, to: Vec2, color: Rgba }

// `drawn` says how many points of each fiber's trail are on the texture. They're drawn in a
// shuffled `order`, so that no part of the eye always ends up on top.
pub type Trails { pub readonly texture: Texture, drawn: List<Int>, order: List<Int> }

pub fn Trails.new(width: Extent, height: Extent) -> Trails {
  Trails {
    texture: graphics.create_writable_texture(width, height),
    drawn: List.filled(lab.fiber_count, 1),
    order: List.filled_by(lab.fiber_count, id => id).sorted_by(id => random(-id)),
  }
}

pub fn Trails.clear(edit self) {
  @texture.redraw(transparent, (edit _) => {})
  @drawn.fill(1)
}

// Draws what has grown since the last call.
pub fn Trails.catch_up(edit self, fibers: [Fiber], viewport: Viewport) {
  var pieces = List<Piece>()
  for id in @order {
    fiber = fibers[id]
    if pieces.size >= pieces_per_frame { break }
    if @drawn[id] == fiber.trail.size { continue }

    // Most fibers are dim and a few are bright, so that single strands show in a thick bundle.
    color = (palette.color_of(fiber.address()) * (0.18 + random(id).powi(8) * 2.6)).with_alpha(0.5)
    add_pieces(edit pieces, fiber.trail[@drawn[id] - 1..], color)
    @drawn[id] = fiber.trail.size
  }

  if pieces.is_empty() { return }
  @texture.redraw(none, (edit pass) => {
    pass.camera = viewport.camera
    draw_pieces(edit pass, pieces, max(viewport.pixel * 0.9, 0.1))
  })
}

pub fn add_pieces(edit pieces: List<Piece>, points: [Vec2], color: Rgba) {
  for k in 1..points.size {
    pieces.push(Piece { from: points[k - 1], to: points[k], color })
  }
}

pub fn draw_pieces(edit pass: RenderPass, pieces: [Piece], half_width: F32) {
  pass.draw_quads(
    gpu.Buffer.of(pieces),
    :alpha,
    piece => {
      across = (piece.to - piece.from) / 2
      down = across.normalize_or_zero().perpendicular() * half_width
      Quad { center: piece.from + across, across, down }
    },
    (pixel, piece) => {
      piece.color.rgb().with_alpha(piece.color.a * smoothstep(0.5, 0, abs(pixel.uv.y - 0.5)))
    },
  )
}
