// How the world is fitted into the canvas.
import shading { Camera2d, Vec2, vec2 }
import ../rules/lattice

// The world is wide, with the eye on the left. A tall canvas shows it upright, with the eye at the
// top, by swapping x and y. `pixel` is the size of one pixel in cells.
pub data Viewport { camera: Camera2d, is_upright: Bool, pixel: F32 }

pub fn Viewport.new(width: F32, height: F32) -> Viewport {
  lying = vec2(max(width, height), min(width, height)).max(vec2(1, 1))
  pixel = (lattice.size / lying).max_abs_component()
  size = lying * pixel
  Viewport {
    camera: Camera2d { top_left: (lattice.size - size) / 2, size },
    is_upright: height > width,
    pixel,
  }
}

// Converts between the canvas's axes and the world's, in either direction.
pub fn Viewport.orient(self, v: Vec2) -> Vec2 {
  if @is_upright { vec2(v.y, v.x) } else { v }
}

// `uv` runs from (0, 0) to (1, 1) across the canvas.
pub fn Viewport.to_world(self, uv: Vec2) -> Vec2 { @camera.top_left + @orient(uv) * @camera.size }

pub fn Viewport.to_canvas(self, at: Vec2) -> Vec2 {
  @orient((at - @camera.top_left) / @camera.size)
}
