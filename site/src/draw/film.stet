// The last passes, which make bright things glow and put the picture on the canvas.
import graphics { Frame, Texture }
import shading { Vec2, black, exp, tanh, transparent, vec2 }
import ./viewport { Viewport }

const glow_width = 256
const glow_height = 144

pub fn develop(take frame: Frame, light: Texture, viewport: Viewport) {
  stride = vec2(0.45, 0.45) / viewport.camera.size
  streaks = blur(edit frame, light, vec2(stride.x, 0), threshold: 0.25)
  glow = blur(edit frame, streaks, vec2(0, stride.y))
  frame.render_to_screen(black, (edit pass) => pass.fill(pixel => {
    uv = viewport.orient(pixel.uv)
    (light.sample(uv).rgb() + glow.sample(uv).rgb() * 0.35).map(amount => tanh(min(amount, 8)))
  }))
}

// Spreads the light that's above a threshold along one direction.
fn blur(edit frame: Frame, source: Texture, stride: Vec2, threshold: F32 = 0) -> Texture {
  frame.render_to_texture(glow_width, glow_height, transparent, (edit pass) => pass.fill(pixel => {
    var sum = black
    for k in -6..=6 {
      excess = (source.sample(pixel.uv + stride * F32(k)).rgb() - threshold).max(black)
      sum += excess * exp(F32(k * k) / -14)
    }

    sum / 6.5
  }))
}
