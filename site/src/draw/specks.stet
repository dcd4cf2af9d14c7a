// Small points of light: the growing tips, and the impulses that run along connected fibers.
import gpu
import graphics { RenderPass }
import shading { Quad, Vec2, exp, fract, mix, modulo, random, smoothstep, white }
import ../rules/growth { Fiber, Growth }
import ../rules/tip { step_seconds }
import ../rules/wiring { Light }
import ./palette

// An impulse passes this many of a trail's points in a second, and a lit fiber fires this often.
const impulse_speed: F32 = 30
const impulse_period: F32 = 8

// A speck has the color of its fiber's address.
pub data Speck { at: Vec2, address: Vec2, radius: F32, brightness: F32 }

// `progress` runs from 0 to 1 between one step of the growth and the next.
pub fn all(growth: Growth, shown: [Light], progress: F32) -> List<Speck> {
  require shown.size == growth.fibers.size

  // Apart from the growing tips, only a fiber that's both connected and lit has a speck.
  claim every speck in result {
    any id, fiber in growth.fibers {
      identical(speck.address, fiber.address())
        and (fiber.stage is :growing or (growth.wiring.places[id] is not none and shown[id] > 0))
    }
  }

  time = growth.time + progress * step_seconds
  var specks = List<Speck>()
  for id, fiber in growth.fibers {
    speck: Speck? = match fiber.stage {
      :growing => growing_tip(fiber, progress)
      :landed(_) if shown[id] > 127 => impulse(fiber, time + random(id) * impulse_period)
      else => none
    }

    if speck is some(seen) { specks.push(seen) }
  }

  specks
}

// A tip dims as it slows down, so that the waiting crowd doesn't hide the picture.
fn growing_tip(fiber: Fiber, progress: F32) -> Speck {
  (from, to) = (fiber.tip.last_position, fiber.tip.position())
  haste = smoothstep(0, 12, (to - from).length() / step_seconds)
  Speck {
    at: from.mix(to, progress),
    address: fiber.address(),
    radius: mix(0.42, 0.58, haste),
    brightness: mix(0.3, 0.8, haste),
  }
}

fn impulse(fiber: Fiber, time: F32) -> Speck? {
  along = modulo(time, impulse_period) * impulse_speed
  passed = along.floor().to_int_clamped(0, fiber.trail.size)
  next = try fiber.trail.get(passed + 1)
  at = fiber.trail[passed].mix(next, fract(along))
  Speck { at, address: fiber.address(), radius: 0.4, brightness: 0.8 }
}

pub fn draw(edit pass: RenderPass, specks: [Speck]) {
  pass.draw_quads(
    gpu.Buffer.of(specks),
    :add,
    speck => Quad.square(speck.at, speck.radius),
    (pixel, speck) => {
      core = exp((pixel.uv - 0.5).length_squared() * -26)
      (palette.color_of(speck.address).mix(white, core * 0.25) * speck.brightness).with_alpha(core)
    },
  )
}
