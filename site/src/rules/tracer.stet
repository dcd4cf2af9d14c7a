// A drop of dye, which picks out the fibers that start or end at one spot.
import shading { Vec2 }
import ./anatomy
import ./growth { Fiber }

const drop_radius: F32 = 1.1

// On the eye, the dye takes in the fibers' cells. Anywhere else, it takes in their tips.
pub fn is_dyed(fiber: Fiber, drop: Vec2) -> Bool {
  if fiber.stage is :absent | :waiting(_) { return false }
  end = if anatomy.is_on_eye(drop) { fiber.origin } else { fiber.tip.position() }
  (end - drop).length() < drop_radius
}
