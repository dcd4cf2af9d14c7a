import shading { vec2 }
import ../rules/anatomy
import ../rules/tissue { Tissue }
import ./specks

// A nerve whose fibers all land upside down, because B has been reversed.
fn miswired() -> Growth {
  var tissue = Tissue()
  tissue.regrade(levels => vec2(levels.x, -levels.y))
  Growth(tissue, 300, 1)
}

fn top_of_eye() -> List<Light> {
  anatomy.addresses(300).map(address => if address.y < -0.5 { 255 } else { 0 })
}

test "light on the top of the eye shows at the bottom of an upside-down wiring" {
  var growth = miswired()
  expect arbors(growth, top_of_eye()).is_empty()
  while not growth.is_over() { growth.step(true) }

  shining = arbors(growth, top_of_eye()).filter(arbor => arbor.light > 0)
  expect shining.size == top_of_eye().count(light => light > 0)
  expect shining.all(arbor => arbor.light == 1 and arbor.at.y > anatomy.sheet_center.y + 12)
}

test "the newest arbor is wide, and all are narrow in the end" {
  var growth = miswired()
  while not growth.is_over() { growth.step(true) }
  expect arbors(growth, top_of_eye()).any(arbor => arbor.radius() > 5)
  for _ in 0..400 { growth.step(true) }
  expect arbors(growth, top_of_eye()).all(arbor => arbor.radius() < 1.3)
}

test "impulses run only along fibers that are lit" {
  var growth = miswired()
  while not growth.is_over() { growth.step(true) }
  impulses = specks.all(growth, top_of_eye(), 0)
  expect impulses.size > 10 and impulses.all(impulse => impulse.address.y < -0.5)
}
