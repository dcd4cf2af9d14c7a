import shading { vec2 }
import ../rules/anatomy
import ../rules/eye { Eye }
import ../rules/helpers { grown, half_sheet }
import ../rules/tissue { Tissue }
import ./specks

// B has been reversed, so the fibers all land upside down.
fn flipped_sheet() -> Tissue {
  var tissue = Tissue()
  tissue.regrade((_, levels) => vec2(levels.x, -levels.y))
  tissue
}

fn top_of_eye() -> List<Light> {
  anatomy.addresses(300).map(address => if address.y < -0.5 { 255 } else { 0 })
}

test "light on the top of the eye shows at the bottom of an upside-down wiring" {
  expect arbors(Growth(Eye(300), flipped_sheet(), 1), top_of_eye()).is_empty()

  growth = grown(Eye(300), flipped_sheet())
  shining = arbors(growth, top_of_eye()).filter(arbor => arbor.light > 0)
  expect shining.size == top_of_eye().count(light => light > 0)
  expect shining.all(arbor => arbor.light == 1 and arbor.at.y > anatomy.sheet_center.y + 12)
}

test "the newest arbor is wide, and all are narrow in the end" {
  var growth = grown(Eye(300), flipped_sheet())
  expect arbors(growth, top_of_eye()).any(arbor => arbor.radius() > 5)
  for _ in 0..400 { growth.step(true) }
  expect arbors(growth, top_of_eye()).all(arbor => arbor.radius() < 1.3)
}

test "impulses run only along fibers that are lit" {
  growth = grown(Eye(300), flipped_sheet())
  impulses = specks.all(growth, top_of_eye(), 0)
  expect impulses.size > 10 and impulses.all(impulse => impulse.address.y < -0.5)
}

test "a place that two fibers share shows the mean of their light" {
  // Steep gradients draw the fibers together.
  var tissue = Tissue()
  tissue.regrade((_, levels) => levels * 5)
  growth = grown(Eye(300), tissue)

  place = growth.wiring.loads.find(2) else panic("no place is shared")
  pair = List.filled_by(300, id => id).filter(id => growth.wiring.places[id] == place)
  cases: List<(Light, Light, F32)> = [(255, 0, 0.5), (0, 255, 0.5), (255, 51, 0.6), (255, 255, 1)]
  for (first, second, mean) in cases {
    var shown: List<Light> = List.filled(300, 0)
    (shown[pair[0]], shown[pair[1]]) = (first, second)
    shining = arbors(growth, shown).filter(arbor => arbor.light > 0)
    expect shining.map(arbor => (arbor.at, arbor.light)) == [(lattice.center(place), mean); 2]
  }
}

test "light on only the withered fibers leaves the picture dark, and sends no impulse" {
  set_time_limit(120s)
  growth = grown(Eye(5000), half_sheet(), avoids_crowds: false)

  shown: List<Light> = growth.fibers.map(fiber => if fiber.stage is :withered { 255 } else { 0 })
  picture = arbors(growth, shown)
  expect shown.count(light => light > 0) > 2000 and picture.size > 2500
  expect picture.all(arbor => arbor.light == 0)
  expect specks.all(growth, shown, 0).is_empty()
}
