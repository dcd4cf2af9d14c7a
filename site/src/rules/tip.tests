import shading { vec2 }
import ./anatomy
import ./crowd { Crowd }
import ./painting
import ./stroke { Stroke }
import ./tissue { Tissue }

const middle: Vec2 = anatomy.sheet_center

// Where a lone tip is, twenty seconds after it leaves the eye.
fn end_of_journey(tissue: Tissue, address: Vec2, grit: F32 = 5) -> Vec2 {
  nobody = Crowd(tissue.capacities(2))
  nature = Nature { address, speed: 20, patience: 30, grit, shyness: 1 }
  var tip = Tip(nature, anatomy.in_eye(address), 7)
  for _ in 0..20 * steps_per_second { tip.advance(senses.sense(tissue, nobody, tip.cell), true) }
  tip.position()
}

test "a lone tip finds its proper spot" {
  tissue = Tissue()
  for address in anatomy.addresses(30) {
    expect (end_of_journey(tissue, address) - anatomy.proper_spot(address)).length() < 1
  }
}

test "a tip follows the chemicals, even if they lie" {
  var tissue = Tissue()
  tissue.regrade((_, levels) => vec2(levels.x, -levels.y))
  mirrored = anatomy.proper_spot(vec2(0.3, -0.6))
  expect (end_of_journey(tissue, vec2(0.3, 0.6)) - mirrored).length() < 1
}

test "a tip with grit gets around a barrier, and one without stays in front of it" {
  var tissue = Tissue()
  painting.paint_barrier(
    edit tissue,
    Stroke { from: middle - vec2(0, 15), to: middle + vec2(0, 15) },
    1.5,
  )
  address = vec2(0.6, 0.1)
  expect (end_of_journey(tissue, address) - anatomy.proper_spot(address)).length() < 1
  expect middle.x - 5 < end_of_journey(tissue, address, grit: 0).x < middle.x
}

test "a tip at its match is pushed off it by pressure, if it avoids crowds" {
  tissue = Tissue()
  nature = Nature { address: Vec2.zero(), speed: 20, patience: 30, grit: 0, shyness: 1 }
  var tip = Tip(nature, middle, 7)
  avoids_crowds = each(true, false)
  nobody = Crowd(tissue.capacities(2))
  for _ in 0..steps_per_second {
    felt = senses.sense(tissue, nobody, tip.cell)
    pressure = senses.Cue { level: 50, slope: vec2(10, 0) }
    tip.advance(Senses { ..felt, pressure }, avoids_crowds)
  }

  expect (tip.position().x < middle.x - 2) == avoids_crowds
}
