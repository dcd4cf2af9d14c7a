// Nothing that's done behind a closed wall changes the map in front of it.
import shading { Vec2, vec2 }
import ./census { Census }
import ./eye { Eye }
import ./growth { Growth }
import ./order
import ./tissue { Stroke, Tissue }
import ./tools { Tool }

fn line(from: (F32, F32), to: (F32, F32)) -> Stroke {
  Stroke { from: vec2(from.0, from.1), to: vec2(to.0, to.1) }
}

fn grown(ground: Tissue) -> Growth {
  var growth = Growth(Eye(5000), ground, 1)
  while not growth.is_over() { growth.step(true) }
  growth
}

test "two pieces in front of a wall both fill, whether or not the far side is cut" {
  set_time_limit(120s)
  y: F32 = each(38, 32)
  var ground = Tissue()
  Tool.barrier.apply(edit ground, line((122, 1), (122, 89)))
  Tool.cut.apply(edit ground, line((80, y), (120, y)))
  growth = grown(ground)
  expect 1100 <= Census.of(growth.fibers).withered <= 1300
  in_order = order.percentage(order.neighbors(growth.eye), growth.wiring.places)
  if y == 38 { expect in_order is some(93..=100) }

  Tool.cut.apply(edit ground, line((126, 45), (171, 45)))
  expect grown(ground).wiring.places == growth.wiring.places
}
