fn lit_count(retina: Retina, time: F32 = 0) -> Int {
  retina.light(time, false).count(light => light > 127)
}

test "every slide but the blank one lights some of the eye, and leaves most of it dark" {
  var retina = Retina(1000)
  time: F32 = each(0, 7, 90_000)
  for slide in Slide.all {
    retina.show(slide)
    lit = lit_count(retina, time)
    expect if slide == :blank { lit == 0 } else { 100 < lit < 500 }
  }
}

test "a doodle lights just the cells under the pen, until a slide wipes it" {
  var retina = Retina(5000)
  retina.doodle(Stroke { from: anatomy.in_eye(vec2(0.5, -1)), to: anatomy.in_eye(vec2(0.5, 1)) })
  is_upright = each(true, false)
  for cell, light in retina.light(0, is_upright) {
    address = retina.addresses[cell]
    from_line = ((if is_upright { address.y } else { address.x }) - 0.5).abs()
    if from_line < 0.03 { expect light == 255 }
    if from_line > 0.07 { expect light == 0 }
  }

  retina.show(:blank)
  expect lit_count(retina) == 0
}

test "a second stroke adds to the first" {
  var retina = Retina(5000)
  is_upright = each(true, false)
  retina.doodle(Stroke { from: anatomy.eye_center, to: anatomy.in_eye(vec2(1, 0)) })
  first = retina.light(0, is_upright)
  retina.doodle(Stroke { from: anatomy.eye_center, to: anatomy.in_eye(vec2(0, -1)) })
  both = retina.light(0, is_upright)
  expect both != first
  for cell, light in first { expect both[cell] >= light }
}

// The middle of all the light, along the screen's axes.
fn middle_on_screen(retina: Retina, is_upright: Bool) -> Vec2 {
  var sum = vec2(0, 0), total: F32 = 0
  for cell, light in retina.light(0, is_upright) {
    sum += retina.addresses[cell] * F32(light)
    total += F32(light)
  }

  (if is_upright { vec2(sum.y, sum.x) } else { sum }) / total
}

fn on_eye(point: (i8, i8)) -> Vec2 { anatomy.in_eye(vec2(F32(point.0), F32(point.1)) / 200) }

test "whatever the eye is shown stays put on a screen that turns" (
  slide: Slide,
  from: (i8, i8),
  to: (i8, i8),
) {
  var retina = Retina(5000)
  retina.show(slide)
  if slide == :blank { retina.doodle(Stroke { from: on_eye(from), to: on_eye(to) }) }
  expect (middle_on_screen(retina, true) - middle_on_screen(retina, false)).length() < 0.03
}
