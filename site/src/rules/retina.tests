fn lit_count(retina: Retina, time: F32 = 0) -> Int {
  retina.light(time, false).count(light => light > 127)
}

test "every slide but the blank one lights some of the eye, and leaves most of it dark" {
  var retina = Retina(1000)
  time: F32 = each(0, 7, 90_000)
  for slide in Slide.all {
    retina.show(slide)
    lit = lit_count(retina, time)
    expect if slide == :blank { lit == 0 } else { 100 < lit < 500 }
  }
}

test "a doodle lights just the cells under the pen, until a slide wipes it" {
  var retina = Retina(5000)
  retina.doodle(Stroke { from: anatomy.in_eye(vec2(0.5, -1)), to: anatomy.in_eye(vec2(0.5, 1)) })
  for cell, light in retina.light(0, each(true, false)) {
    from_line = (retina.addresses[cell].x - 0.5).abs()
    if from_line < 0.03 { expect light == 255 }
    if from_line > 0.07 { expect light == 0 }
  }

  retina.show(:blank)
  expect lit_count(retina) == 0
}
