fn light_on_whole_eye(sight: Sight, time: F32, is_upright: Bool) -> List<Light> {
  sight.light(Eye(sight.cell_count), time, is_upright)
}

fn lit_count(sight: Sight, time: F32 = 0) -> Int {
  light_on_whole_eye(sight, time, false).count(light => light > 127)
}

test "every slide but the blank one lights some of the eye, and leaves most of it dark" {
  var sight = Sight(1000)
  time: F32 = each(0, 7, 90_000)
  for slide in Slide.all {
    sight.show(slide)
    lit = lit_count(sight, time)
    expect if slide == :blank { lit == 0 } else { 100 < lit < 500 }
  }
}

test "a doodle lights just the cells under the pen, until a slide wipes it" {
  var sight = Sight(5000)
  sight.doodle(Stroke { from: anatomy.in_eye(vec2(0.5, -1)), to: anatomy.in_eye(vec2(0.5, 1)) })
  is_upright = each(true, false)
  eye = Eye(5000, turns: each(0, 1, 2, 3), is_doubled: each(false, true))
  for cell, light in sight.light(eye, 0, is_upright) {
    spot = eye.cells[cell].spot
    from_line = ((if is_upright { spot.y } else { spot.x }) - 0.5).abs()
    if from_line < 0.03 { expect light == 255 }
    if from_line > 0.07 { expect light == 0 }
  }

  sight.show(:blank)
  expect lit_count(sight) == 0
}

test "a second stroke adds to the first" {
  var sight = Sight(5000)
  is_upright = each(true, false)
  sight.doodle(Stroke { from: anatomy.eye_center, to: anatomy.in_eye(vec2(1, 0)) })
  first = light_on_whole_eye(sight, 0, is_upright)
  sight.doodle(Stroke { from: anatomy.eye_center, to: anatomy.in_eye(vec2(0, -1)) })
  both = light_on_whole_eye(sight, 0, is_upright)
  expect both != first
  for cell, light in first { expect both[cell] >= light }
}

// The middle of all the light, along the screen's axes.
fn middle_on_screen(sight: Sight, eye: Eye, is_upright: Bool) -> Vec2 {
  var sum = vec2(0, 0), total: F32 = 0
  for cell, light in sight.light(eye, 0, is_upright) {
    sum += eye.cells[cell].spot * F32(light)
    total += F32(light)
  }

  (if is_upright { vec2(sum.y, sum.x) } else { sum }) / total
}

fn on_eye(point: (i8, i8)) -> Vec2 { anatomy.in_eye(vec2(F32(point.0), F32(point.1)) / 200) }

test "whatever the eye is shown stays put, however the screen and the eye are turned" (
  turns: Turns,
  slide: Slide,
  from: (i8, i8),
  to: (i8, i8),
) {
  var sight = Sight(5000)
  sight.show(slide)
  if slide == :blank { sight.doodle(Stroke { from: on_eye(from), to: on_eye(to) }) }
  middle = middle_on_screen(sight, Eye(5000), false)
  for is_upright in [false, true] {
    expect (middle_on_screen(sight, Eye(5000, turns: turns), is_upright) - middle).length() < 0.03
  }
}

test "the pen misses no cell, wherever the stroke and the cell are" (
  from: (i8, i8),
  to: (i8, i8),
  turns: Turns,
) {
  stroke = Stroke { from: on_eye(from), to: on_eye(to) * 1.2 }
  var sight = Sight(5000)
  sight.doodle(stroke)
  eye = Eye(5000, turns: turns)
  for cell, light in sight.light(eye, 0, false) {
    distance = stroke.distance_to(anatomy.in_eye(eye.cells[cell].spot))
    if distance < 1.45 { expect light > 0 }
    if distance > 1.5 { expect light == 0 }
  }
}

test "a dead cell takes in no light, from a slide or a doodle" {
  var sight = Sight(5000), eye = Eye(5000)
  if each(false, true) { sight.doodle(Stroke { from: vec2(0, 45), to: vec2(60, 45) }) }

  whole = sight.light(eye, 0, false)
  eye.kill_far_half()
  half = sight.light(eye, 0, false)
  expect half != whole
  for id, cell in eye.cells {
    expect half[id] == if cell.spot.x < 0 { 0 } else { whole[id] }
  }
}
