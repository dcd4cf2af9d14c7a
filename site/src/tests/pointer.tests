// What a mouse or a finger does on the picture.
import shading { vec2 }
import test_tabs { css, wait }
import ../rules/anatomy
import ../rules/census { Census }
import ../rules/tools { Tool }
import ./helpers {
  as_drawn, background, brightness, choose, counts, drag, fish_body, has_wall, is_chosen,
  levels_below, open_paused, open_world, point_at, put_finger, skip, slide_finger, swipe, undo,
}

with test_tabs

test "the brush's ring shows on the bright fish" {
  set_time_limit(10m)
  tab = open_world()
  middle = anatomy.in_eye(fish_body)
  plain = List.filled_by(8, k => brightness(tab, middle + vec2(0, F32(k) / 4)))
  point_at(tab, middle)
  wait(100ms)
  dimming = List.filled_by(8, k => plain[k] - brightness(tab, middle + vec2(0, F32(k) / 4)))
  expect dimming.any(drop => drop > 30)
}

test "in a tall window, a tap on the sheet traces the fibers there" {
  set_time_limit(10m)
  tab = open_world(390, 800, is_touch: each(false, true))
  for control in ["Blank", "Fast"] { choose(tab, control) }
  skip(tab, 7s)
  choose(tab, "Pause")
  paused = counts(tab)
  on_the_way = anatomy.sheet_center + vec2(20, -1.5)
  expect levels_below(tab, on_the_way).most < 230

  spot = anatomy.proper_spot(vec2(0.8, 0))
  swipe(tab, spot, spot)
  expect counts(tab) == paused
  expect levels_below(tab, on_the_way).most > 230
}

test "a tap, or a click on the background, keeps the fibers even if it slips, but a drag paints" {
  set_time_limit(10m)
  tab = open_paused()
  paused = counts(tab)
  expect paused.growing > 0

  middle = anatomy.sheet_center
  for tool in Tool.all {
    choose(tab, tool.label)
    for slip in [vec2(0, 0), vec2(1, -1)] {
      drag(tab, background, background + slip)
      for spot in [background, middle] { swipe(tab, spot, spot + slip) }
      expect counts(tab) == paused
    }
  }

  // A drag paints from its very start. With no fibers left to trace, a tap then paints too.
  tab.set_gpu_drawing(true)
  choose(tab, "Barrier")
  swipe(tab, middle, middle + vec2(0, 6))
  expect counts(tab) == Census {}
  swipe(tab, middle + vec2(9, 0), middle + vec2(9, 0))
  expect brightness(tab, middle - vec2(0, 0.5)) > 100 and brightness(tab, middle + vec2(9, 0)) > 100
}

test "on a square canvas, Pen doodles on the eye, and keeps the fibers" {
  set_time_limit(10m)
  tab = open_world(600, 787)
  tab.point_at(css("canvas"), 70, 300)
  tab.pointer_down()
  tab.point_at(css("canvas"), 140, 300)
  tab.pointer_up()
  wait(200ms)
  expect counts(tab).growing > 0 and is_chosen(tab, "Blank")
}

// The heights at which the canvas is square are near the middle of each range.
test "however nearly square the canvas is, a stroke lands under the pointer" {
  set_time_limit(20m)
  (width, lowest, highest, is_touch, pixel_ratio) = each(
    (600, 780, 795, false, 1.0),
    (390, 605, 620, false, 1.0),
    (390, 645, 649, true, 2.0),
    (600, 809, 813, true, 1.0),
  )

  tab = open_world(width, lowest, is_touch: is_touch)
  for control in ["Blank", "Pause"] { choose(tab, control) }
  (paused, eye, brain) = (counts(tab), anatomy.eye_center, anatomy.sheet_center)
  expect paused.growing > 0 and not as_drawn(tab).is_upright
  tab.set_frame_rate(5)
  for height in lowest..=highest {
    // Drawing is slow, so only the frame after both strokes is drawn.
    tab.set_gpu_drawing(false)
    tab.resize(width, height, pixel_ratio: pixel_ratio)
    wait(200ms)
    for (middle, reach) in [(eye, vec2(10, 0)), (brain, vec2(0, 15))] {
      expect counts(tab) == paused
      tab.set_gpu_drawing(middle == brain)
      (from, to) = (middle - reach, middle + reach)
      if is_touch { swipe(tab, from, to) } else { drag(tab, from, to) }
    }

    for middle in [eye, brain] {
      expect brightness(tab, middle) > 100 and brightness(tab, middle + vec2(4, 4)) < 100
    }

    for _ in 0..2 { tab.click("Undo") }
  }

  expect as_drawn(tab).is_upright
}

test "while one finger is down, a second finger paints nothing and doesn't end its drag" {
  set_time_limit(10m)
  tab = open_world(1100, 700, is_touch: true)
  choose(tab, "Pause")
  paused = counts(tab)
  expect paused.growing > 0
  put_finger(tab, vec2(110, 30))
  put_finger(tab, vec2(145, 30), finger: 2)
  slide_finger(tab, vec2(145, 60), finger: 2)
  tab.finger_up(finger: 2)
  wait(200ms)
  expect counts(tab) == paused

  slide_finger(tab, vec2(110, 60))
  tab.finger_up()
  wait(200ms)
  expect has_wall(tab, vec2(110, 45)) and not has_wall(tab, vec2(145, 45))
  undo(tab)
  expect counts(tab) == paused and tab.is_disabled("Undo")
}

test "an interrupted touch ends its drag, so the next finger paints a wall of its own" {
  set_time_limit(10m)
  tab = open_world(1100, 700, is_touch: true)
  choose(tab, "Pause")
  paused = counts(tab)
  expect paused.growing > 0
  put_finger(tab, vec2(110, 30))
  slide_finger(tab, vec2(110, 60))
  tab.cancel_touch()
  swipe(tab, vec2(145, 30), vec2(145, 60))
  spots = [vec2(110, 45), vec2(128, 45), vec2(145, 45)]
  expect spots.map(spot => has_wall(tab, spot)) == [true, false, true]

  undo(tab)
  expect spots.map(spot => has_wall(tab, spot)) == [true, false, false] and counts(tab) == Census {}
  undo(tab)
  expect counts(tab) == paused
}
