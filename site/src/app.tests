import shading { vec2 }
import test_tabs { css, open_tab, wait }
import ./rules/anatomy
import ./rules/census { Census }
import ./rules/tools { Tool }
import ./tests/helpers {
  above_nerve, as_drawn, background, brightness, choose, counts, drag, fish_body, is_chosen,
  levels_below, open_water, open_world, point_at, skip, swipe,
}

with test_tabs

test "a browser with no GPU is told so" {
  expect open_tab("/").is_visible("This page needs WebGPU.")
}

test "on a phone, a tap on the sheet traces the fibers there" {
  set_time_limit(10m)
  tab = open_world(390, 800)
  for control in ["Blank", "Fast"] { choose(tab, control) }
  skip(tab, 7s)
  choose(tab, "Pause")
  paused = counts(tab)
  on_the_way = anatomy.sheet_center + vec2(20, -1.5)
  expect levels_below(tab, on_the_way).most < 230

  spot = anatomy.proper_spot(vec2(0.8, 0))
  swipe(tab, spot, spot)
  expect counts(tab) == paused
  expect levels_below(tab, on_the_way).most > 230
}

test "a tap, or a click on the background, keeps the fibers even if it slips, but a drag paints" {
  set_time_limit(10m)
  tab = open_world()
  tab.set_gpu_drawing(false)
  choose(tab, "Pause")
  paused = counts(tab)
  expect paused.growing > 0

  middle = anatomy.sheet_center
  for tool in Tool.all {
    choose(tab, tool.label)
    for slip in [vec2(0, 0), vec2(1, -1)] {
      drag(tab, background, background + slip)
      for spot in [background, middle] { swipe(tab, spot, spot + slip) }
      expect counts(tab) == paused
    }
  }

  // A drag paints from its very start. With no fibers left to trace, a tap then paints too.
  tab.set_gpu_drawing(true)
  choose(tab, "Barrier")
  swipe(tab, middle, middle + vec2(0, 6))
  expect counts(tab) == Census {}
  swipe(tab, middle + vec2(9, 0), middle + vec2(9, 0))
  expect brightness(tab, middle - vec2(0, 0.5)) > 100 and brightness(tab, middle + vec2(9, 0)) > 100
}

test "the growth and its trails outlast a lost GPU" {
  set_time_limit(10m)
  tab = open_world()

  // By now the last tips have left the nerve, so only trails can color it.
  skip(tab, 14s)
  before = counts(tab).in_place
  tab.lose_gpu(missing_for: 1s)
  wait(2500ms)
  expect counts(tab).in_place > before
  expect levels_below(tab, above_nerve, 6).median > 60
}

test "the growth goes on if the GPU is lost, and comes back, while the tab is hidden" {
  set_time_limit(10m)
  tab = open_world()
  before = counts(tab).growing
  tab.hide()
  tab.lose_gpu(missing_for: 1s)
  wait(5s)
  tab.show()
  wait(500ms)
  expect counts(tab).growing > before
}

test "a barrier and a doodle are drawn again, however a lost GPU and a hidden tab overlap" {
  set_time_limit(20m)
  tab = open_world()
  (wall, line) = (anatomy.sheet_center, anatomy.in_eye(open_water))
  for middle in [wall, line] { drag(tab, middle - vec2(0, 5), middle + vec2(0, 5)) }

  tab.set_frame_rate(1)
  for missing_for in [0s, 3s] {
    for hidden_for in [0s, 3s, 5s] {
      tab.hide()
      tab.lose_gpu(missing_for: missing_for)
      wait(hidden_for)
      tab.show()
      wait(6s - hidden_for)
      expect brightness(tab, wall) > 100 and levels_below(tab, line).most > 180
    }
  }
}

test "the brush's ring shows on the bright fish" {
  set_time_limit(10m)
  tab = open_world()
  middle = anatomy.in_eye(fish_body)
  plain = List.filled_by(8, k => brightness(tab, middle + vec2(0, F32(k) / 4)))
  point_at(tab, middle)
  wait(100ms)
  dimming = List.filled_by(8, k => plain[k] - brightness(tab, middle + vec2(0, F32(k) / 4)))
  expect dimming.any(drop => drop > 30)
}

test "on a square canvas, Pen doodles on the eye, and keeps the fibers" {
  set_time_limit(10m)
  tab = open_world(600, 787)
  tab.point_at(css("canvas"), 70, 300)
  tab.pointer_down()
  tab.point_at(css("canvas"), 140, 300)
  tab.pointer_up()
  wait(200ms)
  expect counts(tab).growing > 0 and is_chosen(tab, "Blank")
}

// The heights at which the canvas is square are near the middle of each range.
test "however nearly square the canvas is, a stroke lands under the pointer" {
  set_time_limit(20m)
  (width, lowest, highest, is_touch, pixel_ratio) = each(
    (600, 780, 795, false, 1.0),
    (390, 605, 620, false, 1.0),
    (390, 645, 649, true, 2.0),
    (600, 809, 813, true, 1.0),
  )

  tab = open_world(width, lowest, is_touch: is_touch)
  for control in ["Blank", "Pause"] { choose(tab, control) }
  (paused, eye, brain) = (counts(tab), anatomy.eye_center, anatomy.sheet_center)
  expect paused.growing > 0 and not as_drawn(tab).is_upright
  tab.set_frame_rate(5)
  for height in lowest..=highest {
    // Drawing is slow, so only the frame after both strokes is drawn.
    tab.set_gpu_drawing(false)
    tab.resize(width, height, pixel_ratio: pixel_ratio)
    wait(200ms)
    for (middle, reach) in [(eye, vec2(10, 0)), (brain, vec2(0, 15))] {
      expect counts(tab) == paused
      tab.set_gpu_drawing(middle == brain)
      (from, to) = (middle - reach, middle + reach)
      if is_touch { swipe(tab, from, to) } else { drag(tab, from, to) }
    }

    for middle in [eye, brain] {
      expect brightness(tab, middle) > 100 and brightness(tab, middle + vec2(4, 4)) < 100
    }

    for _ in 0..2 { tab.click("Undo") }
  }

  expect as_drawn(tab).is_upright
}
