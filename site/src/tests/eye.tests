// What the eye is shown, and the operations on it.
import shading { vec2 }
import test_tabs { css, wait }
import ../draw/viewport { Viewport }
import ../rules/anatomy
import ../rules/census { Census }
import ./helpers {
  brightness, caption_of, choose, color_at, counts, drag, finish_growth, fish_body, has_wall,
  in_order, is_chosen, is_dead, levels_below, lit, only_trails, open_undrawn, open_water,
  open_world, point_at, point_at_nothing, skip, swipe, undo,
}

with test_tabs

test "the eye is shown a fish, inside its iris" {
  set_time_limit(10m)
  tab = open_world()
  expect brightness(tab, anatomy.in_eye(fish_body)) > 180
  expect brightness(tab, anatomy.in_eye(open_water)) < 100
  expect brightness(tab, anatomy.in_eye(vec2(-1.06, 0))) > 45
}

test "a doodle replaces the fish, and a slide replaces the doodle" {
  set_time_limit(10m)
  tab = open_world()
  drag(tab, anatomy.in_eye(vec2(-0.4, open_water.y)), anatomy.in_eye(vec2(4, open_water.y)))
  expect brightness(tab, anatomy.in_eye(open_water)) > 180
  expect brightness(tab, anatomy.in_eye(fish_body)) < 100
  expect is_chosen(tab, "Blank")
  expect counts(tab).growing > 0

  choose(tab, "Fish")
  wait(200ms)
  expect brightness(tab, anatomy.in_eye(open_water)) < 100
  expect brightness(tab, anatomy.in_eye(fish_body)) > 180
}

test "a doodle stays the right way up when the screen is turned" {
  set_time_limit(10m)
  tab = open_world(390, 800, is_touch: each(false, true))

  // The foot of the eye on the screen is along the world's x, and after the turn along its y.
  (foot, turned_foot) = (anatomy.in_eye(vec2(0.7, 0)), anatomy.in_eye(vec2(0, 0.7)))
  swipe(tab, foot, foot)
  expect levels_below(tab, foot, 0.8).most > 180
  tab.resize(800, 600)
  wait(200ms)
  expect levels_below(tab, turned_foot, 0.8).most > 180
}

test "half an eye looks dead and shows no light, on whichever sheet it's tried" {
  set_time_limit(10m)
  tab = open_world()
  (tail, head) = (anatomy.in_eye(vec2(-0.6, 0.08)), anatomy.in_eye(fish_body))
  expect is_chosen(tab, "Whole") and brightness(tab, tail) > 180
  for control in ["Pause", "Half an eye"] { choose(tab, control) }
  wait(200ms)
  expect is_dead(tab, tail) and brightness(tab, head) > 180 and is_chosen(tab, "Play")
  expect caption_of(tab).starts_with("The half of the eye that's farther from the brain is dead")

  for control in ["Half removed", "Blank"] { choose(tab, control) }
  wait(200ms)
  expect is_chosen(tab, "Half an eye") and is_chosen(tab, "Half removed")
  expect caption_of(tab).contains("eye is dead")
    and caption_of(tab).contains("sheet has been removed")
  expect is_dead(tab, tail) and not is_dead(tab, head)

  choose(tab, "Untouched")
  wait(100ms)
  expect is_chosen(tab, "Half an eye") and not is_chosen(tab, "Whole")
}

test "the fish is upright in a turned eye, and upside down on the sheet" {
  set_time_limit(20m)
  tab = open_world()
  for control in ["Turned", "Fast"] { choose(tab, control) }
  skip(tab, 14s)
  expect counts(tab).in_place >= 4900 and in_order(tab) is "99%" | "100%"
  (chin, behind_tail) = (vec2(0.62, 0.15), vec2(-0.9, 0.08))
  expect brightness(tab, anatomy.in_eye(chin)) > 180
  expect levels_below(tab, anatomy.proper_spot(chin * -1), 1).median > lit
  expect levels_below(tab, anatomy.proper_spot(behind_tail * -1), 1).median < only_trails

  drag(tab, vec2(30, 30), vec2(30, 30))
  point_at_nothing(tab)
  wait(200ms)
  expect levels_below(tab, vec2(128, 65.2), 1).median > lit
  expect levels_below(tab, vec2(128, 23.8), 1).median < only_trails
}

test "the iris and the cells show their addresses' colors, in a turned or a doubled eye" {
  set_time_limit(10m)
  tab = open_world()
  for (control, is_far_side_red, is_near_side_red) in [
    ("Whole", false, true),
    ("Turned", true, false),
    ("Doubled", true, true),
  ] {
    choose(tab, control)
    wait(100ms)
    for spot in [vec2(-1.06, 0), vec2(-0.6, 0.08), vec2(0.62, 0.15), vec2(1.06, 0)] {
      color = color_at(tab, anatomy.in_eye(spot))
      expect (color.r > color.g) == if spot.x < 0 { is_far_side_red } else { is_near_side_red }
    }
  }
}

test "a stray tap or Space with Lesion or Revive keeps the fibers, but a click clears them" {
  set_time_limit(10m)
  tab = open_undrawn()
  expect is_chosen(tab, "Pen")
  choose(tab, "Half an eye")
  wait(500ms)
  choose(tab, "Pause")
  (paused, middle) = (counts(tab), anatomy.eye_center)
  expect paused.growing > 0
  for tool in ["Lesion", "Revive"] {
    choose(tab, tool)
    for slip in [vec2(0, 0), vec2(1, -1)] { swipe(tab, middle, middle + slip) }
    tab.press_in(css("canvas"), "space")
    wait(100ms)
    expect counts(tab) == paused and is_chosen(tab, "Half an eye")

    drag(tab, middle, middle)
    expect counts(tab) == Census {} and not is_chosen(tab, "Half an eye")
    expect caption_of(tab) == "You've operated on the eye. The sheet is untouched. Press Grow."
    undo(tab)
    expect counts(tab) == paused and is_chosen(tab, "Half an eye")
  }
}

test "a drag of Lesion from the eye spares the sheet, and one from the sheet spares the eye" {
  set_time_limit(10m)
  tab = open_world()
  choose(tab, "Lesion")
  drag(tab, vec2(45, 30), vec2(128, 30))
  expect is_dead(tab, vec2(45, 32.5)) and not is_dead(tab, vec2(45, 35.5))
  expect is_chosen(tab, "Untouched") and is_chosen(tab, "Fish") and not has_wall(tab, vec2(120, 30))

  drag(tab, vec2(128, 60), vec2(30, 60))
  expect has_wall(tab, vec2(120, 60)) and not is_dead(tab, vec2(35, 60))

  // With no fibers to lose, the keyboard's Space kills cells too.
  tab.press_in(css("canvas"), "space")
  tab.press("shift+up")
  wait(100ms)
  expect is_dead(tab, vec2(30, 60))
}

test "with every cell killed, Grow is disabled until there's a new eye" {
  set_time_limit(10m)
  tab = open_undrawn()
  choose(tab, "Lesion")
  point_at(tab, anatomy.eye_center)
  tab.pointer_down()
  for y in 20..=70 by 5 {
    for x in [F32(2), 58] { point_at(tab, vec2(x, F32(y))) }
  }

  tab.pointer_up()
  for control in ["Lesion", "Graft"] {
    choose(tab, control)
    wait(500ms)
    expect counts(tab) == Census {} and in_order(tab) == "–" and tab.is_disabled("Grow")
    expect caption_of(tab).starts_with("No cell in the eye is alive")
  }

  choose(tab, "Whole")
  wait(500ms)
  expect counts(tab).growing > 0 and is_chosen(tab, "Graft") and tab.is_enabled("Regrow")
  for _ in 0..2 {
    undo(tab)
    expect tab.is_disabled("Grow")
  }

  undo(tab)
  expect counts(tab).growing > 0 and tab.is_disabled("Undo")
}

test "Turn takes a dead patch from the top of the eye to its right, however the screen is held" {
  set_time_limit(10m)
  (width, height) = each((800, 600), (390, 800))
  tab = open_world(width, height)
  viewport = Viewport(F32(width), F32(height))
  top = anatomy.eye_center + viewport.orient(vec2(0, -15))
  right = anatomy.eye_center + viewport.orient(vec2(15, 0))
  chin = anatomy.in_eye(viewport.orient(vec2(0.62, 0.2)))
  choose(tab, "Lesion")
  drag(tab, top, top)
  point_at_nothing(tab)
  wait(100ms)
  expect is_dead(tab, top) and brightness(tab, chin) > 180

  choose(tab, "Turn")
  wait(200ms)
  expect is_dead(tab, right) and not is_dead(tab, top) and brightness(tab, chin) > 180
  expect brightness(tab, anatomy.in_eye(viewport.orient(vec2(-0.6, 0.08)))) > 180

  for _ in 0..2 { undo(tab) }
  expect not is_dead(tab, right) and not is_dead(tab, top) and is_chosen(tab, "Whole")
}

test "a doubled eye that's been lesioned and turned gives a known map, over scars at Room 1" {
  set_time_limit(10m)
  tab = open_undrawn(1100, 700)
  for control in ["Room 1", "Doubled", "Scars", "Lesion"] { choose(tab, control) }
  drag(tab, vec2(20, 45), vec2(40, 45))
  for control in ["Turn", "Grow"] { choose(tab, control) }
  expect finish_growth(tab) == Census { in_place: 889, elsewhere: 3161, withered: 416 }
  expect in_order(tab) == "55%"
  expect caption_of(tab) == "You've operated on the eye. Scars lie across the sheet."
}
