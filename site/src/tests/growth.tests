// The growth: its pace, its counts, and the picture that it brings to the sheet.
import shading { vec2 }
import test_tabs { wait }
import ../rules/anatomy
import ../rules/census { Census }
import ../rules/slides { Slide }
import ../rules/tools { EyeTool, Tool }
import ./helpers {
  above_nerve, caption_of, choose, counts, drag, finish_growth, fish_body, in_order, is_chosen,
  is_dead, levels_below, lit, only_trails, open_undrawn, open_water, open_world, point_at,
  point_at_nothing, skip, undo,
}

with test_tabs

test "tips stream down the nerve and leave trails, and then the fish appears on the sheet" {
  set_time_limit(40m)
  tab = open_world()
  expect levels_below(tab, above_nerve, 6).most < 40

  skip(tab, 8s)
  expect levels_below(tab, above_nerve, 6).most > 230
  expect levels_below(tab, anatomy.proper_spot(fish_body)).median < only_trails

  skip(tab, 36s)
  expect levels_below(tab, above_nerve, 6).median > 60
  expect levels_below(tab, anatomy.proper_spot(fish_body)).median > lit
  expect levels_below(tab, anatomy.proper_spot(open_water)).median < only_trails
  census = counts(tab)
  expect census.in_place > 4950 and census.in_place + census.elsewhere == 5000
  expect caption_of(tab).contains("The wiring is done.")

  // A doodle takes the same wiring, and the fibers under the pointer are traced.
  drag(tab, anatomy.in_eye(open_water - vec2(0, 0.2)), anatomy.in_eye(open_water + vec2(0, 0.2)))
  expect levels_below(tab, anatomy.proper_spot(open_water)).median > lit
  expect levels_below(tab, anatomy.proper_spot(fish_body)).median < only_trails
  choose(tab, "Blank")
  wait(200ms)
  on_the_way = anatomy.sheet_center + vec2(12, -1.5)
  expect levels_below(tab, on_the_way).most < lit
  point_at(tab, anatomy.in_eye(vec2(0.8, 0)))
  wait(200ms)
  expect levels_below(tab, on_the_way).most > lit
}

test "on half a sheet, the fish is squeezed into the half that's left" {
  set_time_limit(10m)
  tab = open_world()
  choose(tab, "Half removed")
  choose(tab, "Fast")
  expect caption_of(tab).contains("Half the fibers have lost their match.")
  skip(tab, 15s)
  expect levels_below(tab, anatomy.proper_spot(fish_body)).most < 25
  expect levels_below(tab, anatomy.proper_spot(vec2(-0.22, 0.1))).median > lit
  expect counts(tab).elsewhere > 4000
}

test "if tips don't avoid crowds, half a sheet shows only its own half of the eye" {
  set_time_limit(10m)
  tab = open_undrawn()
  for control in ["Avoid crowds", "Half removed", "Fast"] { choose(tab, control) }
  wait(12s)
  expect 2300 < counts(tab).in_place < 2700

  skip(tab, 8s)
  expect counts(tab).growing == 0 and 2100 < counts(tab).withered < 2300

  // A line on the eye's withered half leaves the sheet dark, and one on its other half shows.
  for (end, arrives) in [(vec2(1, 0), false), (vec2(-1, 0), true)] {
    drag(tab, anatomy.in_eye(vec2(0.2, 0)), anatomy.in_eye(end))
    point_at_nothing(tab)
    wait(200ms)
    expect levels_below(tab, anatomy.in_eye(end * 0.6), 0.5).most > 180
    for x in [F32(-0.8), -0.5, -0.2] {
      level = levels_below(tab, anatomy.proper_spot(vec2(x, 0)), 0.5).median
      expect if arrives { level > lit } else { level < only_trails }
    }
  }
}

test "pausing stops the growth, and regrowing starts it again from the beginning" {
  set_time_limit(10m)
  tab = open_undrawn()
  wait(3s)
  choose(tab, "Pause")
  paused = counts(tab)
  wait(1s)
  expect counts(tab) == paused
  tab.click("Regrow")
  wait(1s)
  expect 0 < counts(tab).growing < paused.growing / 4
}

test "slides, a doodle, the switch, Room and a choice of tool all leave the wiring as it is" {
  set_time_limit(10m)
  tab = open_undrawn()
  choose(tab, "Fast")
  wait(4s)
  choose(tab, "Pause")
  paused = counts(tab)
  expect paused.in_place > 0

  drag(tab, anatomy.eye_center, anatomy.sheet_center)
  expect counts(tab) == paused
  for control in Slide.all.map(slide => slide.label)
      + Tool.all.map(tool => tool.label)
      + EyeTool.all.map(tool => tool.label)
      + ["Avoid crowds", "Room 1", "Room 3"] {
    choose(tab, control)
    wait(200ms)
    expect counts(tab) == paused
  }
}

test "In order keeps up with the growth, and Undo brings it back with the lesion and the fibers" {
  set_time_limit(20m)
  tab = open_undrawn()
  expect in_order(tab) == "–"
  for control in ["No B", "Lesion"] { choose(tab, control) }
  drag(tab, vec2(30, 30), vec2(30, 30))
  for control in ["Turn", "Grow", "Fast"] {
    choose(tab, control)
    wait(100ms)
  }

  var seen = Set<Text>()
  while counts(tab).growing > 0 {
    _ = seen.add(in_order(tab))
    wait(1s)
  }

  (census, noted, caption) = (counts(tab), in_order(tab), caption_of(tab))
  expect seen.has("–") and seen.size > 2 and "15%" <= noted <= "22%" and noted.size == 3
  expect census.in_place + census.elsewhere + census.withered is 4869..=4875

  choose(tab, "Revive")
  drag(tab, vec2(45, 35), vec2(45, 55))
  expect counts(tab) == Census {} and in_order(tab) == "–"
  undo(tab)
  expect (counts(tab), in_order(tab), caption_of(tab)) == (census, noted, caption)
  tab.set_gpu_drawing(true)
  wait(200ms)
  expect is_dead(tab, vec2(45, 45))
}

test "Regrow ends a pause, Turn and Undo don't, and Fast stays chosen" {
  set_time_limit(10m)
  tab = open_undrawn(1100, 700)
  for (control, pace) in [
    ("Half removed", "Play"),
    ("Pause", "Pause"),
    ("Turn", "Pause"),
    ("Undo", "Pause"),
    ("Regrow", "Play"),
    ("Fast", "Fast"),
    ("Regrow", "Fast"),
    ("Graft", "Fast"),
  ] {
    choose(tab, control)
    wait(200ms)
    expect is_chosen(tab, pace)
  }
}

test "Fast gives the same growth as Play, in a third of the time" {
  set_time_limit(10m)
  (pace, time) = each(("Play", 18s), ("Fast", 6s))
  tab = open_undrawn(1100, 700)
  for control in [pace, "Graft"] { choose(tab, control) }
  wait(time)
  choose(tab, "Pause")
  expect counts(tab) == Census { growing: 4457, in_place: 302, elsewhere: 241 }
}

test "the example in README.md gives the counts that it shows" {
  set_time_limit(10m)
  tab = open_undrawn(1100, 700)
  first = finish_growth(tab)
  expect first == Census { in_place: 4991, elsewhere: 9 }
  choose(tab, "Half removed")
  expect finish_growth(tab) == Census { in_place: 258, elsewhere: 4593, withered: 149 }
  undo(tab)
  expect counts(tab) == first and is_chosen(tab, "Untouched")
}
