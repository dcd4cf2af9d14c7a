// The sheet, and the tools that paint it.
import shading { Vec2, vec2 }
import test_tabs { BrowserTab, wait }
import ../rules/anatomy
import ../rules/census { Census }
import ./helpers {
  background, brightness, choose, color_at, counts, drag, finish_growth, in_order, is_chosen,
  levels_below, open_undrawn, open_world, point_at_nothing, undo,
}

with test_tabs

fn drag_down(tab: BrowserTab, tool: Str, x: F32) {
  choose(tab, tool)
  drag(tab, vec2(x, 1), vec2(x, 89))
}

// The brightness along a level line, with the brush out of the way.
fn levels_across(tab: BrowserTab, middle: Vec2) -> List<Int> {
  point_at_nothing(tab)
  wait(100ms)
  List.filled_by(24, k => brightness(tab, middle + vec2(F32(k) / 4 - 3, 0)))
}

test "the sheet is stained by its gradients" {
  set_time_limit(10m)
  tab = open_world()
  front = color_at(tab, anatomy.proper_spot(vec2(-0.8, 0)))
  back = color_at(tab, anatomy.proper_spot(vec2(0.8, 0)))
  expect front.g > front.r + 10 and back.r > back.g + 10
  expect brightness(tab, vec2(75, 5)) < 25
}

test "painting a barrier clears the fibers, and waits for Grow" {
  set_time_limit(10m)
  tab = open_world()
  middle = anatomy.sheet_center
  drag(tab, background, background)
  expect counts(tab).growing > 0

  drag(tab, middle - vec2(0, 10), middle + vec2(0, 10))
  expect levels_below(tab, middle).median > 100
  expect levels_below(tab, middle + vec2(5, 0)).median < 70
  expect counts(tab) == Census {}
  expect tab.is_visible("Prepare the sheet as you like, and then press Grow.")

  tab.click("Grow")
  wait(500ms)
  expect counts(tab).growing > 0
  expect levels_below(tab, middle).median > 100
}

test "the other tools cut, heal and smear the sheet, inside the brush's ring" {
  set_time_limit(10m)
  tab = open_world()
  (front, back) = (anatomy.proper_spot(vec2(-0.9, 0)), anatomy.proper_spot(vec2(0.4, 0)))
  choose(tab, "Cut")
  drag(tab, back, back)
  expect brightness(tab, back) < 25
  expect levels_below(tab, back + vec2(0, 3), 2).most > 170

  choose(tab, "Heal")
  drag(tab, back, back)
  expect color_at(tab, back).r > color_at(tab, back).g + 5

  choose(tab, "Smear")
  drag(tab, front, back)
  expect color_at(tab, back).g > color_at(tab, back).r + 5
}

test "a healed wall leaves no shadow, and a sliver that Heal has missed is bright" {
  set_time_limit(10m)
  tab = open_world(1100, 700)
  choose(tab, "Pause")
  middle = vec2(110, 45)
  untouched = levels_across(tab, middle)
  drag_down(tab, "Barrier", 110)
  drag_down(tab, "Heal", 118.3)
  expect levels_across(tab, middle).any(level => level > 130)

  drag_down(tab, "Heal", 116.3)
  expect levels_across(tab, middle) == untouched
}

test "a click with Smear, which moves nothing, leaves the fibers and the experiment alone" {
  set_time_limit(10m)
  tab = open_undrawn()
  choose(tab, "Smear")
  drag(tab, anatomy.sheet_center, anatomy.sheet_center)
  expect counts(tab).growing > 0
  expect is_chosen(tab, "Untouched")
}

test "a click of Heal on healthy tissue, or a Cut that misses the sheet, is no step" {
  set_time_limit(10m)
  tab = open_undrawn(1100, 700)
  for control in ["Half removed", "Heal"] { choose(tab, control) }
  census = finish_growth(tab)
  for x in [F32(104), 112, 116, 119] {
    drag(tab, vec2(x, 45), vec2(x, 45))
    expect counts(tab) == census and is_chosen(tab, "Half removed")
  }

  drag(tab, vec2(126, 45), vec2(126, 45))
  expect counts(tab) == Census {} and not is_chosen(tab, "Half removed")
  undo(tab)
  expect counts(tab) == census
  undo(tab)
  expect is_chosen(tab, "Untouched") and tab.is_disabled("Undo")

  choose(tab, "Cut")
  drag(tab, vec2(159.2, 76.2), vec2(168, 85))
  expect counts(tab).growing > 0 and is_chosen(tab, "Untouched") and tab.is_disabled("Undo")
}

test "a sheet that all four tools have worked on gives a known map" {
  set_time_limit(10m)
  tab = open_undrawn(1100, 700)
  for (tool, from, to) in [
    ("Smear", vec2(120, 35), vec2(135, 50)),
    ("Cut", vec2(110, 1), vec2(110, 89)),
    ("Barrier", vec2(140, 20), vec2(140, 60)),
    ("Heal", vec2(110, 60), vec2(140, 60)),
  ] {
    choose(tab, tool)
    drag(tab, from, to)
  }

  tab.click("Grow")
  expect finish_growth(tab) == Census { in_place: 3524, elsewhere: 1446, withered: 30 }
  expect in_order(tab) == "92%"
}
