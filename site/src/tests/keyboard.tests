// Working the controls and the brush without a pointer.
import shading { vec2 }
import test_tabs { css, open_tab, role, wait }
import ../rules/anatomy
import ../rules/tools { Tool }
import ./helpers {
  brightness, choose, counts, drag, is_chosen, levels_below, open_undrawn, open_world, point_at,
}

with test_tabs

test "in a narrow window, the keyboard opens a group and works its controls" {
  tab = open_tab("/")
  tab.resize(390, 800)
  tab.press_in(role(:tab, "Eye"), "right")
  for _ in 0..20 {
    if not tab.is_focused("Heal") { tab.press("tab") }
  }

  tab.press("enter")
  expect tab.attribute("Heal", "aria-pressed") == "true"
}

test "the keyboard reaches every tooltip" {
  tab = open_tab("/")
  var seen = Set<Text>()
  for _ in 0..50 {
    tab.press("tab")
    wait(1s)
    for tip in tab.texts(css("[role=tooltip]")) { _ = seen.add(tip) }
  }

  expect seen.size == tab.count(css("[data-tip]")) - tab.count(css("[data-tip] [data-tip]"))
}

test "the arrow keys doodle from the middle of the eye, while Space is held" {
  set_time_limit(10m)
  tab = open_world()
  tab.press_in(role(:tab, "Eye"), "shift+tab")
  tab.key_down("space")
  for _ in 0..10 { tab.press("down") }
  tab.key_up("space")
  for _ in 0..10 { tab.press("right") }
  wait(200ms)
  expect is_chosen(tab, "Blank")
  expect levels_below(tab, anatomy.eye_center + vec2(0, 7)).most > 180
  expect levels_below(tab, anatomy.eye_center + vec2(5, 9)).most < 100
}

test "the keyboard paints what the mouse does, with any tool, even on a tall screen" {
  set_time_limit(10m)
  tab = open_world(390, 800)
  (from, to) = (anatomy.sheet_center - vec2(6, 0), anatomy.sheet_center + vec2(4, 0))
  for tool in Tool.all {
    choose(tab, tool.label)
    var pictures = List<List<Int>>()
    for uses_keys in [false, true] {
      choose(tab, "Half removed")
      if uses_keys {
        point_at(tab, from)
        tab.press_in(role(:tab, "Sheet"), "shift+tab")
        tab.key_down("space")
        tab.press("shift+down")
        tab.key_up("space")
        wait(200ms)
      } else {
        drag(tab, from, to)
      }

      expect tab.is_visible("Grow")
      pictures.push(List.filled_by(16, k => brightness(tab, from + vec2(F32(k) - 2, 0))))
    }

    for k, level in pictures[0] { expect (level - pictures[1][k]).abs() <= 2 }
  }
}

test "a stray Space keeps the fibers, and isn't held once the focus has left" {
  set_time_limit(10m)
  tab = open_undrawn()
  point_at(tab, anatomy.sheet_center)
  tab.focus(css("canvas"))
  tab.key_down("space")
  tab.focus("Regrow")
  tab.key_up("space")
  point_at(tab, anatomy.sheet_center + vec2(9, 0))
  wait(200ms)
  expect counts(tab).growing > 0
}
