// What Undo takes back, and what it leaves as it is.
import shading { Vec2, sin, vec2 }
import test_tabs { BrowserTab, css, wait }
import ../rules/anatomy
import ../rules/census { Census }
import ./helpers {
  brightness, caption_of, choose, counts, drag, finish_growth, fish_body, has_wall, is_chosen,
  levels_below, lit, open_paused, open_undrawn, open_water, open_world, paint_wall, point_at,
  point_at_nothing, reveal_control, skip, undo,
}

with test_tabs

fn has_ink(tab: BrowserTab, address: Vec2) -> Bool {
  levels_below(tab, anatomy.in_eye(address) - vec2(0, 1.5)).most > 180
}

// The brightness here and there along the nerve and over the sheet, with nothing traced.
fn overview(tab: BrowserTab) -> List<Int> {
  point_at_nothing(tab)
  wait(100ms)
  List.filled_by(
    40,
    k => brightness(tab, vec2(60 + F32(k) * 2.5, 45 + F32(k % 5 - 2) * F32(k) / 4)),
  )
}

test "one Undo takes back a whole winding wall, and brings back the graft and its wiring" {
  set_time_limit(40m)
  tab = open_world()
  for control in ["Graft", "Fast"] { choose(tab, control) }
  skip(tab, 14s)
  choose(tab, "Pause")
  (census, caption, picture) = (counts(tab), caption_of(tab), overview(tab))
  expect census.growing == 0 and census.in_place > 3000 and picture.any(level => level > lit)

  point_at(tab, vec2(100, 45))
  tab.pointer_down()
  for k in 1..=12 {
    point_at(tab, vec2(100 + F32(k) * 5, 45 + sin(F32(k)) * 8))
    if k % 3 == 0 { wait(100ms) }
  }

  tab.pointer_up()
  expect counts(tab) == Census {} and has_wall(tab, vec2(100, 45))

  undo(tab)
  wait(500ms)  // The trails take a few frames to draw again.
  expect counts(tab) == census and caption_of(tab) == caption
  expect is_chosen(tab, "Graft")
  expect overview(tab) == picture
}

test "Undo takes back a slide and then each stroke of a doodle, and never a connection" {
  set_time_limit(40m)
  tab = open_world()
  expect tab.is_disabled("Undo")
  for control in ["Smear", "Fish"] { choose(tab, control) }
  drag(tab, anatomy.sheet_center, anatomy.sheet_center)
  expect tab.is_disabled("Undo")

  skip(tab, 13s)
  var landed = counts(tab).in_place
  expect landed > 0
  (first, second) = (open_water, vec2(0.18, -0.75))
  for line in [first, second] {
    drag(tab, anatomy.in_eye(line - vec2(0.3, 0)), anatomy.in_eye(line + vec2(0.3, 0)))
  }

  choose(tab, "Cat")
  wait(200ms)
  for (slide, lines) in [
    ("Blank", [true, true]),
    ("Blank", [true, false]),
    ("Fish", [false, false]),
  ] {
    expect counts(tab).in_place > landed
    landed = counts(tab).in_place
    undo(tab)
    expect is_chosen(tab, slide)
    expect [has_ink(tab, first), has_ink(tab, second)] == lines
  }

  expect counts(tab).in_place > landed and has_ink(tab, fish_body) and tab.is_disabled("Undo")
}

test "Undo brings back a half-grown nerve, still paused, and then the wall before it" {
  set_time_limit(40m)
  tab = open_world()
  wall = anatomy.sheet_center + vec2(0, 36)
  paint_wall(tab, wall)
  tab.click("Grow")
  skip(tab, 19s)
  choose(tab, "Pause")
  halfway = counts(tab)
  expect halfway.growing > 1000 and halfway.in_place > 500

  choose(tab, "Whirlpool")
  wait(300ms)
  expect not has_wall(tab, wall)
  for control in ["Pause", "Heal", "Avoid crowds"] { choose(tab, control) }
  undo(tab)
  wait(500ms)
  expect has_wall(tab, wall) and counts(tab) == halfway
  expect tab.is_visible("The fibers are growing over the sheet that you prepared.")
  for control in ["Pause", "Heal"] { expect is_chosen(tab, control) }
  reveal_control(tab, "Avoid crowds")
  expect not tab.is_checked("Avoid crowds")

  choose(tab, "Play")
  wait(300ms)
  expect halfway.in_place < counts(tab).in_place < halfway.in_place + 200
  undo(tab)
  expect has_wall(tab, wall) and counts(tab) == Census {} and tab.is_visible("Grow")
}

test "Ctrl+Z and Cmd+Z take back the last ten steps, even after a resize and a lost GPU" {
  set_time_limit(10m)
  tab = open_world()
  walls = List.filled_by(12, k => vec2(100 + F32(k) * 5, 45))
  tab.set_gpu_drawing(false)
  for wall in walls { paint_wall(tab, wall) }
  tab.resize(900, 600)
  tab.lose_gpu(missing_for: 1s)
  wait(3s)
  for k in 0..10 {
    expect not tab.is_disabled("Undo")
    tab.set_gpu_drawing(k == 9)
    tab.press(if k == 0 { "meta+z" } else { "ctrl+z" })
    wait(100ms)
  }

  expect tab.is_disabled("Undo")
  tab.press("ctrl+z")
  wait(200ms)
  for k, wall in walls { expect has_wall(tab, wall) == (k < 2) }
}

test "Undo ends a drag, by mouse or by keyboard, and then takes it back" {
  set_time_limit(10m)
  tab = open_paused()
  paused = counts(tab)
  for uses_keys in [false, true] {
    point_at(tab, anatomy.sheet_center)
    tab.focus(css("canvas"))
    if uses_keys { tab.key_down("space") } else { tab.pointer_down() }
    for k in 1..=6 {
      if k == 4 { tab.press("ctrl+z") }
      if uses_keys {
        tab.key_repeat("space")
        tab.press("shift+down")
      } else {
        point_at(tab, anatomy.sheet_center + vec2(0, F32(k) * 5))
      }

      wait(100ms)
      expect counts(tab) == if k < 4 { Census {} } else { paused }
    }

    if uses_keys { tab.key_up("space") } else { tab.pointer_up() }
    expect tab.is_disabled("Undo")
  }
}

test "a click of Pen on the iris blanks the slide, and one Undo brings back the fish" {
  set_time_limit(10m)
  tab = open_undrawn(1100, 700)
  census = finish_growth(tab)
  expect census == Census { in_place: 4991, elsewhere: 9 }

  drag(tab, vec2(30, 17.7), vec2(30, 17.7))
  expect is_chosen(tab, "Blank") and counts(tab) == census
  undo(tab)
  expect is_chosen(tab, "Fish") and counts(tab) == census and tab.is_disabled("Undo")
}

test "Ctrl+Shift+Z undoes nothing, and neither it nor Ctrl+Y redoes anything" {
  set_time_limit(10m)
  tab = open_undrawn(1100, 700)
  choose(tab, "Graft")
  for (keys, experiment) in [
    ("ctrl+shift+z", "Graft"),
    ("ctrl+z", "Untouched"),
    ("ctrl+shift+z", "Untouched"),
    ("ctrl+y", "Untouched"),
  ] {
    tab.press(keys)
    wait(200ms)
    expect is_chosen(tab, experiment)
  }
}
