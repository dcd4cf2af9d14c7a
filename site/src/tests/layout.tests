// Where the words, the controls and the picture are, in windows of every size.
import shading { vec2 }
import test_tabs { BoundingBox, BrowserTab, css, open_tab, role, wait }
import ../draw/viewport { Viewport }
import ../rules/anatomy
import ../rules/experiments { Experiment }
import ../rules/operations { Operation }
import ../rules/slides { Slide }
import ../rules/tools { EyeTool, Tool }
import ./helpers {
  as_drawn, brightness, choose, counts, expect_tidy, is_chosen, on_canvas, open_page, open_undrawn,
  open_world, play_for, reveal_control, speaks_of_another_room,
}

with test_tabs

// The controls mustn't crowd out the picture. So after its width and height, each window has a
// yardstick: the height of a canvas that would show the world amply there. The world has to be
// drawn at nine tenths of that size, or at four fifths on a touch screen, whose buttons are taller.
const windows: List<(Int, Int, F32)> = [
  (320, 568, 375),
  (320, 700, 507),
  (390, 800, 607),
  (480, 320, 127),
  (568, 320, 127),
  (667, 375, 182),
  (700, 800, 607),
  (701, 800, 596),
  (800, 390, 250),
  (820, 1100, 896),
  (1100, 700, 496),
  (1280, 600, 460),
  (1280, 800, 660),
]

fn tap_inside_bottom_edge(tab: BrowserTab, control: Str) {
  box = tab.bounding_box(control)
  tab.finger_down(css("html"), box.x + box.width / 2, box.y + box.height - 3)
  tab.finger_up()
  wait(200ms)
}

// Whether a box on the page lies over any of the eye or the sheet.
fn covers_tissue(tab: BrowserTab, box: BoundingBox) -> Bool {
  canvas = tab.bounding_box(css("canvas"))
  viewport = as_drawn(tab)
  [box.x, box.x + box.width].any(x => [box.y, box.y + box.height].any(y => {
    at = viewport.to_world(vec2(F32(x / canvas.width), F32((y - canvas.y) / canvas.height)))
    anatomy.is_on_eye(at) or anatomy.depth_in_sheet(at) > 0
  }))
}

test "in any window, each control is whole and at most two taps away, and the picture keeps its size" {
  set_time_limit(10m)
  is_touch = each(false, true)
  tab = open_page(is_touch)
  everything = Slide.all.map(slide => slide.label)
    + Operation.all.map(operation => operation.label)
    + EyeTool.all.map(tool => tool.label)
    + Experiment.all.map(experiment => experiment.label)
    + Tool.all.map(tool => tool.label)
    + ["Turn", "Pause", "Play", "Fast", "Avoid crowds", "Room 1", "Room 2", "Room 3"]
  for (width, height, ample_height) in windows {
    tab.resize(width, height)
    canvas = tab.bounding_box(css("canvas"))
    scale =
      Viewport(F32(width), ample_height).pixel / Viewport(F32(width), F32(canvas.height)).pixel
    expect scale >= (if is_touch { 0.8 } else { 0.9 }) and canvas.width == F64(width)

    var reached = Set<Text>()
    for group in ["Eye", "Sheet", "Growth"] {
      if width < 1080 { tab.click(role(:tab, group)) }
      expect_tidy(tab, width, height)
      expect tab.bounding_box(css("canvas")) == canvas
      expect tab.is_visible("Regrow") and tab.is_visible("Undo")
      for control in everything.filter(label => tab.is_visible(label)) {
        expect not tab.overflows_horizontally(control)
        _ = reached.add(control)
      }
    }

    expect reached.size == everything.size
  }
}

test "the style sheet changes its layout at just the sizes where the Toolbar turns to tabs" {
  set_time_limit(10m)
  tab = open_tab("/")
  for (width, height, has_tabs, is_caption_beside_counts, has_headings) in [
    (1080, 501, false, true, true),
    (1079, 501, true, false, true),
    (1080, 500, true, true, false),
  ] {
    tab.resize(width, height)
    (caption, figures) = (tab.bounding_box(css("hgroup p")), tab.bounding_box(css("dl")))
    expect (tab.count(role(:tab)) > 0) == has_tabs
    expect (caption.x + caption.width <= figures.x) == is_caption_beside_counts
    expect tab.is_visible(css(".slides h2")) == has_headings
  }
}

// These bounds have no slack, so a new control has to fit into the rows that are there.
test "with a mouse, the words and the controls leave the canvas its full height" {
  set_time_limit(10m)
  (width, height, least_height) = each((390, 800, 579.1), (800, 390, 245.7), (1100, 700, 510.7))
  tab = open_tab("/")
  tab.resize(width, height)
  choose(tab, "Room 3")
  canvas = tab.bounding_box(css("canvas"))
  expect canvas.width == F64(width) and canvas.height >= least_height
}

test "in a tall window the eye is above the brain, and the fish is still the right way up" {
  set_time_limit(10m)
  tab = open_world(390, 800, is_touch: each(false, true))
  expect not tab.overflows_horizontally(css("html"))
  expect tab.texts(css(".name")) == ["Eye", "Optic nerve", "Brain"]
  expect tab.bounding_box(css(".name", text: "Eye")).y + 150
    < tab.bounding_box(css(".name", text: "Brain")).y

  // The fish's chin is on the right of the screen, which is now the world's y.
  expect brightness(tab, anatomy.in_eye(vec2(0.15, 0.62))) > 180
  expect brightness(tab, anatomy.in_eye(vec2(0.62, 0.15))) < 100
}

test "on a phone, however it's held, Undo is in view beside Grow" {
  set_time_limit(10m)
  tab = open_page(each(false, true))
  for (short, long) in [(320, 568), (375, 667), (390, 844), (430, 932)] {
    for (width, height) in [(short, long), (long, short)] {
      tab.resize(width, height)
      (grow, button) = (tab.bounding_box("Regrow"), tab.bounding_box("Undo"))
      expect 0 <= button.x - (grow.x + grow.width) < 5 and (button.y - grow.y).abs() < 2
      expect grow.x >= 0 and button.x + button.width <= F64(width)
      expect button.y >= 0 and button.y + button.height <= F64(height)
    }
  }
}

test "on a touch screen, a tap low on Cut or Heal chooses it, and keeps the fibers" {
  set_time_limit(10m)
  tab = open_undrawn(390, 800, is_touch: true)
  tab.click("Regrow")
  wait(1s)
  choose(tab, "Pause")
  paused = counts(tab)
  expect paused.growing > 0
  for tool in ["Cut", "Heal"] {
    reveal_control(tab, tool)
    tap_inside_bottom_edge(tab, tool)
    expect is_chosen(tab, tool) and counts(tab) == paused
  }
}

test "on a touch screen the sheet is still large, and the nerve's name is clear of it" {
  set_time_limit(10m)
  (width, height, least) = each((390, 800, 235.0), (800, 390, 165.0))
  tab = open_world(width, height, is_touch: true)

  // The sheet is at least 77 cells across, whichever way it's measured.
  (top, bottom) = (on_canvas(tab, vec2(128, 6.5)), on_canvas(tab, vec2(128, 83.5)))
  expect max(bottom.0 - top.0, bottom.1 - top.1) >= least
  expect not covers_tissue(tab, tab.bounding_box(css(".name", text: "Optic nerve")))
}

test "every caption fits, and the names on the picture are clear of it" {
  set_time_limit(20m)
  (width, height) = each((390, 800), (800, 390), (1100, 700), (320, 568))
  tab = open_undrawn(width, height, is_touch: each(false, true))
  for control in Experiment.all.map(experiment => experiment.label)
      + ["Room 1", "Half removed"]
      + ["Half an eye", "Turn", "Untouched", "Half an eye", "Turned", "Doubled"] {
    choose(tab, control)
    wait(100ms)
    expect_tidy(tab, width, height)
  }
}

test "the words about another Room fit, with any tab open" {
  set_time_limit(10m)
  tab = open_undrawn(is_touch: each(false, true))
  choose(tab, "Room 1")
  play_for(tab, 1s)
  for (width, height) in [(320, 568), (390, 800), (641, 360), (800, 390), (1100, 700)] {
    tab.resize(width, height)
    wait(100ms)
    for control in ["Pen", "Cut", "Room 3", "Room 1"] {
      choose(tab, control)
      expect speaks_of_another_room(tab)
      expect_tidy(tab, width, height)
    }
  }
}

test "a tooltip doesn't hide Grow, or keep the pointer from the control under it" {
  set_time_limit(10m)
  tab = open_tab("/")
  tab.resize(390, 800)
  tab.hover("Turn")
  wait(1s)
  tip = tab.bounding_box(role(:tooltip))
  expect tip.overlaps(tab.bounding_box("Lesion")) and not tip.overlaps(tab.bounding_box("Regrow"))
  tab.click("Lesion")
  expect is_chosen(tab, "Lesion")

  tab.hover(css("dt", text: "In order"))
  wait(1s)
  expect tab.has_text(role(:tooltip), "neighbors in the eye")
}
