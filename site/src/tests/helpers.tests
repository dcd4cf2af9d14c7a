// What the page's tests share. A helper that only one file needs is at the top of that file.
//
// The GPU is drawn in software here, so each test that opens it asks for more time.
import shading { Vec2, vec2 }
import test_tabs { BoundingBox, BrowserTab, TestColor, css, open_blank_tab, role, wait }
import ../draw/viewport { Viewport }
import ../rules/census { Census }

// Opening the page

pub fn open_world(width: Int = 800, height: Int = 600, is_touch: Bool = false) -> BrowserTab {
  tab = open_blank_tab()
  tab.add_gpu()
  if is_touch { tab.add_touch_screen() }
  tab.resize(width, height)
  tab.set_frame_rate(10)
  tab.visit("/")
  wait(300ms)
  tab
}

// With no GPU, the page has all of its words and controls, but no picture.
pub fn open_page(is_touch: Bool) -> BrowserTab {
  tab = open_blank_tab()
  if is_touch { tab.add_touch_screen() }
  tab.visit("/")
  tab
}

// This is much quicker, for a test that only reads the page's words.
pub fn open_undrawn(width: Int = 800, height: Int = 600, is_touch: Bool = false) -> BrowserTab {
  tab = open_world(width, height, is_touch: is_touch)
  tab.set_gpu_drawing(false)
  tab
}

pub fn open_paused() -> BrowserTab {
  tab = open_undrawn()
  choose(tab, "Pause")
  tab
}

// Working the controls

// Opens the control's group, if it's behind a tab.
pub fn reveal_control(tab: BrowserTab, control: Str) {
  for group in ["Eye", "Sheet", "Growth"] {
    if not tab.is_visible(control) { tab.click(role(:tab, group)) }
  }
}

pub fn choose(tab: BrowserTab, control: Str) {
  reveal_control(tab, control)
  tab.click(control)
}

pub fn undo(tab: BrowserTab) {
  tab.click("Undo")
  wait(200ms)
}

// Letting time pass

// Lets the world run on quickly, by not drawing it. Changing the window's size by a pixel then has
// the page draw the trails that were missed.
pub fn skip(tab: BrowserTab, time: Duration) {
  tab.set_gpu_drawing(false)
  wait(time)
  tab.set_gpu_drawing(true)
  window = tab.bounding_box(css("html"))
  tab.resize(window.width.to_int_clamped() + 1, window.height.to_int_clamped())
  wait(700ms)
}

pub fn play_for(tab: BrowserTab, time: Duration) {
  choose(tab, "Play")
  wait(time)
  choose(tab, "Pause")
}

pub fn finish_growth(tab: BrowserTab) -> Census {
  choose(tab, "Fast")
  wait(1s)
  while counts(tab).growing > 0 { wait(1s) }
  counts(tab)
}

// Pointing and painting

// This is clear of the eye, the nerve and the sheet.
pub const background: Vec2 = vec2(70, 5)

pub fn as_drawn(tab: BrowserTab) -> Viewport {
  sizes = ["width", "height"].map(
    name => tab.attribute(css("canvas"), name)?.to_int() else panic("no {name}")
  )
  Viewport(F32(sizes[0]), F32(sizes[1]))
}

// The canvas's pixel for a point of the world.
pub fn on_canvas(tab: BrowserTab, at: Vec2) -> (F64, F64) {
  box = tab.bounding_box(css("canvas"))
  uv = as_drawn(tab).to_canvas(at).to_f64()
  (uv.x * box.width, uv.y * box.height)
}

pub fn point_at(tab: BrowserTab, at: Vec2) {
  (x, y) = on_canvas(tab, at)
  tab.point_at(css("canvas"), x, y)
}

// Then no fiber is traced, and the brush's ring is out of the way.
pub fn point_at_nothing(tab: BrowserTab) { point_at(tab, background) }

pub fn drag(tab: BrowserTab, from: Vec2, to: Vec2) {
  point_at(tab, from)
  tab.pointer_down()
  point_at(tab, to)
  tab.pointer_up()
  wait(200ms)
}

pub fn put_finger(tab: BrowserTab, at: Vec2, finger: Int = 1) {
  (x, y) = on_canvas(tab, at)
  tab.finger_down(css("canvas"), x, y, finger: finger)
}

pub fn slide_finger(tab: BrowserTab, to: Vec2, finger: Int = 1) {
  (x, y) = on_canvas(tab, to)
  tab.finger_move(css("canvas"), x, y, finger: finger)
}

pub fn swipe(tab: BrowserTab, from: Vec2, to: Vec2) {
  put_finger(tab, from)
  if from != to { slide_finger(tab, to) }
  tab.finger_up()
  wait(200ms)
}

pub fn paint_wall(tab: BrowserTab, at: Vec2) { drag(tab, at - vec2(0, 2), at + vec2(0, 2)) }

// Reading the words

pub fn is_chosen(tab: BrowserTab, control: Str) -> Bool {
  reveal_control(tab, control)
  tab.attribute(control, "aria-pressed") == "true"
}

pub fn counts(tab: BrowserTab) -> Census {
  expect tab.texts(css("dt")) == ["Growing", "In place", "Elsewhere", "Withered", "In order"]
  shown = tab.texts(css("dd"))[..4]
    .map(text => text.replace(",", "").to_int() else panic("{text} isn't a count"))
  Census { growing: shown[0], in_place: shown[1], elsewhere: shown[2], withered: shown[3] }
}

pub fn in_order(tab: BrowserTab) -> Text { tab.texts(css("dd"))[4] }

pub fn caption_of(tab: BrowserTab) -> Text { tab.texts(css("hgroup p"))[0] }

pub fn speaks_of_another_room(tab: BrowserTab) -> Bool {
  caption_of(tab).contains("another Room") and caption_of(tab).contains("Regrow")
}

pub fn chosen_room(tab: BrowserTab) -> List<Text> {
  reveal_control(tab, "Avoid crowds")
  tab.texts(css(".rooms [aria-pressed=true]"))
}

// Reading the picture

// Addresses in the first slide.
pub const fish_body: Vec2 = vec2(0.18, 0.08)
pub const open_water: Vec2 = vec2(0.18, 0.75)

pub const above_nerve: Vec2 = vec2(84, 40)

// On the sheet, the thickest trails stay under the first level, and the picture is over the second.
pub const only_trails = 150
pub const lit = 200

pub fn color_at(tab: BrowserTab, at: Vec2) -> TestColor {
  (x, y) = on_canvas(tab, at)
  tab.color_at(css("canvas"), x, y)
}

// This runs from 0 to 255.
pub fn brightness(tab: BrowserTab, at: Vec2) -> Int {
  color = color_at(tab, at)
  max(color.r, max(color.g, color.b))
}

// The brightness along a line. A thin trail or a speck changes the most, but not the median.
pub data Levels { median: Int, most: Int }

pub fn levels_below(tab: BrowserTab, top: Vec2, length: F32 = 3) -> Levels {
  levels = List.filled_by(15, k => brightness(tab, top + vec2(0, F32(k) * length / 15))).sorted()
  Levels { median: levels[7], most: levels[14] }
}

pub fn has_wall(tab: BrowserTab, at: Vec2) -> Bool {
  levels_below(tab, at - vec2(0, 0.3), 0.6).median > 100
}

// A scar is gray all over, where living cells have color, or the dark between them.
pub fn is_dead(tab: BrowserTab, at: Vec2) -> Bool {
  List.filled_by(8, k => color_at(tab, at + vec2(F32(k) * 0.3 - 1, 0))).all(color => {
    30 < color.g < 100 and (color.r - color.g).abs() < 6 and (color.b - color.g).abs() < 6
  })
}

// Checking the layout

fn is_inside(box: BoundingBox, frame: BoundingBox) -> Bool {
  frame.x <= box.x
    and box.x + box.width <= frame.x + frame.width
    and frame.y <= box.y
    and box.y + box.height <= frame.y + frame.height
}

// Nothing scrolls, and all of the words are in the window, whole and clear of each other. Each
// control is inside its tray.
pub fn expect_tidy(tab: BrowserTab, width: Int, height: Int) {
  expect tab.bounding_box(css("main")).height == F64(height)
  expect not tab.overflows_horizontally(css("html"))
  words = tab.bounding_boxes(css("h1, h2, hgroup span, dt, dd, .name, button, label, .rooms span"))
    .filter(box => box.width > 0)
  expect words.size > 15
  for k, box in words {
    expect box.x >= 0 and box.x + box.width <= F64(width)
    expect box.y >= 0 and box.y + box.height <= F64(height)
    for other in words[..k] { expect not box.overlaps(other) }
  }

  trays = tab.bounding_boxes(css(".choices"))
  for control in tab.bounding_boxes(css(".choices > *")) {
    expect trays.any(tray => is_inside(control, tray))
  }
}
