import shading { Vec2, vec2 }
import test_tabs { BrowserTab, TestColor, css, open_blank_tab, open_tab, wait }
import ./draw/viewport { Viewport }
import ./rules/anatomy
import ./rules/census { Census }

with test_tabs

fn open_world(width: Int = 800, height: Int = 600) -> BrowserTab {
  tab = open_blank_tab()
  tab.add_gpu()
  tab.resize(width, height)
  tab.set_frame_rate(10)
  tab.visit("/")
  wait(300ms)
  tab
}

// The color that's drawn at a point of the world.
fn color_at(tab: BrowserTab, at: Vec2) -> TestColor {
  box = tab.bounding_box(css("canvas"))
  uv = Viewport(F32(box.width), F32(box.height)).to_canvas(at).to_f64()
  tab.color_at(css("canvas"), uv.x * box.width, uv.y * box.height)
}

// This runs from 0 to 255.
fn brightness(tab: BrowserTab, at: Vec2) -> Int {
  color = color_at(tab, at)
  max(color.r, max(color.g, color.b))
}

test "a browser with no GPU is told so" {
  expect open_tab("/").is_visible("This page needs WebGPU.")
}

test "the sheet is stained by its gradients" {
  tab = open_world()
  front = color_at(tab, anatomy.proper_spot(vec2(-0.8, 0)))
  back = color_at(tab, anatomy.proper_spot(vec2(0.8, 0)))
  expect front.g > front.r + 10 and back.r > back.g + 10
  expect brightness(tab, vec2(75, 5)) < 25
}

// Addresses in the first slide.
const fish_body: Vec2 = vec2(0.18, 0.08)
const open_water: Vec2 = vec2(0.18, 0.75)

test "the eye is shown a fish, inside its iris" {
  tab = open_world()
  expect brightness(tab, anatomy.in_eye(fish_body)) > 180
  expect brightness(tab, anatomy.in_eye(open_water)) < 100
  expect brightness(tab, anatomy.in_eye(vec2(-1.06, 0))) > 45
}

// Lets the world run on quickly, by not drawing it. Changing the window's size by a pixel then has
// the page draw the trails that were missed.
fn skip(tab: BrowserTab, time: Duration) {
  tab.set_gpu_drawing(false)
  wait(time)
  tab.set_gpu_drawing(true)
  window = tab.bounding_box(css("html"))
  tab.resize(window.width.to_int_clamped() + 1, window.height.to_int_clamped())
  wait(700ms)
}

// The brightness along a line. A thin trail or a speck changes the most, but not the median.
data Levels { median: Int, most: Int }

fn levels_below(tab: BrowserTab, top: Vec2, length: F32 = 3) -> Levels {
  levels = List.filled_by(15, k => brightness(tab, top + vec2(0, F32(k) * length / 15))).sorted()
  Levels { median: levels[7], most: levels[14] }
}

fn counts(tab: BrowserTab) -> Census {
  expect tab.texts(css("dt")) == ["Growing", "In place", "Elsewhere", "Withered"]
  shown = tab.texts(css("dd"))
    .map(text => text.replace(",", "").to_int() else panic("{text} isn't a count"))
  Census { growing: shown[0], in_place: shown[1], elsewhere: shown[2], withered: shown[3] }
}

const above_nerve: Vec2 = vec2(84, 40)

test "tips stream down the nerve and leave trails, and then the fish appears on the sheet" {
  set_time_limit(3m)
  tab = open_world()
  expect levels_below(tab, above_nerve, 6).most < 40

  skip(tab, 8s)
  expect levels_below(tab, above_nerve, 6).most > 230
  expect levels_below(tab, anatomy.proper_spot(fish_body)).median < 150

  skip(tab, 36s)
  expect levels_below(tab, above_nerve, 6).median > 60
  expect levels_below(tab, anatomy.proper_spot(fish_body)).median > 200
  expect levels_below(tab, anatomy.proper_spot(open_water)).median < 100
  census = counts(tab)
  expect census.in_place > 4950 and census.in_place + census.elsewhere == 5000
}

test "on half a sheet, the fish is squeezed into the half that's left" {
  set_time_limit(3m)
  tab = open_world()
  tab.click("Half removed")
  tab.click("Fast")
  expect tab.has_text(css("hgroup p"), "Half the fibers have lost their match.")
  skip(tab, 15s)
  expect levels_below(tab, anatomy.proper_spot(fish_body)).most < 25
  expect levels_below(tab, anatomy.proper_spot(vec2(-0.22, 0.1))).median > 200
  expect counts(tab).elsewhere > 4000
}

test "pausing stops the growth, and regrowing starts it again from the beginning" {
  set_time_limit(2m)
  tab = open_world()
  tab.set_gpu_drawing(false)
  wait(3s)
  tab.click("Pause")
  paused = counts(tab)
  wait(1s)
  expect counts(tab) == paused
  tab.click("Regrow")
  wait(1s)
  expect 0 < counts(tab).growing < paused.growing / 4
}
