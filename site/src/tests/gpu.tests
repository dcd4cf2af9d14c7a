// A browser may have no GPU, or take it away for a while.
import shading { vec2 }
import test_tabs { open_tab, wait }
import ../rules/anatomy
import ./helpers {
  above_nerve, brightness, counts, drag, levels_below, open_water, open_world, skip,
}

with test_tabs

test "a browser with no GPU is told so" {
  expect open_tab("/").is_visible("This page needs WebGPU.")
}

test "the growth and its trails outlast a lost GPU" {
  set_time_limit(10m)
  tab = open_world()

  // By now the last tips have left the nerve, so only trails can color it.
  skip(tab, 14s)
  before = counts(tab).in_place
  tab.lose_gpu(missing_for: 1s)
  wait(2500ms)
  expect counts(tab).in_place > before
  expect levels_below(tab, above_nerve, 6).median > 60
}

test "the growth goes on if the GPU is lost, and comes back, while the tab is hidden" {
  set_time_limit(10m)
  tab = open_world()
  before = counts(tab).growing
  tab.hide()
  tab.lose_gpu(missing_for: 1s)
  wait(5s)
  tab.show()
  wait(500ms)
  expect counts(tab).growing > before
}

test "a barrier and a doodle are drawn again, however a lost GPU and a hidden tab overlap" {
  set_time_limit(20m)
  tab = open_world()
  (wall, line) = (anatomy.sheet_center, anatomy.in_eye(open_water))
  for middle in [wall, line] { drag(tab, middle - vec2(0, 5), middle + vec2(0, 5)) }

  tab.set_frame_rate(1)
  for missing_for in [0s, 3s] {
    for hidden_for in [0s, 3s, 5s] {
      tab.hide()
      tab.lose_gpu(missing_for: missing_for)
      wait(hidden_for)
      tab.show()
      wait(6s - hidden_for)
      expect brightness(tab, wall) > 100 and levels_below(tab, line).most > 180
    }
  }
}
