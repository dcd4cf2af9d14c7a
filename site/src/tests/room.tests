// Choosing a Room, and what the page says of fibers that grew at another.
import random
import shading { vec2 }
import test_tabs { css, open_tab, role, wait }
import ../rules/anatomy
import ../rules/census { Census }
import ./helpers {
  caption_of, choose, chosen_room, counts, expect_tidy, finish_growth, in_order, is_chosen,
  levels_below, lit, open_paused, open_undrawn, paint_wall, play_for, skip, speaks_of_another_room,
  undo,
}

with test_tabs

test "choosing a Room is no step and ends no pause, and Regrow then spreads the map" {
  set_time_limit(10m)
  tab = open_paused()
  paused = counts(tab)
  expect chosen_room(tab) == ["2"]
  for room in ["3", "1"] {
    choose(tab, "Room {room}")
    wait(500ms)
    expect chosen_room(tab) == [room] and tab.is_disabled("Undo")
    expect is_chosen(tab, "Pause") and counts(tab) == paused
  }

  tab.click("Regrow")
  census = finish_growth(tab)
  expect census.withered <= 50 and 3100 <= census.in_place <= 3500
}

test "Grow, the experiments, the eyes, the tools and Undo all leave Room as it is" {
  set_time_limit(10m)
  tab = open_paused()
  choose(tab, "Room 1")
  for control in ["Regrow", "Half removed", "Doubled", "Turn", "Cut", "Grow"] {
    choose(tab, control)
    wait(100ms)
    expect chosen_room(tab) == ["1"]
  }

  paint_wall(tab, vec2(110, 45))
  expect counts(tab) == Census {} and chosen_room(tab) == ["1"]
  choose(tab, "Room 3")
  undo(tab)
  expect tab.is_visible("Regrow") and chosen_room(tab) == ["3"]
}

test "Room is chosen by keyboard alone, and outlasts a resize" {
  set_time_limit(10m)
  (width, height) = each((390, 800), (800, 390), (1100, 700))
  tab = open_tab("/")
  tab.resize(width, height)
  for _ in 0..50 {
    if tab.count(css(".rooms :focus")) > 0 { break }
    is_on_wrong_tab = tab.count(css("[role=tab]:focus")) > 0 and not tab.is_visible("Room")
    tab.press(if is_on_wrong_tab { "right" } else { "tab" })
  }

  for _ in 0..2 { tab.press("tab") }
  wait(1s)
  expect tab.has_text(role(:tooltip), "How many fibers each landing place takes")
  tab.press("space")
  expect chosen_room(tab) == ["3"]
  expect_tidy(tab, width, height)

  // The last three are the narrowest that show every control, in each of its styles.
  for (across, down) in [(800, 390), (390, 800), (1080, 700), (1200, 700), (1401, 700)] {
    tab.resize(across, down)
    expect chosen_room(tab) == ["3"]
    expect_tidy(tab, across, down)
  }
}

test "a finished map keeps its counts and its order at any other Room, and still shows the fish" {
  set_time_limit(20m)
  tab = open_paused()
  for control in ["Room 1", "Half removed"] { choose(tab, control) }
  census = finish_growth(tab)
  expect 2100 <= census.withered <= 2200 and caption_of(tab).contains("has too few places")

  order = in_order(tab)
  choose(tab, "Room 3")
  wait(1s)
  expect (counts(tab), in_order(tab)) == (census, order)
  expect speaks_of_another_room(tab)

  tab.click("Regrow")
  roomy = finish_growth(tab)
  expect caption_of(tab).contains("Crowding can squeeze the whole map")
  expect 1350 <= roomy.in_place <= 1650 and roomy.withered <= 200
  choose(tab, "Room 1")
  skip(tab, 1s)
  expect counts(tab) == roomy
  expect levels_below(tab, anatomy.proper_spot(vec2(-0.22, 0.1))).median > lit
}

test "tips that are jostling at Room 1 find places at Room 3, once the pause ends" {
  set_time_limit(10m)
  tab = open_paused()
  for control in ["Room 1", "Half removed"] { choose(tab, control) }
  wait(35s)
  choose(tab, "Pause")
  paused = counts(tab)
  expect 2800 <= paused.in_place + paused.elsewhere <= 2900 and 2100 <= paused.growing <= 2200

  choose(tab, "Room 3")
  wait(1s)
  expect counts(tab) == paused
  choose(tab, "Play")
  wait(200ms)
  expect counts(tab).growing < paused.growing - 1000
  expect finish_growth(tab).withered <= 150
}

test "a map that grew at Room 3 isn't passed off as Room 1's, even when Undo brings it back" {
  set_time_limit(20m)
  tab = open_undrawn(1100, 700)
  for control in ["Room 3", "Half removed"] { choose(tab, control) }
  (roomy, caption) = (finish_growth(tab), caption_of(tab))
  expect roomy.withered <= 200 and not speaks_of_another_room(tab)

  choose(tab, "Room 1")
  wait(200ms)
  expect counts(tab) == roomy and not caption_of(tab).contains("Room 1")
  expect speaks_of_another_room(tab)
  choose(tab, "Room 3")
  expect caption_of(tab) == caption

  for control in ["Regrow", "Room 1"] { choose(tab, control) }
  undo(tab)
  expect counts(tab) == roomy and speaks_of_another_room(tab)
  tab.click("Regrow")
  expect 2100 <= finish_growth(tab).withered <= 2200 and not speaks_of_another_room(tab)
  expect caption_of(tab).contains("At Room 1, what's left has too few places")
}

test "a Room that's only chosen in a pause leaves no mark, but two seconds at it do" {
  set_time_limit(10m)
  tab = open_undrawn(1100, 700)
  play_for(tab, 20s)
  for control in ["Room 3", "Room 2"] {
    choose(tab, control)
    wait(200ms)
  }

  play_for(tab, 1s)
  expect not speaks_of_another_room(tab)

  choose(tab, "Room 3")
  play_for(tab, 2s)
  choose(tab, "Room 2")
  expect speaks_of_another_room(tab)
  _ = finish_growth(tab)
  expect speaks_of_another_room(tab)
  paint_wall(tab, anatomy.sheet_center)
  expect counts(tab) == Census {} and not speaks_of_another_room(tab)
}

// The model has the Rooms at which the fibers on view have grown, and those of each earlier step.
test "whatever the student does, the page speaks of another Room just if the fibers grew at one" {
  set_time_limit(20m)
  tab = open_undrawn(1100, 700)
  var rng = random.new(each(1, 2)), room = 2, grown_at: List<Int>? = [2]
  var steps = List<List<Int>?>(), warnings = 0
  play_for(tab, 1s)
  for _ in 0..60 {
    match rng.below(8) {
      0..=2 => {
        room = 1 + rng.below(3)
        choose(tab, "Room {room}")
      }
      3 => {
        play_for(tab, 300ms)
        if edit grown_at is some(rooms) { rooms.push(room) }
      }
      4 => {
        steps.push(replace(edit grown_at, [room]))
        choose(tab, ["Half removed", "Scars", "Doubled", "Whole"][rng.below(4)])
        play_for(tab, 1s)
      }
      5 => {
        steps.push(grown_at.take())
        choose(tab, "Turn")
      }
      else => if not tab.is_disabled("Undo") {
        grown_at = steps.pop() else panic("there should be a step")
        undo(tab)
      }
    }

    wait(100ms)
    is_misleading = grown_at is some(rooms) and rooms.any(other => other != room)
    expect speaks_of_another_room(tab) == is_misleading
    if is_misleading {
      expect not caption_of(tab).contains("At Room") and not caption_of(tab).contains("squeeze")
      warnings += 1
    }
  }

  expect 5 <= warnings <= 55
}
