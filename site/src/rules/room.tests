import ./anatomy
import ./census { Census }
import ./experiments { Experiment }
import ./eye { Eye }
import ./growth { Growth }
import ./helpers { counts, dab, grow_out, in_order, nerve }
import ./lab { Lab }
import ./painting
import ./sampling
import ./senses
import ./tissue { Tissue }

fn landed(lab: Lab) -> Int { nerve(lab).wiring.loads.sum() }

// Whether every fiber that had landed or withered is just as it was.
fn keeps_settled(lab: Lab, earlier: Lab) -> Bool {
  for id, fiber in nerve(earlier).fibers {
    if fiber.stage is :landed(_) | :withered and nerve(lab).fibers[id] != fiber { return false }
  }

  true
}

test "at Room 2, half a sheet gives known counts" {
  set_time_limit(120s)
  var lab = Lab()
  grow_out(edit lab, [:run(:half)], room: 2)
  expect counts(lab) == Census { in_place: 258, elsewhere: 4593, withered: 149 }
}

test "at Room 1 the map spreads, and without Avoid crowds a tenth of it withers" {
  set_time_limit(120s)
  var lab = Lab()
  grow_out(edit lab, [:grow], room: 1)
  expect counts(lab).withered <= 50 and 3100 <= counts(lab).in_place <= 3500
  expect nerve(lab).wiring.loads.max() == 1

  grow_out(edit lab, [:grow], avoids_crowds: false, room: 1)
  expect 450 <= counts(lab).withered <= 650
}

test "half a sheet is too small at Room 1, and more room afterward brings no fiber back" {
  set_time_limit(120s)
  var lab = Lab()
  grow_out(edit lab, [:run(:half)], room: 1)
  expect 2100 <= counts(lab).withered <= 2200

  before = copy lab
  lab.advance(5, true, 3)
  expect nerve(lab).fibers == nerve(before).fibers and in_order(lab) == in_order(before)
}

test "half a sheet is squeezed less at Room 3" {
  set_time_limit(120s)
  var lab = Lab()
  grow_out(edit lab, [:run(:half)], room: 3)
  expect 1350 <= counts(lab).in_place <= 1650 and counts(lab).withered <= 200
  expect nerve(lab).wiring.loads.max() == 3
}

test "more room in mid-growth saves the tips that are searching, and moves no connection" {
  set_time_limit(120s)
  var lab = Lab()
  lab.handle(:run(:half))
  lab.advance(35, true, 1)
  expect 2800 <= landed(lab) <= 2900 and 2100 <= counts(lab).growing <= 2200

  before = copy lab
  lab.advance(0, true, 3)
  expect lab == before
  grow_out(edit lab, [], room: 3)
  expect counts(lab).withered <= 150 and keeps_settled(lab, before)
}

test "a doubled eye loses fibers and order at Room 1, and neither at Room 3" {
  set_time_limit(120s)
  var lab = Lab()
  grow_out(edit lab, [:operate(:doubled)], room: 1)
  expect 350 <= counts(lab).withered <= 500
  expect in_order(lab) is some(55..=68)

  grow_out(edit lab, [:grow], room: 3)
  expect counts(lab).withered == 0 and counts(lab).in_place >= 4950
  expect in_order(lab) is some(99..=100)
}

test "less room in mid-growth evicts nobody, and only the empty places take another fiber" {
  set_time_limit(120s)
  var lab = Lab()
  lab.handle(:run(:half))
  lab.advance(22, true, 3)
  before = copy lab
  held = nerve(before).wiring.loads
  expect held.has(2) and held.has(3) and counts(lab).growing > 1000

  grow_out(edit lab, [], room: 1)
  expect keeps_settled(lab, before) and landed(lab) > landed(before) + 500
  for place, load in nerve(lab).wiring.loads {
    expect if held[place] > 0 { load == held[place] } else { load <= 1 }
  }
}

test "a growth that Undo brings back keeps its connections, and goes on at the room that's chosen" {
  set_time_limit(120s)
  (earlier, later): (Room, Room) = each((1, 3), (3, 1))
  var lab = Lab()
  lab.handle(:operate(:doubled))
  lab.advance(16, true, earlier)
  var undisturbed = copy lab
  lab.handle(:grow)
  lab.advance(1, true, later)
  lab.handle(:undo)
  expect lab.specimen.growth == undisturbed.specimen.growth

  lab.advance(1, true, later)
  undisturbed.advance(1, true, later)
  expect lab.specimen.growth == undisturbed.specimen.growth and nerve(lab).room == later
}

// At Room 1 even an untouched map spreads, so a fiber may be a fifth of the map's radius astray.
test "the other experiments do what their captions say at Rooms 1 and 3, within a minute" {
  set_time_limit(120s)
  experiment = each(Experiment.all.filter(experiment => experiment != :half))
  var lab = Lab()
  grow_out(edit lab, [:run(experiment)], room: each(1, 3))
  misses = nerve(lab).fibers
    .filter(fiber => fiber.stage is :landed(_))
    .map(
      fiber => sampling.chemicals_at(lab.specimen.tissue, fiber.tip.position()) - fiber.address()
    )
  astray = misses.count(miss => miss.length() > 0.2)
  expect misses.size > 4600 and nerve(lab).time < 60
  match experiment {
    :knockout => expect misses.count(miss => miss.x.abs() > 0.2) < 10 and astray > 3500
    :scars => expect 250 < astray < 500
    :graft | :mirror => expect astray < 450
    else => expect astray < 100
  }
}

// Steep gradients draw the fibers together, so that a few of them are crowded.
fn funnel() -> Growth {
  var tissue = Tissue()
  tissue.regrade((_, levels) => levels * 5)
  painting.cut(edit tissue, dab(anatomy.sheet_center), 1)
  Growth(Eye(400), tissue, 1)
}

test "a tip senses a new vacancy beside it before another step is taken" {
  var growth = funnel()
  growth.set_room(1)
  while growth.wiring.loads.sum() < 20 { growth.step(true) }
  place = growth.wiring.loads.find(1) else panic("some have landed")
  for (room, level) in [(Room(2), F32(1)), (1, 0), (3, 1)] {
    growth.set_room(room)
    expect senses.sense(growth.tissue, growth.crowd, place).vacancy.level == level
  }
}

test "however the room is changed, a place only takes a fiber while it's under it" {
  set_time_limit(120s)
  rooms: [Room; 3] = [each(1, 2, 3), each(1, 2, 3), each(1, 2, 3)]
  var growth = funnel(), turn = 0
  while not growth.is_over() {
    (room, held) = (rooms[turn % 3], copy growth.wiring.loads)
    growth.set_room(room)
    for _ in 0..120 { growth.step(true) }
    for place, load in growth.wiring.loads {
      expect load == held[place] or held[place] < load <= room
      expect load == 0 or growth.tissue.patches[place].is_sheet()
    }

    turn += 1
  }

  expect growth.wiring.loads.max() == rooms.max() and growth.time < 61
}
