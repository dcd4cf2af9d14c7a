import random
import shading { Vec2, vec2 }
import ./anatomy
import ./helpers { counts, dab, downward, grow_out, scattered, stroke_near }
import ./lattice

const middle: Vec2 = anatomy.sheet_center

test "altering the tissue clears the fibers, and the next nerve grows on what was prepared" {
  var lab = Lab()
  lab.handle(:grow)
  lab.handle(:alter(each(Tool.barrier, Tool.cut), dab(middle)))
  expect lab.specimen.growth is none

  lab.handle(:grow)
  growth = lab.specimen.growth else panic("it should be growing")
  expect growth.wiring.capacities[lattice.cell_near(middle)] == 0
}

test "a stroke clears the fibers just if it leaves a mark" {
  nudge = Stroke { from: middle, to: middle + vec2(0.1, 0) }
  astray = Stroke { from: vec2(60, 5), to: vec2(70, 5) }
  cases: List<(Experiment, Tool, Stroke, Bool)> = [
    (:untouched, :barrier, astray, true),
    (:untouched, :barrier, Stroke { from: vec2(60, -9), to: vec2(70, -9) }, false),
    (:untouched, :barrier, Stroke { from: vec2(60, -2), to: vec2(70, -2) }, false),
    (:untouched, :barrier, downward(57, top: 40, bottom: 50), false),
    (:graft, :smear, nudge, true),
    (:graft, :smear, dab(middle), false),
    (:graft, :smear, astray, false),
    (:half, :cut, dab(middle), true),
    (:half, :cut, Stroke { from: middle + vec2(9, 0), to: middle + vec2(20, 0) }, false),
    (:half, :cut, astray, false),
    (:half, :heal, dab(middle), true),
    (:scars, :heal, dab(middle), true),
    (:graft, :heal, dab(middle), true),
    (:untouched, :heal, dab(middle), false),
  ]

  for (experiment, tool, stroke, leaves_mark) in cases {
    var lab = Lab()
    lab.handle(:run(experiment))
    lab.handle(:alter(tool, stroke))
    expect (lab.specimen.growth is none) == leaves_mark
    expect lab.specimen.experiment == if leaves_mark { none } else { experiment }
  }
}

test "a barrier that's healed by the edge of the ring leaves no trace" {
  beside = middle + vec2(5.5, 0)
  var lab = Lab()
  lab.handle(:alter(:barrier, dab(middle)))
  lab.handle(:alter(:heal, dab(beside)))
  expect lab.specimen.tissue.capacities(2) == Tissue().capacities(2)
  expect lab.specimen.tissue.patches[lattice.cell_near(middle)].barrier < -3.99
}

test "what the eye is shown makes no difference to how the fibers grow" {
  var watching = Lab(), doodling = Lab()
  watching.handle(:run(:scars))
  doodling.handle(:run(:scars))
  doodling.handle(:doodle(Stroke { from: anatomy.eye_center, to: middle }))
  watching.advance(10, true, 2)
  doodling.advance(10, true, 2)
  expect watching.specimen.growth == doodling.specimen.growth
}

test "no slide disturbs a nerve that has begun to connect" {
  set_time_limit(60s)
  var lab = Lab()
  lab.handle(:grow)
  lab.advance(12, true, 2)
  before = copy lab.specimen.growth
  expect before is some(growth) and growth.wiring.loads.sum() > 0
  for slide in Slide.all {
    lab.handle(:show(slide))
    expect lab.sight.slide == slide and lab.specimen.growth == before
  }
}

// All that the student can see of the eye and the sheet, and that their future depends on.
data Observed {
  tissue: Tissue,
  eye: Eye,
  experiment: Experiment?,
  operation: Operation?,
  growth: Growth?,
  progress: F32,
}

fn observe(lab: Lab) -> Observed {
  Observed {
    tissue: lab.specimen.tissue,
    eye: lab.specimen.eye,
    experiment: lab.specimen.experiment,
    operation: lab.specimen.operation,
    growth: lab.specimen.growth,
    progress: lab.specimen.progress,
  }
}

test "a growth that's brought back carries on as if it had never been away" {
  set_time_limit(60s)
  var lab = Lab()
  lab.handle(:run(:graft))
  lab.advance(10.01, true, 2)
  var undisturbed = copy lab
  lab.handle(
    each(Request.grow, Request.run(:half), Request.operate(:half), Request.alter(:cut, dab(middle)))
  )
  lab.advance(0.51, true, 2)
  edition = lab.edition
  lab.handle(:undo)
  expect observe(lab) == observe(undisturbed) and lab.edition > edition

  lab.advance(1, true, 2)
  undisturbed.advance(1, true, 2)
  expect observe(lab) == observe(undisturbed)
}

test "the opening growth is no step, and nor is a slide or a stroke that changes nothing" {
  var lab = Lab()
  for request in [
    Request.show(:fish),
    :begin_drag,
    :alter(:smear, dab(middle)),
    :alter(:heal, dab(middle)),
  ] {
    lab.handle(request)
    expect lab.specimen.growth is not none and not lab.can_undo()
  }

  dot = dab(anatomy.eye_center)
  for request in [Request.doodle(dot), :begin_drag, :doodle(dot), :undo] { lab.handle(request) }
  expect lab.sight == Lab().sight and not lab.can_undo()
}

test "Blank is a step if it wipes a doodle" {
  var lab = Lab()
  lab.handle(:doodle(dab(anatomy.eye_center)))
  doodled = copy lab.sight
  for request in [Request.show(:blank), :show(:blank), :undo] { lab.handle(request) }
  expect lab.sight == doodled
}

test "Grow in the middle of a drag is a step of its own, and so is the rest of the drag" {
  var lab = Lab()
  for request in [Request.begin_drag, :alter(:barrier, dab(middle)), :grow] { lab.handle(request) }
  before = observe(lab)
  for request in [Request.alter(:cut, dab(middle)), :undo] { lab.handle(request) }
  expect observe(lab) == before
}

// A drag goes through some points. There are few, so that it often changes nothing.
type Deed =
  | grow
  | run(Experiment)
  | operate(Operation)
  | show(Slide)
  | paint(Tool, [u8; 3])
  | draw([u8; 3])
  | treat(kills: Bool, points: [u8; 3])
  | turn(is_upright: Bool)
  | wait
  | undo

fn drag_through(points: [u8], start: Vec2) -> List<Stroke> {
  spots = points.map(point => start + vec2(F32(point % 3), F32(point / 3 % 2)) * 9)
  List.filled_by(spots.size - 1, k => Stroke { from: spots[k], to: spots[k + 1] })
}

fn perform(edit lab: Lab, deed: Deed) {
  if deed is :paint(_, _) | :draw(_) | :treat(_, _) { lab.handle(:begin_drag) }
  match deed {
    :grow => lab.handle(:grow)
    :run(experiment) => lab.handle(:run(experiment))
    :operate(operation) => lab.handle(:operate(operation))
    :show(slide) => lab.handle(:show(slide))
    :paint(tool, points) => for stroke in drag_through(points, middle) {
      lab.handle(:alter(tool, stroke))
    }
    :draw(points) => for stroke in drag_through(points, anatomy.eye_center) {
      lab.handle(:doodle(stroke))
    }
    :treat(kills, points) => for stroke in drag_through(points, anatomy.eye_center - vec2(9, 0)) {
      lab.handle(if kills { :lesion(stroke) } else { :revive(stroke) })
    }
    :turn(is_upright) => lab.handle(:turn(is_upright))
    :wait => lab.advance(0.05, true, 2)
    :undo => lab.handle(:undo)
  }
}

// What the whole Lab showed before a deed. `was_shown` means that the deed was a slide or a doodle.
data Memory { was_shown: Bool, sight: Sight, observed: Observed }

// The model has a Memory of each deed that was a step, however many.
test "Undo takes back each of the last ten steps in turn, and no more" (deeds: [Deed; 20]) {
  set_time_limit(120s)
  var lab = Lab(), deepest = 0
  var model = List<Memory>()
  for deed in deeds + List.filled(11, Deed.undo) {
    var (sight, observed) = (lab.sight, observe(lab))
    perform(edit lab, deed)
    if deed is :undo {
      if model.size > deepest - 10 and model.pop() is some(memory) {
        if memory.was_shown { sight = memory.sight } else { observed = memory.observed }
      }

      expect lab.sight == sight and observe(lab) == observed
    } else if deed is :grow | :run(_) | :operate(_)
        or lab.sight != sight
        or (lab.specimen.tissue, lab.specimen.eye) != (observed.tissue, observed.eye) {
      model.push(Memory { was_shown: deed is :show(_) | :draw(_), sight, observed })
    }

    if lab.specimen.growth is some(growth) {
      expect growth.eye == lab.specimen.eye and growth.tissue == lab.specimen.tissue
    }

    deepest = max(deepest, model.size)
    expect lab.can_undo() == (model.size > max(deepest - 10, 0))
  }
}

// A drag from the top of the world to the bottom, in some equal movements.
fn drag_down(edit lab: Lab, tool: Tool, x: F32, movements: Int = 1) {
  lab.handle(:begin_drag)
  ys = List.filled_by(movements + 1, k => 1 + F32(k) * 88 / F32(movements))
  for k in 0..movements {
    lab.handle(:alter(tool, downward(x, top: ys[k], bottom: ys[k + 1])))
  }
}

test "a wall that has passed inside Heal's ring is gone, however Heal is dragged" {
  set_time_limit(120s)
  x: F32 = each(73, 110)
  var lab = Lab()
  drag_down(edit lab, :barrier, x)
  drag_down(edit lab, :heal, x + 6.3, movements: each(1, 8, 88))
  grow_out(edit lab, [:grow])
  expect counts(lab).withered == 0 and counts(lab).in_place >= 4950
  expect lab.specimen.tissue == Tissue()
}

const untouched_places: List<Size> = Tissue().capacities(1)

// Whether there's work for Barrier, Cut or Heal within some distance of a stroke.
fn has_work(tissue: Tissue, tool: Tool, stroke: Stroke, radius: F32) -> Bool {
  places = tissue.capacities(1)
  for cell, patch in tissue.patches {
    is_wanting = match tool {
      :barrier => not patch.is_barrier()
      :cut => places[cell] > 0
      else => patch.is_barrier() or places[cell] < untouched_places[cell]
    }

    if is_wanting and stroke.distance_to(lattice.center(cell)) < radius { return true }
  }

  false
}

test "a stroke is a step if it has work to do inside its ring, and no step if it has none" (
  seed: u32,
) {
  set_time_limit(120s)
  var rng = random.new(seed), lab = Lab()
  lab.handle(:run([Experiment.untouched, :half, :scars][rng.below(3)]))
  spot = scattered(edit rng, middle, 35)
  for _ in 0..6 {
    // Heal fades out toward its ring, so only the middle of that is sure to do its work.
    (tool, sure, most) =
      [(Tool.barrier, F32(1.19), F32(1.21)), (:cut, 3.99, 4.01), (:heal, 4.8, 8.5)][rng.below(3)]
    stroke = stroke_near(edit rng, scattered(edit rng, spot, 7), 1)
    before = copy lab
    lab.handle(:alter(tool, stroke))
    if not has_work(before.specimen.tissue, tool, stroke, most) { expect lab == before }
    if has_work(before.specimen.tissue, tool, stroke, sure) {
      expect lab.specimen.growth is none
        and lab.specimen.tissue != before.specimen.tissue
        and lab.can_undo()
    }
  }
}
