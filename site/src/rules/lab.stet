// The student's bench, which holds all of the world's state and carries out what they ask.
import shading { vec2 }
import ./anatomy
import ./experiments { Experiment }
import ./eye { Eye, Receptor, Treatment }
import ./growth { Growth }
import ./operations { Operation }
import ./room { Room }
import ./sight { Sight }
import ./slides { Slide }
import ./stroke { Stroke }
import ./tip
import ./tissue { Tissue }
import ./tools { EyeTool, Tool, counts_as_change }

pub const fiber_count = 5000

const most_steps = 10

// The strokes that follow a `begin_drag` make one step. A turn is clockwise on the screen, so it
// says whether the world is shown upright.
pub type Request =
  | grow
  | run(Experiment)
  | operate(Operation)
  | begin_drag
  | alter(Tool, Stroke)
  | lesion(Stroke)
  | revive(Stroke)
  | turn(is_upright: Bool)
  | show(Slide)
  | doodle(Stroke)
  | undo

// The eye, the sheet and the fibers between them. `operation` is none once the student has altered
// the eye by hand, as `experiment` is for the tissue. `growth` is none while one of those is being
// prepared, and `progress` is how much of its next step has passed.
pub type Specimen {
  pub readonly eye: Eye,
  pub readonly operation: Operation? = Operation.whole,
  pub readonly tissue: Tissue,
  pub readonly experiment: Experiment? = Experiment.untouched,
  pub readonly growth: Growth? = none,
  pub readonly progress: F32 = 0,
}
  claim @eye.cells.size == fiber_count
  // The fibers grow from the very eye that the student sees, and over the very tissue.
  claim if @growth is some(growth) {
    identical(growth.eye, @eye) and identical(growth.tissue, @tissue)
  }

// What one of the student's steps replaced, and Undo brings back.
pub type Step = sight(Sight) | specimen(Specimen)

// The part of the Lab that a step changes.
type Part = sight | specimen

fn Step.part(self) -> Part {
  match self {
    :sight(_) => :sight
    :specimen(_) => :specimen
  }
}

spec fn Step.fits_eye(self) -> Bool {
  :sight(sight) = self else return true
  sight.cell_count == fiber_count
}

// `edition` goes up whenever the eye or the tissue changes or the fibers are replaced, so that a
// drawing can tell when what it has kept is stale. It's also each new growth's random seed, so any
// change in when it goes up changes the maps. `is_mid_drag` means that the latest of the `steps` is
// a drag's, which its next stroke can join.
pub type Lab {
  pub readonly sight: Sight,
  pub readonly specimen: Specimen,
  pub readonly edition: Int = 0,
  pub readonly time: F64 = 0,
  pub readonly steps: List<Step> = [],
  pub readonly is_mid_drag: Bool = false,
}
  claim @sight.cell_count == fiber_count
  claim @steps.size <= 10
  claim every step in @steps { step.fits_eye() }

// A nerve is growing from the start, which is no step of the student's.
pub fn Lab.new() -> Lab {
  specimen = Specimen { eye: Eye(fiber_count), tissue: Tissue() }
  var lab = Lab { sight: Sight(fiber_count), specimen }
  lab.grow()
  lab
}

pub fn Lab.can_undo(self) -> Bool { not @steps.is_empty() }

// A nerve with no connections has set out, unless there's no cell alive to send one.
spec fn Specimen.has_new_nerve(self) -> Bool {
  if not @eye.has_living_cell() { return @growth is none }
  @growth is some(growth)
    and growth.grown_at.is_empty()
    and every landing in growth.wiring.places { landing is none }
}

// Whether the earlier nerve is still there, with every connection that it had.
pub spec fn Lab.keeps_wiring_of(self, earlier: Lab) -> Bool {
  before = earlier.specimen.growth else return @specimen.growth is none
  @specimen.growth is some(growth) and growth.wiring.keeps_connections_of(before.wiring)
}

// The cells within the radius are left alive or dead, and nothing else about any cell is changed.
// That costs the student their wiring and their chosen eye just if some cell wasn't so already.
spec fn Lab.has_treated(self, earlier: Lab, stroke: Stroke, radius: F32, is_alive: Bool) -> Bool {
  (before, after) = (earlier.specimen.eye.cells, @specimen.eye.cells)
  (every id, cell in before {
    is_touched = stroke.distance_to(anatomy.in_eye(cell.spot)) <= radius
    identical(after[id], if is_touched { Receptor { ..cell, is_alive } } else { cell })
  })
    and if every id, cell in before { after[id].is_alive == cell.is_alive } {
      identical(self, earlier)
    } else {
      @specimen.growth is none and @specimen.operation is none and @edition > earlier.edition
    }
}

// A stroke costs the student their wiring only if it gives them a different sheet.
spec fn Lab.has_painted(self, earlier: Lab, tool: Tool, stroke: Stroke) -> Bool {
  painted = tool.applied(earlier.specimen.tissue, stroke)
  if not counts_as_change(earlier.specimen.tissue, painted) { return identical(self, earlier) }
  identical(@specimen.tissue, painted) and @specimen.growth is none and @edition > earlier.edition
}

// On the screen, whose y runs down, each cell has gone a quarter turn clockwise, with its address
// and its lesion.
spec fn Lab.has_turned(self, earlier: Lab, is_upright: Bool) -> Bool {
  @specimen.growth is none
    and @specimen.operation is none
    and @edition > earlier.edition
    and every id, cell in earlier.specimen.eye.cells {
      (before, after) = (sight.on_screen(cell.spot, is_upright), @specimen.eye.cells[id])
      identical(sight.on_screen(after.spot, is_upright), vec2(-before.y, before.x))
        and identical(after, Receptor { ..cell, spot: after.spot })
    }
}

// The latest step is used up, and just what it replaced is back.
spec fn Lab.has_undone(self, earlier: Lab) -> Bool {
  latest = earlier.steps.last() else return identical(self, Lab { ..earlier, is_mid_drag: false })
  identical(@steps, earlier.steps[..earlier.steps.size - 1]) and match latest {
    :sight(sight) => identical(self, Lab { ..earlier, sight, steps: @steps, is_mid_drag: false })
    :specimen(specimen) => identical(@specimen, specimen)
      and identical((@sight, @time), (earlier.sight, earlier.time))
      and @edition > earlier.edition
  }
}

pub fn Lab.handle(edit self, request: Request) {
  // Only a slide, another stroke of the pen or Undo touches the student's doodle.
  claim request is :show(_) | :doodle(_) | :undo or identical(@sight, old @sight)

  // The sheet's experiments and tools leave the eye alone, and an operation leaves the sheet alone.
  spec earlier = old @specimen
  claim request is :operate(_) | :lesion(_) | :revive(_) | :turn(_) | :undo
    or identical((@specimen.eye, @specimen.operation), (earlier.eye, earlier.operation))
  claim request is :run(_) | :alter(_, _) | :undo
    or identical((@specimen.tissue, @specimen.experiment), (earlier.tissue, earlier.experiment))
  claim match request {
    // What the eye is shown makes no difference to anything else.
    :show(_) | :doodle(_) =>
      identical(self, Lab { ..old self, sight: @sight, steps: @steps, is_mid_drag: @is_mid_drag })
    :begin_drag => identical(self, Lab { ..old self, is_mid_drag: false })
    :undo => @has_undone(old self)
    :grow => if @specimen.eye.has_living_cell() {
      @specimen.has_new_nerve() and @edition > old @edition
    } else {
      identical(self, old self)
    }
    :run(_) => @specimen.has_new_nerve() and @edition > old @edition
    :operate(operation) => @specimen.has_new_nerve()
      and @edition > old @edition
      and identical(@specimen.eye, operation.prepare(fiber_count))
      and @specimen.operation == operation
    :lesion(stroke) => @has_treated(old self, stroke, 4, false)
    :revive(stroke) => @has_treated(old self, stroke, 8, true)
    :turn(is_upright) => @has_turned(old self, is_upright)
    :alter(tool, stroke) => @has_painted(old self, tool, stroke)
  }

  match request {
    :grow => if @specimen.eye.has_living_cell() {
      @record(@specimen.put_away())
      @grow()
    }
    :run(experiment) => {
      @record(@specimen.put_away())
      (@specimen.tissue, @specimen.experiment) = (experiment.prepare(), experiment)
      @grow()
    }
    :operate(operation) => {
      @record(@specimen.put_away())
      (@specimen.eye, @specimen.operation) = (operation.prepare(fiber_count), operation)
      @grow()
    }
    :begin_drag => @is_mid_drag = false
    :alter(tool, stroke) => @alter(tool, stroke)
    :lesion(stroke) =>
      @treat(Treatment { stroke, radius: EyeTool.lesion.radius, leaves_alive: false })
    :revive(stroke) =>
      @treat(Treatment { stroke, radius: EyeTool.revive.radius, leaves_alive: true })
    :turn(is_upright) => @turn(is_upright)
    :show(slide) => @show(slide)
    :doodle(stroke) => @doodle(stroke)
    :undo => @undo()
  }
}

fn Lab.grow(edit self) {
  @edition += 1
  @specimen.sprout(seed: @edition)
}

fn Specimen.sprout(edit self, seed: Int) {
  @growth = if @eye.has_living_cell() { Growth(@eye, @tissue, seed) } else { none }
}

fn Lab.alter(edit self, tool: Tool, stroke: Stroke) {
  painted = tool.applied(@specimen.tissue, stroke)
  if not counts_as_change(@specimen.tissue, painted) { return }
  @clear_for_stroke()
  (@specimen.tissue, @specimen.experiment) = (painted, none)
}

fn Lab.treat(edit self, treatment: Treatment) {
  if not @specimen.eye.is_changed_by(treatment) { return }
  @clear_for_stroke()
  @specimen.eye.treat(treatment)
  @specimen.operation = none
}

// An upright screen swaps x and y, which mirrors the world.
fn Lab.turn(edit self, is_upright: Bool) {
  @record(@specimen.put_away())
  @edition += 1
  @specimen.eye.turn(if is_upright { 3 } else { 1 })
  @specimen.operation = none
}

// The tissue and the eye can only be altered before growth begins, so any fibers are cleared away.
fn Lab.clear_for_stroke(edit self) {
  if not @joins_drag(:specimen) { @record(@specimen.put_away(), is_drag: true) }
  @edition += 1
  @specimen.growth = none
}

fn Lab.show(edit self, slide: Slide) {
  before = copy @sight
  @sight.show(slide)
  if @sight != before { @record(:sight(before)) }
}

fn Lab.doodle(edit self, stroke: Stroke) {
  before = copy @sight
  @sight.doodle(stroke)
  if @sight == before { return }
  if not @joins_drag(:sight) { @record(:sight(before), is_drag: true) }
}

// A stroke joins its drag's step, unless the drag has none yet or some other step has come since.
fn Lab.joins_drag(self, part: Part) -> Bool { @is_mid_drag and @steps.last()?.part() == part }

// The fibers are moved into the step, since they're slow to copy.
fn Specimen.put_away(edit self) -> Step {
  growth = @growth.take()
  :specimen(Specimen { ..self, growth })
}

fn Lab.record(edit self, take step: Step, is_drag: Bool = false) {
  proved require step.fits_eye()

  if @steps.size == most_steps { _ = @steps.remove(0) }
  @steps.push(step)
  @is_mid_drag = is_drag
}

fn Lab.undo(edit self) {
  @is_mid_drag = false
  step = @steps.pop() else return
  match take step {
    :sight(sight) => @sight = sight
    :specimen(specimen) => {
      @specimen = specimen
      @edition += 1
    }
  }
}

pub fn Lab.advance(edit self, seconds: F32, avoids_crowds: Bool, room: Room) {
  claim @keeps_wiring_of(old self)
  claim identical(self, Lab { ..old self, specimen: @specimen, time: @time })
  claim identical(@specimen, Specimen {
    ..old @specimen,
    growth: @specimen.growth,
    progress: @specimen.progress,
  })

  // Whatever the room was before, no place takes a fiber that brings it over this one, and no fiber
  // that has landed or withered stirs again.
  claim if old @specimen.growth is some(before) and @specimen.growth is some(after) {
    every place, load in after.wiring.loads { load == before.wiring.loads[place] or load <= room }
  }

  claim if old @specimen.growth is some(before) and @specimen.growth is some(after) {
    every id, fiber in before.fibers {
      if fiber.stage is :landed(_) | :withered { identical(after.fibers[id], fiber) }
    }
  }

  // No fiber stirs unless this room is noted. No other is, and none is forgotten.
  claim if old @specimen.growth is some(before) and @specimen.growth is some(after) {
    after.grown_at.has(room)
      or every id, fiber in before.fibers { identical(after.fibers[id], fiber) }
  }

  claim if old @specimen.growth is some(before) and @specimen.growth is some(after) {
    every other: Room {
      if before.grown_at.has(other) {
        after.grown_at.has(other)
      } else {
        other == room or not after.grown_at.has(other)
      }
    }
  }

  // The tips get the student's switch and room as they are, so those can't bring news from afar.
  claim before Growth.step(nerve, switch) { switch == avoids_crowds and nerve.room == room }

  @time += seconds
  @specimen.progress += seconds / tip.step_seconds
  while @specimen.progress >= 1 {
    @specimen.progress -= 1
    if edit @specimen.growth is some(growth) {
      growth.set_room(room)
      growth.step(avoids_crowds)
    }
  }
}
