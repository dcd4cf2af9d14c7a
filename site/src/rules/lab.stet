// The student's bench, which holds all of the world's state and carries out what they ask.
import shading { vec2 }
import ./anatomy
import ./experiments { Experiment }
import ./eye { Eye, Receptor, Treatment }
import ./growth { Growth }
import ./operations { Operation }
import ./retina { Retina }
import ./room { Room }
import ./slides { Slide }
import ./stroke { Stroke }
import ./tip
import ./tissue { Tissue }
import ./tools { EyeTool, Tool, counts_as_change }

pub const fiber_count = 5000

const most_steps = 10

// The strokes that follow a `begin_drag` make one step. A turn is clockwise on the screen, so it
// says whether the world is shown upright.
pub type Request =
  | grow
  | run(Experiment)
  | operate(Operation)
  | begin_drag
  | alter(Tool, Stroke)
  | lesion(Stroke)
  | revive(Stroke)
  | turn(is_upright: Bool)
  | show(Slide)
  | doodle(Stroke)
  | undo

// The eye, the sheet and the fibers between them, as the Lab once had them.
pub type Snapshot {
  eye: Eye,
  operation: Operation?,
  tissue: Tissue,
  experiment: Experiment?,
  growth: Growth?,
  progress: F32,
}
  claim @eye.cells.size == fiber_count
  claim grows_between(@growth, @eye, @tissue)

// What one of the student's steps replaced, and Undo brings back.
pub type Step = sight(Retina) | specimen(Snapshot)

spec fn Step.fits_eye(self) -> Bool {
  :sight(retina) = self else return true
  retina.cell_count == fiber_count
}

// The fibers grow from the very eye that the student sees, and over the very tissue.
spec fn grows_between(nerve: Growth?, eye: Eye, tissue: Tissue) -> Bool {
  growth = nerve else return true
  identical(growth.eye, eye) and identical(growth.tissue, tissue)
}

// `growth` is none while the eye or the tissue is being prepared. `edition` goes up whenever one of
// those changes or the fibers are replaced, so that a drawing can tell when what it has kept is
// stale. `progress` is how much of the growth's next step has passed. `operation` is none once the
// student has altered the eye by hand, as `experiment` is for the tissue. `is_mid_drag` means that
// the latest of the `steps` is a drag's, which its next stroke can join.
pub type Lab {
  pub readonly retina: Retina,
  pub readonly eye: Eye,
  pub readonly operation: Operation? = Operation.whole,
  pub readonly tissue: Tissue,
  pub readonly experiment: Experiment? = Experiment.untouched,
  pub readonly growth: Growth? = none,
  pub readonly edition: Int = 0,
  pub readonly progress: F32 = 0,
  pub readonly time: F64 = 0,
  pub readonly steps: List<Step> = [],
  pub readonly is_mid_drag: Bool = false,
}
  claim @retina.cell_count == fiber_count and @eye.cells.size == fiber_count
  claim grows_between(@growth, @eye, @tissue)
  claim @steps.size <= 10
  claim every step in @steps { step.fits_eye() }

// A nerve is growing from the start, which is no step of the student's.
pub fn Lab.new() -> Lab {
  var lab = Lab { retina: Retina(fiber_count), eye: Eye(fiber_count), tissue: Tissue() }
  lab.grow()
  lab
}

pub fn Lab.can_undo(self) -> Bool { not @steps.is_empty() }

// A nerve with no connections has set out, unless there's no cell alive to send one.
spec fn Lab.has_new_nerve(self) -> Bool {
  if not @eye.has_living_cell() { return @growth is none }
  @growth is some(growth)
    and growth.grown_at.is_empty()
    and every landing in growth.wiring.places { landing is none }
}

// Whether the earlier nerve is still there, with every connection that it had.
pub spec fn Lab.keeps_wiring_of(self, earlier: Lab) -> Bool {
  before = earlier.growth else return @growth is none
  @growth is some(growth) and growth.wiring.keeps_connections_of(before.wiring)
}

// The cells within the radius are left alive or dead, and nothing else about any cell is changed.
// That costs the student their wiring and their chosen eye just if some cell wasn't so already.
spec fn Lab.has_treated(self, earlier: Lab, stroke: Stroke, radius: F32, is_alive: Bool) -> Bool {
  (every id, cell in earlier.eye.cells {
    is_touched = stroke.distance_to(anatomy.in_eye(cell.spot)) <= radius
    identical(@eye.cells[id], if is_touched { Receptor { ..cell, is_alive } } else { cell })
  })
    and if every id, cell in earlier.eye.cells { @eye.cells[id].is_alive == cell.is_alive } {
      identical(self, earlier)
    } else {
      @growth is none and @operation is none and @edition > earlier.edition
    }
}

// On the screen, whose y runs down, each cell has gone a quarter turn clockwise, with its address
// and its lesion.
spec fn Lab.has_turned(self, earlier: Lab, is_upright: Bool) -> Bool {
  @growth is none
    and @operation is none
    and @edition > earlier.edition
    and every id, cell in earlier.eye.cells {
      (before, after) = (retina.on_screen(cell.spot, is_upright), @eye.cells[id])
      identical(retina.on_screen(after.spot, is_upright), vec2(-before.y, before.x))
        and identical(after, Receptor { ..cell, spot: after.spot })
    }
}

// The latest step is used up, and just what it replaced is back.
spec fn Lab.has_undone(self, earlier: Lab) -> Bool {
  latest = earlier.steps.last() else return identical(self, Lab { ..earlier, is_mid_drag: false })
  identical(@steps, earlier.steps[..earlier.steps.size - 1]) and match latest {
    :sight(retina) => identical(self, Lab { ..earlier, retina, steps: @steps, is_mid_drag: false })
    :specimen(before) => identical((@tissue, @experiment), (before.tissue, before.experiment))
      and identical((@eye, @operation), (before.eye, before.operation))
      and identical((@growth, @progress), (before.growth, before.progress))
      and identical((@retina, @time), (earlier.retina, earlier.time))
      and @edition > earlier.edition
  }
}

pub fn Lab.handle(edit self, request: Request) {
  // Only a slide, another stroke of the pen or Undo touches the student's doodle.
  claim request is :show(_) | :doodle(_) | :undo or identical(@retina, old @retina)

  // The sheet's experiments and tools leave the eye alone, and an operation leaves the sheet alone.
  claim request is :operate(_) | :lesion(_) | :revive(_) | :turn(_) | :undo
    or identical((@eye, @operation), old (@eye, @operation))
  claim request is :run(_) | :alter(_, _) | :undo
    or identical((@tissue, @experiment), old (@tissue, @experiment))
  claim match request {
    // What the eye is shown makes no difference to anything else.
    :show(_) | :doodle(_) =>
      identical(self, Lab { ..old self, retina: @retina, steps: @steps, is_mid_drag: @is_mid_drag })
    :begin_drag => identical(self, Lab { ..old self, is_mid_drag: false })
    :undo => @has_undone(old self)
    :grow => if @eye.has_living_cell() {
      @has_new_nerve() and @edition > old @edition
    } else {
      identical(self, old self)
    }
    :run(_) => @has_new_nerve() and @edition > old @edition
    :operate(operation) => @has_new_nerve()
      and @edition > old @edition
      and identical(@eye, operation.prepare(fiber_count))
      and @operation == operation
    :lesion(stroke) => @has_treated(old self, stroke, 4, false)
    :revive(stroke) => @has_treated(old self, stroke, 8, true)
    :turn(is_upright) => @has_turned(old self, is_upright)
    // A stroke costs the student their wiring only if it gives them a different sheet.
    :alter(tool, stroke) => if counts_as_change(old @tissue, tool.applied(old @tissue, stroke)) {
      identical(@tissue, tool.applied(old @tissue, stroke))
        and @growth is none
        and @edition > old @edition
    } else {
      identical(self, old self)
    }
  }

  match request {
    :grow => if @eye.has_living_cell() {
      @put_specimen_away()
      @grow()
    }
    :run(experiment) => {
      @put_specimen_away()
      (@tissue, @experiment) = (experiment.prepare(), experiment)
      @grow()
    }
    :operate(operation) => {
      @put_specimen_away()
      (@eye, @operation) = (operation.prepare(fiber_count), operation)
      @grow()
    }
    :begin_drag => @is_mid_drag = false
    :alter(tool, stroke) => @alter(tool, stroke)
    :lesion(stroke) =>
      @treat(Treatment { stroke, radius: EyeTool.lesion.radius, leaves_alive: false })
    :revive(stroke) =>
      @treat(Treatment { stroke, radius: EyeTool.revive.radius, leaves_alive: true })
    :turn(is_upright) => @turn(is_upright)
    :show(slide) => @show(slide)
    :doodle(stroke) => @doodle(stroke)
    :undo => @undo()
  }
}

fn Lab.grow(edit self) {
  @edition += 1
  @growth = if @eye.has_living_cell() { Growth(@eye, @tissue, @edition) } else { none }
}

fn Lab.alter(edit self, tool: Tool, stroke: Stroke) {
  painted = tool.applied(@tissue, stroke)
  if not counts_as_change(@tissue, painted) { return }
  @clear_for_stroke()
  (@tissue, @experiment) = (painted, none)
}

fn Lab.treat(edit self, treatment: Treatment) {
  if not @eye.is_changed_by(treatment) { return }
  @clear_for_stroke()
  @eye.treat(treatment)
  @operation = none
}

// An upright screen swaps x and y, which mirrors the world.
fn Lab.turn(edit self, is_upright: Bool) {
  @put_specimen_away()
  @edition += 1
  @eye.turn(if is_upright { 3 } else { 1 })
  @operation = none
}

// The tissue and the eye can only be altered before growth begins, so any fibers are cleared away.
fn Lab.clear_for_stroke(edit self) {
  if not (@is_mid_drag and @steps.last() is some(:specimen(_))) { @put_specimen_away() }
  @edition += 1
  (@growth, @is_mid_drag) = (none, true)
}

fn Lab.show(edit self, slide: Slide) {
  before = copy @retina
  @retina.show(slide)
  if @retina != before { @record(:sight(before)) }
}

fn Lab.doodle(edit self, stroke: Stroke) {
  before = copy @retina
  @retina.doodle(stroke)
  if @retina == before { return }
  if not (@is_mid_drag and @steps.last() is some(:sight(_))) { @record(:sight(before)) }
  @is_mid_drag = true
}

// Records the eye and the sheet as a step. The fibers are moved there, since they're slow to copy.
fn Lab.put_specimen_away(edit self) {
  growth = @growth.take()
  @record(:specimen(Snapshot {
    eye: @eye,
    operation: @operation,
    tissue: @tissue,
    experiment: @experiment,
    growth,
    progress: @progress,
  }))
}

fn Lab.record(edit self, take step: Step) {
  proved require step.fits_eye()

  if @steps.size == most_steps { _ = @steps.remove(0) }
  @steps.push(step)
  @is_mid_drag = false
}

fn Lab.undo(edit self) {
  @is_mid_drag = false
  step = @steps.pop() else return
  match take step {
    :sight(retina) => @retina = retina
    :specimen(before) => {
      Snapshot { eye, operation, tissue, experiment, growth, progress } = take before
      (@eye, @operation, @tissue, @experiment) = (eye, operation, tissue, experiment)
      (@growth, @progress) = (growth, progress)
      @edition += 1
    }
  }
}

pub fn Lab.advance(edit self, seconds: F32, minds_crowds: Bool, room: Room) {
  claim @keeps_wiring_of(old self)
  claim identical(self, Lab { ..old self, growth: @growth, progress: @progress, time: @time })

  // Whatever the room was before, no place takes a fiber that brings it over this one, and no fiber
  // that has landed or withered stirs again.
  claim if old @growth is some(before) and @growth is some(after) {
    every place, load in after.wiring.loads { load == before.wiring.loads[place] or load <= room }
  }

  claim if old @growth is some(before) and @growth is some(after) {
    every id, fiber in before.fibers {
      if fiber.stage is :landed(_) | :withered { identical(after.fibers[id], fiber) }
    }
  }

  // No fiber stirs unless this room is noted. No other is, and none is forgotten.
  claim if old @growth is some(before) and @growth is some(after) {
    after.grown_at.has(room)
      or every id, fiber in before.fibers { identical(after.fibers[id], fiber) }
  }

  claim if old @growth is some(before) and @growth is some(after) {
    every other: Room {
      if before.grown_at.has(other) {
        after.grown_at.has(other)
      } else {
        other == room or not after.grown_at.has(other)
      }
    }
  }

  // The tips get the student's switch and room as they are, so those can't bring news from afar.
  claim before Growth.step(nerve, switch) { switch == minds_crowds and nerve.room == room }

  @time += seconds
  @progress += seconds / tip.step_seconds
  while @progress >= 1 {
    @progress -= 1
    if edit @growth is some(growth) {
      growth.set_room(room)
      growth.step(minds_crowds)
    }
  }
}
