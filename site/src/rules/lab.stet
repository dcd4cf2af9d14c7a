// The student's bench, which holds all of the world's state and carries out what they ask.
import ./experiments { Experiment }
import ./growth { Growth }
import ./retina { Retina }
import ./slides { Slide }
import ./tip
import ./tissue { Stroke, Tissue }
import ./tools { Tool }

pub const fiber_count = 5000

pub type Request = grow | run(Experiment) | alter(Tool, Stroke) | show(Slide) | doodle(Stroke)

// `growth` is none while the tissue is being prepared. `edition` goes up whenever the tissue
// changes or the fibers start again, so that a drawing can tell when what it has kept is stale.
// `progress` is how much of the growth's next step has passed. `experiment` is none once the
// student has altered the tissue by hand.
pub type Lab {
  pub readonly retina: Retina,
  pub readonly tissue: Tissue,
  pub readonly experiment: Experiment? = Experiment.untouched,
  pub readonly growth: Growth? = none,
  pub readonly edition: Int = 0,
  pub readonly progress: F32 = 0,
  pub readonly time: F64 = 0,
}
  claim @retina.addresses.size == fiber_count
  // The fibers grow over the very tissue that the student sees, one from each of the eye's cells.
  claim if @growth is some(growth) {
    identical(growth.tissue, @tissue) and growth.fibers.size == fiber_count
  }

pub fn Lab.new() -> Lab { Lab { retina: Retina(fiber_count), tissue: Tissue() } }

spec fn Lab.has_new_nerve(self) -> Bool {
  @growth is some(growth) and every landing in growth.wiring.places { landing is none }
}

// Whether the earlier nerve is still there, with every connection that it had.
pub spec fn Lab.keeps_wiring_of(self, earlier: Lab) -> Bool {
  before = earlier.growth else return @growth is none
  @growth is some(growth) and growth.wiring.extends(before.wiring)
}

pub fn Lab.handle(edit self, request: Request) {
  // Only a slide or another stroke of the pen touches the student's doodle.
  claim request is :show(_) | :doodle(_) or identical(@retina, old @retina)
  claim match request {
    // What the eye is shown makes no difference to anything else.
    :show(_) | :doodle(_) => identical(self, Lab { ..old self, retina: @retina })
    :grow => @has_new_nerve() and identical(@tissue, old @tissue) and @edition > old @edition
    :run(_) => @has_new_nerve() and @edition > old @edition
    // A stroke costs the student their wiring only if it gives them a different sheet.
    :alter(tool, stroke) => if tool.applied(old @tissue, stroke).looks_like(old @tissue) {
      identical(self, old self)
    } else {
      identical(@tissue, tool.applied(old @tissue, stroke))
        and @growth is none
        and @edition > old @edition
    }
  }

  match request {
    :grow => @grow()
    :run(experiment) => {
      (@tissue, @experiment, @growth) = (experiment.prepare(), experiment, none)
      @grow()
    }
    :alter(tool, stroke) => @alter(tool, stroke)
    :show(slide) => @retina.show(slide)
    :doodle(stroke) => @retina.doodle(stroke)
  }
}

fn Lab.grow(edit self) {
  @edition += 1
  @growth = Growth(@tissue, fiber_count, @edition)
}

// The tissue can only be altered before growth begins, so any fibers are cleared away.
fn Lab.alter(edit self, tool: Tool, stroke: Stroke) {
  painted = tool.applied(@tissue, stroke)
  if painted.looks_like(@tissue) { return }
  @edition += 1
  (@tissue, @experiment, @growth) = (painted, none, none)
}

pub fn Lab.advance(edit self, seconds: F32, minds_crowds: Bool) {
  claim @keeps_wiring_of(old self)
  claim identical(self, Lab { ..old self, growth: @growth, progress: @progress, time: @time })

  // The tips get the student's switch as it is, so it can't bring them news from afar.
  claim before Growth.step(_, switch) { switch == minds_crowds }

  @time += seconds
  @progress += seconds / tip.step_seconds
  while @progress >= 1 {
    @progress -= 1
    if edit @growth is some(growth) { growth.step(minds_crowds) }
  }
}
