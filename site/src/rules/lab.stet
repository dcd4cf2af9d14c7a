// The student's bench, which holds all of the world's state.
import ./growth { Growth }
import ./retina { Retina }
import ./tip
import ./tissue { Tissue }

pub const fiber_count = 5000

// `edition` goes up whenever the tissue changes or the fibers start again, so that a drawing can
// tell when what it has kept is stale. `progress` is how much of the growth's next step has passed.
pub type Lab {
  pub retina: Retina,
  pub readonly tissue: Tissue,
  pub readonly growth: Growth? = none,
  pub readonly edition: Int = 0,
  pub readonly progress: F32 = 0,
  pub readonly time: F64 = 0,
}

pub fn Lab.new() -> Lab { Lab { retina: Retina(fiber_count), tissue: Tissue() } }

// Starts a new nerve on the tissue as it's been prepared.
pub fn Lab.grow(edit self) {
  @edition += 1
  @growth = Growth(@tissue, fiber_count, @edition)
}

pub fn Lab.advance(edit self, seconds: F32, minds_crowds: Bool) {
  @time += seconds
  @progress += seconds / tip.step_seconds
  while @progress >= 1 {
    @progress -= 1
    if edit @growth is some(growth) { growth.step(minds_crowds) }
  }
}
