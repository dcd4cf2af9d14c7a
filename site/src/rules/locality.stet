// Proofs that nothing acts at a distance. Each takes a real step in two worlds that are alike
// around one spot, however they differ elsewhere. The page never calls these.
import ./growth { Growth }
import ./lattice { Cell }
import ./senses

spec fn are_alike_around(one: Growth, other: Growth, cell: Cell) -> Bool {
  every near: Cell {
    if lattice.are_near(cell, near) {
      identical(one.tissue.patches[near], other.tissue.patches[near])
        and identical(one.crowd.spots[near], other.crowd.spots[near])
    }
  }
}

// A tip steers only by the chemicals and crowding near it.
pub fn steering_is_local(edit one: Growth, edit other: Growth, id: Size, minds_crowds: Bool) {
  proved require id < one.fibers.size and id < other.fibers.size
  proved require identical(one.fibers[id], other.fibers[id]) and identical(one.time, other.time)
  proved require are_alike_around(one, other, one.fibers[id].tip.cell)

  claim identical(one.fibers[id].tip, other.fibers[id].tip)

  spec cell = one.fibers[id].tip.cell
  proof senses.senses_are_local(one.tissue, one.crowd, other.tissue, other.crowd, cell)
  one.step(minds_crowds)
  other.step(minds_crowds)
}
