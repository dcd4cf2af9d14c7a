// Proofs that nothing acts at a distance. Each takes a real step in two worlds that are alike
// around one spot, however they differ elsewhere. The page never calls these.
import ./crowd
import ./growth { Growth, tips_growing_in }
import ./lattice { Cell }
import ./senses

spec fn are_alike_around(one: Growth, other: Growth, cell: Cell) -> Bool {
  every near: Cell {
    if lattice.are_near(cell, near) {
      identical(one.tissue.patches[near], other.tissue.patches[near])
        and identical(one.crowd.spots[near], other.crowd.spots[near])
    }
  }
}

// A tip steers only by the chemicals and crowding near it.
pub fn steering_is_local(edit one: Growth, edit other: Growth, id: Size, avoids_crowds: Bool) {
  proved require id < one.fibers.size and id < other.fibers.size
  proved require identical(one.fibers[id], other.fibers[id]) and identical(one.time, other.time)
  proved require are_alike_around(one, other, one.fibers[id].tip.cell)

  claim identical(one.fibers[id].tip, other.fibers[id].tip)

  spec cell = one.fibers[id].tip.cell
  proof senses.senses_are_local(one.tissue, one.crowd, other.tissue, other.crowd, cell)
  one.step(avoids_crowds)
  other.step(avoids_crowds)
}

// The crowding in a cell comes only from the fibers that are in it, and from the crowding that was
// near it a step ago. So a distant crush takes a step to cross each cell on its way to a tip.
pub fn crowding_is_local(edit one: Growth, edit other: Growth, cell: Cell, avoids_crowds: Bool) {
  proved require not one.is_over() and not other.is_over() and one.room == other.room
  proved require are_alike_around(one, other, cell)

  claim if one.wiring.loads[cell] == other.wiring.loads[cell]
      and tips_growing_in(cell, one.fibers) == tips_growing_in(cell, other.fibers) {
    identical(one.crowd.spots[cell], other.crowd.spots[cell])
  }

  one.step(avoids_crowds)
  other.step(avoids_crowds)
  proof crowd.seepage_is_local(
    old one.crowd,
    old other.crowd,
    cell,
    one.wiring.capacities[cell],
    one.wiring.loads[cell],
    tips_growing_in(cell, one.fibers),
  )
}
