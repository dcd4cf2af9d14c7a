// Nothing that's done behind a closed wall changes the map in front of it.
import random
import shading { Vec2, vec2 }
import ./anatomy
import ./census { Census }
import ./crowd { Crowd }
import ./eye { Eye }
import ./helpers { downward, grown, stroke_near }
import ./lattice { Cell }
import ./order
import ./senses { Cue, Senses }
import ./stroke { Stroke }
import ./tissue { Tissue }
import ./tools { Tool }

test "two pieces in front of a wall both fill, whether or not the far side is cut" {
  set_time_limit(120s)
  y: F32 = each(38, 32)
  var tissue = Tissue()
  Tool.barrier.apply(edit tissue, downward(122, top: 1, bottom: 89))
  Tool.cut.apply(edit tissue, Stroke { from: vec2(80, y), to: vec2(120, y) })
  growth = grown(Eye(5000), tissue)
  expect 1100 <= Census.of(growth.fibers).withered <= 1300
  in_order = order.percentage(order.neighbors(growth.eye), growth.wiring.places)
  if y == 38 { expect in_order is some(93..=100) }

  Tool.cut.apply(edit tissue, Stroke { from: vec2(126, 45), to: vec2(171, 45) })
  expect grown(Eye(5000), tissue).wiring.places == growth.wiring.places
}

// Every cell that a tip could get to from the eye.
fn within_reach(tissue: Tissue) -> Set<Cell> {
  var reached = Set<Cell>(), waiting: List<Cell> = [lattice.cell_near(anatomy.eye_center)]
  while waiting.pop() is some(cell) {
    if tissue.patches[cell].is_barrier() or not reached.add(cell) { continue }
    for side in 0..6 { waiting.push(lattice.neighbor(cell, side)) }
  }

  reached
}

// Of the sheet's depth, a tip only asks whether it's on the sheet.
fn felt_in(cells: Set<Cell>, tissue: Tissue) -> List<Senses> {
  nobody = Crowd(tissue.capacities(2))
  var all = List<Senses>()
  for cell in cells {
    felt = senses.sense(tissue, nobody, cell)
    sheet = Cue { level: if felt.sheet.level > 0 { 1 } else { 0 }, slope: Vec2.zero() }
    all.push(Senses { ..felt, sheet })
  }

  all
}

test "whatever is painted behind a closed wall, a tip in front of it feels the same" (seed: u32) {
  set_time_limit(120s)
  var rng = random.new(seed), tissue = Tissue()
  wall = Stroke {
    from: vec2(95 + F32(rng.float()) * 50, -5),
    to: vec2(95 + F32(rng.float()) * 50, 95),
  }

  backward = vec2(100, wall.from.x - wall.to.x).normalize_or_zero()
  Tool.barrier.apply(edit tissue, wall)

  // Heal may shave the wall until it's one cell thick in places.
  if rng.below(2) == 0 {
    Tool.heal.apply(edit tissue, Stroke {
      from: wall.from + backward * 8.6,
      to: wall.to + backward * 8.6,
    })
  }

  for _ in 0..rng.below(4) {
    tool = [Tool.cut, :cut, :barrier][rng.below(3)]
    tool.apply(edit tissue, stroke_near(edit rng, anatomy.sheet_center, 50))
  }

  front = within_reach(tissue)
  expect not front.has(lattice.cell_near(vec2(170, 45)))
  before = felt_in(front, tissue)

  // Each ring stays off the wall, but Cut's may go under it.
  for tool in [Tool.cut, :barrier, :cut, :smear, :heal, :cut] {
    clearance = tool.radius + if tool == :cut { -1 } else { 1.3 }
    ends = List.filled_by(2, _ => {
      wall.from.mix(wall.to, F32(rng.float()))
        + backward * (clearance + F32(rng.float()).powi(3) * 50)
    })

    tool.apply(edit tissue, Stroke { from: ends[0], to: ends[1] })
  }

  for k, felt in felt_in(front, tissue) { expect felt == before[k] }
}
