// One nerve's development over a prepared tissue, from the first fiber to the last.
import random
import shading { Vec2, mix, sqrt }
import ./anatomy
import ./crowd { Crowd, Spot }
import ./eye { Eye, Receptor }
import ./lattice { Cell, cell_count }
import ./room { Room, usual_room }
import ./senses
import ./tip { Nature, Tip }
import ./tissue { Tissue }
import ./wiring { Wiring }

// A trail gets a new point once its tip is this many cells beyond the last.
const trail_spacing: F32 = 1.1

// Fibers go on setting out for this many seconds.
const sprouting_time: F32 = 9

// Each of the eye's cells has a Fiber, but a dead cell's is `absent`, and stays so.
pub type Stage = absent | waiting(until: F32) | growing | landed(at: F32) | withered

// `origin` is where its cell lies in the world.
pub type Fiber {
  pub readonly origin: Vec2,
  pub readonly tip: Tip,
  pub readonly stage: Stage,
  pub readonly trail: List<Vec2>,
}

pub fn Fiber.address(self) -> Vec2 { @tip.nature.address }

// A few pioneers set out first, and the rest follow in a swelling flood.
fn Fiber.new(cell: Receptor, edit rng: random.Rng) -> Fiber {
  nature = Nature {
    address: cell.address,
    speed: mix(17, 22, F32(rng.float())),
    patience: mix(3.5, 21, sqrt(F32(rng.float()))),
    grit: mix(0.4, 4.5, F32(rng.float())),
    shyness: mix(0.3, 2.6, F32(rng.float())),
  }

  origin = anatomy.in_eye(cell.spot)
  Fiber {
    origin,
    tip: Tip(nature, origin, u32.wrap(rng.next())),
    stage: if cell.is_alive { :waiting(sqrt(F32(rng.float())) * sprouting_time) } else { :absent },
    trail: [origin],
  }
}

spec fn Fiber.is_from(self, cell: Receptor) -> Bool {
  identical(@address(), cell.address)
    and identical(@origin, anatomy.in_eye(cell.spot))
    and (@stage is not :absent) == cell.is_alive
}

// Whether it has set out by this time, and is still searching.
fn Fiber.is_due(self, time: F32) -> Bool {
  match @stage {
    :waiting(until) => until <= time
    :growing => true
    :absent | :landed(_) | :withered => false
  }
}

fn Fiber.extend_trail(edit self) {
  at = @tip.position()
  gap = (at - @trail[@trail.size - 1]).length()
  if gap >= trail_spacing or @stage is not :growing { @trail.push(at) }
}

// `room` is what the tips have last been given, and `grown_at` has each room at which any of them
// has moved. `time` is in seconds.
pub type Growth {
  pub readonly eye: Eye,
  pub readonly tissue: Tissue,
  pub readonly crowd: Crowd,
  pub readonly wiring: Wiring,
  pub readonly fibers: List<Fiber>,
  pub readonly room: Room = usual_room,
  pub readonly grown_at: List<Room> = [],
  pub readonly time: F32 = 0,
}
  claim @wiring.places.size == @fibers.size and @wiring.capacities.size == cell_count
  // The wiring has a connection for just those fibers that have landed, right where each tip is.
  claim every id, fiber in @fibers { fiber.is_wired_to(@wiring.places[id]) }
  // Each fiber keeps the address of its own cell in the eye, whose light it carries. Every living
  // cell sends one, and no dead cell does.
  claim @fibers.size == @eye.cells.size
  claim every id, fiber in @fibers { fiber.is_from(@eye.cells[id]) }
  claim every id, cell in @eye.cells { cell.is_alive or @wiring.places[id] is none }
  // A cell of the open sheet can take `room` fibers, and any other cell none. One that took more
  // before the room was lowered is full.
  claim every cell, patch in @tissue.patches {
    is_open = patch.is_sheet() and not patch.is_barrier()
    @wiring.capacities[cell] == (if is_open { max(@room, @wiring.loads[cell]) } else { 0 })
  }
  // However the room has been changed, no place holds more than the largest allows.
  claim every load in @wiring.loads { load <= 3 }

spec fn Fiber.is_wired_to(self, place: Size?) -> Bool {
  if @stage is :landed(_) { place == @tip.cell } else { place is none }
}

// A tip moves no farther than the next cell, and never into a barrier.
spec fn is_fair_move(tissue: Tissue, from: Cell, to: Cell) -> Bool {
  to == from or (lattice.are_near(from, to) and not tissue.patches[to].is_barrier())
}

spec fn Fiber.is_moving_at(self, time: F32) -> Bool {
  @stage is :growing or (@stage is :waiting(until) and until <= time)
}

// A moving tip steers by the switch and by what it senses from its own cell. The rest keep still.
spec fn is_steered(
  before: Fiber,
  after: Fiber,
  tissue: Tissue,
  crowd: Crowd,
  time: F32,
  avoids_crowds: Bool,
) -> Bool {
  if not before.is_moving_at(time) { return identical(after, before) }
  felt = senses.sense(tissue, crowd, before.tip.cell)
  identical(after.tip, before.tip.advanced(felt, avoids_crowds))
}

// A fiber that has moved lands only if it's ready, and then only a full cell turns it away. It
// withers only of old age.
spec fn Fiber.has_fair_fate(self, wiring: Wiring, time: F32) -> Bool {
  require wiring.capacities.size == cell_count

  if @stage is :landed(at) { return @tip.is_ready() and identical(at, time) }
  is_full = wiring.loads[@tip.cell] == wiring.capacities[@tip.cell]
  (is_full or not @tip.is_ready())
    and if @tip.age > tip.lifetime { @stage is :withered } else { @stage is :growing }
}

pub fn Growth.new(take eye: Eye, take tissue: Tissue, seed: Int) -> Growth {
  claim identical(result.eye, eye) and identical(result.tissue, tissue)
  claim every landing in result.wiring.places { landing is none }
  claim result.grown_at.is_empty()

  var rng = random.new(seed), fibers = List<Fiber>()
  for cell in eye.cells { fibers.push(Fiber(cell, edit rng)) }

  capacities = tissue.capacities(usual_room)
  Growth { eye, tissue, crowd: Crowd(capacities), wiring: Wiring(fibers.size, capacities), fibers }
}

pub fn Growth.set_room(edit self, room: Room) {
  // No fiber moves, lands, withers or comes back, and the eye and the tissue stay as they are.
  claim identical(self, Growth { ..old self, room, wiring: @wiring, crowd: @crowd })
  claim @wiring.places == old @wiring.places and @wiring.loads == old @wiring.loads

  // The tips feel a change in their very next step, and each cell tells only of its own vacancy.
  claim if room == old @room {
    identical(self, old self)
  } else {
    every cell, before in old @crowd.spots {
      patch = @tissue.patches[cell]
      has_vacancy = patch.is_sheet() and not patch.is_barrier() and @wiring.loads[cell] < room
      identical(@crowd.spots[cell], Spot { ..before, has_vacancy })
    }
  }

  if room == @room { return }
  @room = room
  @wiring.set_capacities(@tissue.capacities(room))
  @crowd.mark_vacancies(@wiring.capacities, @wiring.loads)
}

pub fn Growth.is_over(self) -> Bool {
  @fibers.all(fiber => fiber.stage is :absent | :landed(_) | :withered)
}

pub spec fn tips_growing_in(cell: Cell, fibers: [Fiber]) -> Size {
  fibers.count(fiber => fiber.stage is :growing and fiber.tip.cell == cell)
}

pub fn Growth.step(edit self, avoids_crowds: Bool) {
  claim @fibers.size == old @fibers.size and identical(@tissue, old @tissue)
  claim identical(@eye, old @eye) and @room == old @room
  claim identical(@time, old @time + tip.step_seconds)
  claim every id, before in old @fibers {
    is_fair_move(@tissue, before.tip.cell, @fibers[id].tip.cell)
  }

  claim every id, before in old @fibers {
    is_steered(before, @fibers[id], @tissue, old @crowd, @time, avoids_crowds)
  }

  claim every id, before in old @fibers {
    if before.is_moving_at(@time) { @fibers[id].has_fair_fate(@wiring, @time) }
  }

  // The room is noted just if some fiber grows at it.
  claim every room: Room {
    @grown_at.has(room)
      == ((old @grown_at).has(room)
        or (room == @room and any before in old @fibers { before.is_moving_at(@time) }))
  }

  // A fiber that has connected keeps that one connection.
  claim @wiring.extends(old @wiring)

  // The crowding in a cell builds from the fibers that are really there.
  claim if not (old self).is_over() {
    every cell: Cell {
      (capacity, load) = (@wiring.capacities[cell], @wiring.loads[cell])
      identical(
        @crowd.spots[cell],
        (old @crowd).next_spot(cell, capacity, load, tips_growing_in(cell, @fibers)),
      )
    }
  }

  @time += tip.step_seconds
  if @is_over() { return }
  if not @grown_at.has(@room) and @fibers.any(fiber => fiber.is_due(@time)) {
    @grown_at.push(@room)
  }

  var tips_in: List<Size> = List.filled(cell_count, 0)
  for id in 0..@fibers.size {
    invariant every k in id..@fibers.size { identical(@fibers[k], (old @fibers)[k]) }
    invariant every k in 0..id {
      if (old @fibers)[k].is_moving_at(@time) { @fibers[k].has_fair_fate(@wiring, @time) }
    }

    invariant every cell: Cell { tips_in[cell] == tips_growing_in(cell, @fibers[..id]) }

    spec done = @fibers[..id]
    @step_fiber(id, avoids_crowds)
    if @fibers[id].stage is :growing { tips_in[@fibers[id].tip.cell] += 1 }
    prove identical(@fibers[..id + 1], done + [@fibers[id]])
  }

  @crowd.step(@wiring.capacities, @wiring.loads, tips_in)
}

fn Growth.step_fiber(edit self, id: Size, avoids_crowds: Bool) {
  proved require id < @fibers.size

  spec before = (old @fibers)[id]
  claim identical(self, Growth { ..old self, wiring: @wiring, fibers: @fibers })
  claim @fibers.size == old @fibers.size
  claim every other, fiber in old @fibers { other == id or identical(@fibers[other], fiber) }
  claim @wiring.extends(old @wiring)
  claim is_fair_move(@tissue, before.tip.cell, @fibers[id].tip.cell)
  claim is_steered(before, @fibers[id], @tissue, @crowd, @time, avoids_crowds)
  claim if before.is_moving_at(@time) { @fibers[id].has_fair_fate(@wiring, @time) }

  edit fiber = @fibers[id]
  if not fiber.is_due(@time) { return }

  fiber.stage = :growing
  fiber.tip.advance(senses.sense(@tissue, @crowd, fiber.tip.cell), avoids_crowds)
  if fiber.tip.is_ready() and @wiring.connect(id, fiber.tip.cell) {
    fiber.stage = :landed(@time)
  } else if fiber.tip.age > tip.lifetime {
    fiber.stage = :withered
  }

  fiber.extend_trail()
}
