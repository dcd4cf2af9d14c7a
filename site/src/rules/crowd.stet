// Crowding on the sheet. Pressure builds in a landing place that has more fibers on it than it can
// take, seeps into the places next to it, and drains away wherever there's a vacancy.
import ./lattice { Cell, cell_count }

// How much pressure one fiber too many adds in a step. Much more makes a packed sheet slosh about.
const build_up: F32 = 2.2

// A place starts to feel crowded at this share of its capacity.
const comfort: F32 = 0.96

// `is_place` marks the landing places. Nothing else holds any pressure. A place has a vacancy if it
// can take another fiber.
pub data Spot { is_place: Bool, has_vacancy: Bool, pressure: F32 = 0 }

pub type Crowd { pub readonly spots: List<Spot> } where spots.size == cell_count

pub fn Crowd.new(capacities: [Size]) -> Crowd {
  Crowd {
    spots: List.filled_by(cell_count, cell => Spot {
      is_place: capacities[cell] > 0,
      has_vacancy: capacities[cell] > 0,
    }),
  }
}

// The pressure in `other`, as it's felt from the cell next to it. Pressure can't escape over the
// sheet's edge or into a barrier, so there it seems level.
pub fn Crowd.pressure_beside(self, cell: Cell, other: Cell) -> F32 {
  @spots[if @spots[cell].is_place and @spots[other].is_place { other } else { cell }].pressure
}

// For each cell, `loads` counts the fibers that have landed and `tips` those that are passing.
pub fn Crowd.step(edit self, capacities: [Size], loads: [Size], tips: [Size]) {
  require capacities.size == cell_count and loads.size == cell_count and tips.size == cell_count

  claim every cell: Cell {
    identical(@spots[cell], (old self).next_spot(cell, capacities[cell], loads[cell], tips[cell]))
  }

  pressures = List.filled_by(cell_count, cell => {
    @next_pressure(cell, capacities[cell], loads[cell], tips[cell])
  })

  for cell in 0..cell_count { @spots[cell].pressure = pressures[cell] }
  @mark_vacancies(capacities, loads)
}

pub fn Crowd.mark_vacancies(edit self, capacities: [Size], loads: [Size]) {
  require capacities.size == cell_count and loads.size == cell_count

  claim every cell, before in old @spots {
    identical(@spots[cell], Spot { ..before, has_vacancy: loads[cell] < capacities[cell] })
  }

  for cell in 0..cell_count { @spots[cell].has_vacancy = loads[cell] < capacities[cell] }
}

// What a step makes of one cell.
pub spec fn Crowd.next_spot(self, cell: Cell, capacity: Size, load: Size, tips: Size) -> Spot {
  Spot {
    is_place: @spots[cell].is_place,
    has_vacancy: load < capacity,
    pressure: @next_pressure(cell, capacity, load, tips),
  }
}

fn Crowd.next_pressure(self, cell: Cell, capacity: Size, load: Size, tips: Size) -> F32 {
  if capacity == 0 { return 0 }
  excess = F32(load) + F32(tips) - F32(capacity) * comfort
  max(@mean_pressure_around(cell) + excess * build_up, 0)
}

fn Crowd.mean_pressure_around(self, cell: Cell) -> F32 {
  var sum = @spots[cell].pressure
  for side in 0..6 { sum += @pressure_beside(cell, lattice.neighbor(cell, side)) }
  sum / 7
}

// In a step, crowding seeps no farther than the next cell.
pub proof fn seepage_is_local(
  crowd: Crowd,
  other: Crowd,
  cell: Cell,
  capacity: Size,
  load: Size,
  tips: Size,
) {
  require every near: Cell {
    if lattice.are_near(cell, near) { identical(crowd.spots[near], other.spots[near]) }
  }

  claim identical(
    crowd.next_spot(cell, capacity, load, tips),
    other.next_spot(cell, capacity, load, tips),
  )
}
