// Crowding on the sheet. Pressure builds in a landing place that has more fibers on it than it can
// take, seeps into the places next to it, and drains away wherever there's room to spare.
import ./lattice { Cell, cell_count }

// How much pressure one fiber too many adds in a step. Much more makes a packed sheet slosh about.
const build_up: F32 = 2.2

// A place starts to feel crowded at this share of its capacity.
const comfort: F32 = 0.96

// `is_place` marks the landing places. Nothing else holds any pressure.
pub data Spot { is_place: Bool, has_room: Bool, pressure: F32 = 0 }

pub type Crowd { pub readonly spots: List<Spot> } where spots.size == cell_count

pub fn Crowd.new(capacities: [Size]) -> Crowd {
  Crowd {
    spots: List.filled_by(cell_count, cell => Spot {
      is_place: capacities[cell] > 0,
      has_room: capacities[cell] > 0,
    }),
  }
}

// The pressure in `other`, as it's felt from the cell next to it. Pressure can't escape over the
// sheet's edge or into a barrier, so there it seems level.
pub fn Crowd.pressure_beside(self, cell: Cell, other: Cell) -> F32 {
  @spots[if @spots[cell].is_place and @spots[other].is_place { other } else { cell }].pressure
}

// For each cell, `loads` counts the fibers that have landed and `tips` those that are passing.
pub fn Crowd.step(edit self, capacities: [Size], loads: [Size], tips: [Size]) {
  pressures = List.filled_by(cell_count, cell => {
    if capacities[cell] == 0 { return F32(0) }
    excess = F32(loads[cell]) + F32(tips[cell]) - F32(capacities[cell]) * comfort
    max(@mean_pressure_around(cell) + excess * build_up, 0)
  })

  for cell in 0..cell_count {
    @spots[cell].pressure = pressures[cell]
    @spots[cell].has_room = loads[cell] < capacities[cell]
  }
}

fn Crowd.mean_pressure_around(self, cell: Cell) -> F32 {
  var sum = @spots[cell].pressure
  for side in 0..6 { sum += @pressure_beside(cell, lattice.neighbor(cell, side)) }
  sum / 7
}
