// An onlooker's measure of whether neighbors in the eye are still neighbors on the sheet.
import ./anatomy { eye_radius }
import ./eye { Eye }
import ./lattice

// How many cells apart two neighbors can be, in the eye and then on the sheet.
const reach_in_eye: F32 = 1
const reach_on_sheet: F32 = 4.5

// Two of the eye's cells, and so their fibers.
pub type Pair = (Size, Size)

// No operation changes these, since a turn moves all of the cells together.
pub fn neighbors(eye: Eye) -> List<Pair> {
  reach = reach_in_eye / eye_radius
  var pairs = List<Pair>()
  for id, cell in eye.cells {
    // Later cells lie farther out, so the search can stop at one that's well out of reach.
    limit = (cell.spot.length() + reach * 1.01).powi(2)
    for other in id + 1..eye.cells.size {
      spot = eye.cells[other].spot
      if spot.length_squared() > limit { break }
      if (spot - cell.spot).length_squared() <= reach * reach { pairs.push((id, other)) }
    }
  }

  pairs
}

spec fn has_landed(pair: Pair, places: [Size?]) -> Bool {
  places[pair.0] is not none and places[pair.1] is not none
}

spec fn has_landed_close(pair: Pair, places: [Size?]) -> Bool {
  places[pair.0] is some(one)
    and places[pair.1] is some(other)
    and (lattice.center(one) - lattice.center(other)).length() <= 4.5
}

// Of the pairs that have both landed, the percentage that are still neighbors, rounded down.
// `places` has each fiber's landing place.
pub fn percentage(pairs: [Pair], places: [Size?]) -> Int? {
  spec all = pairs.count(pair => has_landed(pair, places))
  spec ordered = pairs.count(pair => has_landed_close(pair, places))
  claim if result is some(percent) {
    all > 0 and percent * all <= ordered * 100 < (percent + 1) * all
  } else {
    all == 0
  }

  var landed = 0, close = 0
  for done, (first, second) in pairs {
    invariant landed == pairs[..done].count(pair => has_landed(pair, places))
    invariant close == pairs[..done].count(pair => has_landed_close(pair, places))

    (some(one), some(other)) = (places[first], places[second]) else continue
    landed += 1
    if (lattice.center(one) - lattice.center(other)).length() <= reach_on_sheet { close += 1 }
  }

  if landed == 0 { none } else { close * 100 / landed }
}
