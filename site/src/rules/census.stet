// An onlooker's count of how the fibers have fared. Nothing here affects their growth.
import ./anatomy
import ./growth { Fiber }

// A fiber that lands within this many cells of its proper spot has found it.
pub const tolerance: F32 = 3

pub data Census { growing: Int = 0, in_place: Int = 0, elsewhere: Int = 0, withered: Int = 0 }

// How many cells a fiber's tip is from where it belongs on an untouched sheet.
pub fn miss(fiber: Fiber) -> F32 {
  (fiber.tip.position() - anatomy.proper_spot(fiber.address())).length()
}

pub fn Census.of(fibers: [Fiber]) -> Census {
  claim result.growing == fibers.count(fiber => fiber.stage is :growing)
  claim result.withered == fibers.count(fiber => fiber.stage is :withered)
  claim result.in_place + result.elsewhere == fibers.count(fiber => fiber.stage is :landed(_))

  var census = Census {}
  for fiber in fibers {
    match fiber.stage {
      :absent | :waiting(_) => continue
      :growing => census.growing += 1
      :landed(_) if miss(fiber) <= tolerance => census.in_place += 1
      :landed(_) => census.elsewhere += 1
      :withered => census.withered += 1
    }
  }

  census
}
