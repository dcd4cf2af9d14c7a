// What the tests of the rules share.
import ./census { Census }
import ./eye { Eye }
import ./growth { Growth }
import ./lab { Lab, Request }
import ./order
import ./tissue { Room, Tissue }

// Growing a nerve without a Lab

pub fn half_sheet() -> Tissue {
  var tissue = Tissue()
  tissue.remove_half()
  tissue
}

// A growth that has run to its end, at the usual Room and always with the same seed.
pub fn grown(eye: Eye, tissue: Tissue, minds_crowds: Bool = true) -> Growth {
  var growth = Growth(eye, tissue, 1)
  while not growth.is_over() { growth.step(minds_crowds) }
  growth
}

// Growing one in a Lab

// Makes the requests, and lets the growth run to its end.
pub fn grow_out(edit bench: Lab, requests: [Request], minds_crowds: Bool = true, room: Room = 2) {
  for request in requests { bench.handle(request) }
  while not nerve(bench).is_over() { bench.advance(1, minds_crowds, room) }
}

pub fn nerve(bench: Lab) -> read Growth { bench.growth else panic("there should be fibers") }

pub fn counts(bench: Lab) -> Census { Census.of(nerve(bench).fibers) }

pub fn in_order(bench: Lab) -> Int? {
  order.percentage(order.neighbors(bench.eye), nerve(bench).wiring.places)
}
