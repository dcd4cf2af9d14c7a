// What the tests of the rules share.
import random
import shading { Vec2, vec2 }
import ./census { Census }
import ./experiments { Experiment }
import ./eye { Eye }
import ./growth { Growth }
import ./lab { Lab, Request }
import ./order
import ./room { Room }
import ./stroke { Stroke }
import ./tissue { Tissue }

// Strokes

// A click, which doesn't move.
pub fn dab(at: Vec2) -> Stroke { Stroke { from: at, to: at } }

// Unless it's told otherwise, this crosses the whole world.
pub fn downward(x: F32, top: F32 = 0, bottom: F32 = 90) -> Stroke {
  Stroke { from: vec2(x, top), to: vec2(x, bottom) }
}

// A point that's up to `spread` from another, along each axis.
pub fn scattered(edit rng: random.Rng, at: Vec2, spread: F32) -> Vec2 {
  at + (vec2(F32(rng.float()), F32(rng.float())) * 2 - 1) * spread
}

pub fn stroke_near(edit rng: random.Rng, at: Vec2, spread: F32) -> Stroke {
  Stroke { from: scattered(edit rng, at, spread), to: scattered(edit rng, at, spread) }
}

// Growing a nerve without a Lab

pub fn half_sheet() -> Tissue { Experiment.half.prepare() }

// A growth that has run to its end, at the usual Room and always with the same seed.
pub fn grown(eye: Eye, tissue: Tissue, avoids_crowds: Bool = true) -> Growth {
  var growth = Growth(eye, tissue, 1)
  while not growth.is_over() { growth.step(avoids_crowds) }
  growth
}

// Growing one in a Lab

// Makes the requests, and lets the growth run to its end.
pub fn grow_out(edit lab: Lab, requests: [Request], avoids_crowds: Bool = true, room: Room = 2) {
  for request in requests { lab.handle(request) }
  while not nerve(lab).is_over() { lab.advance(1, avoids_crowds, room) }
}

pub fn nerve(lab: Lab) -> read Growth { lab.specimen.growth else panic("there should be fibers") }

pub fn counts(lab: Lab) -> Census { Census.of(nerve(lab).fibers) }

pub fn in_order(lab: Lab) -> Int? {
  order.percentage(order.neighbors(lab.specimen.eye), nerve(lab).wiring.places)
}
