// The growing end of a fiber. It steers by its own address and by its Senses, and is given nothing
// else. Speeds are in cells per second.
//
// It seeks its match over all that the sheet spans, cuts included. If that leaves it stranded, it
// gives up, follows the scent to a main piece, and makes the best of that one.
import shading { Vec2, direction, random, saturate, smoothstep }
import ./lattice { Cell, Side }
import ./senses { Senses }
import ./tissue { Footing }

pub const steps_per_second = 30
pub const step_seconds: F32 = 1 / F32(steps_per_second)

// How hard a mismatch in each chemical pulls. B pulls harder, so fibers fan out as they arrive.
const pull_of_a: F32 = 850
const pull_of_b: F32 = 1400

// A chemical that changes by this much in one cell, as at a graft's seam, is too steep to read, and
// a tip coasts straight over it.
const numbing_slope: F32 = 0.18

// A stranded tip gives up if it can't get this many cells from one spot in this many seconds.
const headway: F32 = 3
const persistence: F32 = 1

// A pull that's weaker than this means that a tip is within a few cells of its match.
const faint_pull: F32 = 5

// A tip that has found nowhere to land withers after this many seconds.
pub const lifetime: F32 = 48

// What a fiber is born with. `patience` is how many seconds it searches the sheet before it's ready
// to land, and `grit` is how many it will spend on getting around barriers, which it likes to keep
// `shyness` cells away from.
pub data Nature { address: Vec2, speed: F32, patience: F32, grit: F32, shyness: F32 }

// `offset` is from the center of its cell. `whim` is the angle in which it's idly wandering.
// `last_position` is where it was a step ago, which is only kept so that it can be drawn smoothly.
// `drift` is how far it has got since it was stranded. That and `time_stranded` start again
// whenever it makes headway.
pub type Tip {
  pub readonly nature: Nature,
  pub readonly cell: Cell,
  offset: Vec2,
  pub readonly last_position: Vec2,
  velocity: Vec2 = Vec2.zero(),
  pub readonly age: F32 = 0,
  time_on_sheet: F32 = 0,
  time_detouring: F32 = 0,
  time_stranded: F32 = 0,
  drift: Vec2 = Vec2.zero(),
  whim: F32,
  seed: u32,
}

pub fn Tip.new(nature: Nature, at: Vec2, seed: u32) -> Tip {
  cell = lattice.cell_near(at)
  Tip {
    nature,
    cell,
    offset: at - lattice.center(cell),
    last_position: at,
    whim: random(seed) * 100,
    seed,
  }
}

pub fn Tip.position(self) -> Vec2 { lattice.center(@cell) + @offset }

pub fn Tip.is_ready(self) -> Bool { @time_on_sheet > @nature.patience }

pub fn Tip.advance(edit self, senses: Senses, avoids_crowds: Bool) {
  @last_position = @position()
  @age += step_seconds
  if senses.sheet.level > 0 { @time_on_sheet += step_seconds }
  @seed = @seed +% 1
  @whim += (random(@seed) - 0.5) * 1.6

  wish = @skirt_barrier(limit(@wish(senses, avoids_crowds), @nature.speed), senses)
  wander = direction(@whim) * (0.25 + wish.length() * 0.2 + @desperation() * 4)
  @velocity = @velocity.mix(wish + wander, 0.2)
  moved = @creep(@velocity * step_seconds, @open_sides(senses))
  if not @has_given_up() { @note_headway(moved, senses) }
}

fn Tip.has_given_up(self) -> Bool { @time_stranded > persistence }

fn Tip.keeps_to(self, footing: Footing) -> Bool {
  footing == :main_piece or (footing == :span and not @has_given_up())
}

// A tip never enters a barrier, or leaves the footing that it keeps to.
fn Tip.open_sides(self, senses: Senses) -> [Bool; 6] {
  var is_open = [false; 6]
  for side, footing in senses.beside {
    is_open[side] = footing != :barrier and (@keeps_to(footing) or not @keeps_to(senses.footing))
  }

  is_open
}

fn Tip.note_headway(edit self, moved: Vec2, senses: Senses) {
  if @is_stranded(senses) { @time_stranded += step_seconds }
  if @time_stranded == 0 { return }
  @drift += moved
  if @drift.length() > headway { (@drift, @time_stranded) = (Vec2.zero(), 0) }
}

// It's no use staying in a cut, or on a crumb that's far from its match.
fn Tip.is_stranded(self, senses: Senses) -> Bool {
  senses.footing == :span and (senses.sheet.level <= 0 or @pull(senses).length() > faint_pull)
}

// What `advance` makes of a tip, for use in claims.
pub fn Tip.advanced(self, senses: Senses, avoids_crowds: Bool) -> Tip {
  var next = self
  next.advance(senses, avoids_crowds)
  next
}

// This rises from 0 to 1 while a tip is ready to land, but finds no vacancy.
fn Tip.desperation(self) -> F32 { saturate((@time_on_sheet - @nature.patience) / 14) }

fn Tip.wish(self, senses: Senses, avoids_crowds: Bool) -> Vec2 {
  if not @keeps_to(senses.footing) {
    return senses.scent.slope.normalize_or_zero() * @nature.speed
  }

  steepness = max(senses.a.slope.length(), senses.b.slope.length())
  if steepness > numbing_slope { return @velocity.normalize_or_zero() * (@nature.speed * 0.4) }

  // A stranded tip hurries, so it soon finds out whether its match is still there.
  pull = @pull(senses)
  toward_match = if @is_stranded(senses) {
    slide_along_span(pull + pull.normalize_or_zero() * (@nature.speed * 0.4), senses.beside)
  } else {
    pull
  }

  toward_vacancy = senses.vacancy.slope * (if @is_ready() { 6 } else { 0 })
  away_from_crowd = senses.pressure.slope * (if avoids_crowds { -1 } else { 0 })
  toward_match + toward_vacancy + away_from_crowd
}

fn Tip.pull(self, senses: Senses) -> Vec2 {
  senses.a.slope * ((@nature.address.x - senses.a.at(@offset)) * pull_of_a)
    + senses.b.slope * ((@nature.address.y - senses.b.at(@offset)) * pull_of_b)
}

// Leaves out the parts of a wish that lead out of the span, so that a tip doesn't snag on its
// jagged edge. The parts along all six sides add up to one and a half times the wish.
fn slide_along_span(wish: Vec2, beside: [Footing; 6]) -> Vec2 {
  var sum = Vec2.zero()
  for side, way in lattice.directions {
    if beside[side] != :outside { sum += way * max(wish.dot(way), 0) }
  }

  sum / 1.5
}

// A tip that meets a barrier follows it in whichever way it was already leaning. Once its grit has
// run out, it only slides as far as its wish takes it.
fn Tip.skirt_barrier(edit self, wish: Vec2, senses: Senses) -> Vec2 {
  closeness = smoothstep(-@nature.shyness - 1.2, -@nature.shyness, senses.barrier.at(@offset))
  if closeness == 0 { return wish }
  inward = senses.barrier.slope.normalize_or_zero()
  if wish.dot(inward) <= 0 { return wish }

  @time_detouring += step_seconds
  along = inward.perpendicular()
  pace = if @time_detouring > @nature.grit {
    wish.dot(along)
  } else if @velocity.dot(along) < 0 {
    -wish.length()
  } else {
    wish.length()
  }

  wish.mix(along * pace, closeness)
}

// Moves a short way, which may be over one open side of the cell. Returns how far it got.
fn Tip.creep(edit self, shift: Vec2, is_open: [Bool; 6]) -> Vec2 {
  (offset, way_out) = meet_sides(@offset + shift, is_open)
  moved = offset - @offset
  @offset = offset
  if way_out is some(side) {
    @cell = lattice.neighbor(@cell, side)

    // A long step past a corner could leave the tip well outside its new cell too.
    @offset = limit(@offset - lattice.directions[side], 0.85)
  }

  moved
}

// Holds an offset back from the closed sides, and finds the open one that it's farthest beyond.
fn meet_sides(wanted: Vec2, is_open: [Bool; 6]) -> (Vec2, Side?) {
  claim if result.1 is some(side) { is_open[side] }

  var offset = wanted, way_out: Side? = none, farthest: F32 = 0
  for side, way in lattice.directions {
    overshoot = offset.dot(way) - 0.5
    if overshoot > 0 and not is_open[side] { offset -= way * overshoot }
    if overshoot > farthest and is_open[side] { (way_out, farthest) = (side, overshoot) }
  }

  (offset, way_out)
}

fn limit(vector: Vec2, length: F32) -> Vec2 { vector * (length / max(vector.length(), length)) }

// A tip can't steer by knowing where it is. Put in any other cell and given the same senses, it
// would make the same move, be just as ready to land, and remember nothing different.
pub proof fn steering_ignores_position(
  tip: Tip,
  cell: Cell,
  last_position: Vec2,
  senses: Senses,
  avoids_crowds: Bool,
) {
  spec here = tip.advanced(senses, avoids_crowds)
  spec there = Tip { ..tip, cell, last_position }.advanced(senses, avoids_crowds)
  claim identical(there, Tip { ..here, cell: there.cell, last_position: there.last_position })
  claim here.is_ready() == there.is_ready()
  claim (here.cell == tip.cell and there.cell == cell) or any side in 0..6 {
    here.cell == lattice.neighbor(tip.cell, side) and there.cell == lattice.neighbor(cell, side)
  }
}
