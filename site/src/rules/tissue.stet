// The ground that the fibers grow over, and the ways in which the student can alter it.
import shading { Vec2, direction, floor, saturate, smoothstep }
import ./anatomy
import ./lattice { Cell, cell_count }
import ./remains { Remains }
import ./room { Room }
import ./stroke { Stroke }

// A barrier's repellent seeps this far beyond its edge.
pub const barrier_reach: F32 = 4

// A barrier is plain to see around any cell that's `core_depth` inside it. The edge of a whole
// stroke is always within `core_reach` of such a cell.
const core_depth: F32 = 0.5
const core_reach: F32 = 1.7

// An edge of the sheet is drawn with a glow, which reaches this far in.
pub const glow_reach: F32 = 8

// The sheet's own scent falls by 1 in each cell, and anywhere in a cut it outdoes the route's.
const sheet_scent: F32 = 400

const rounding_error: F32 = 0.0001

// Which cells the whole sheet covers.
const is_in_outline: List<Bool> =
  List.filled_by(cell_count, cell => anatomy.depth_in_sheet(lattice.center(cell)) > 0)

const outline: List<Cell> =
  List.filled_by(cell_count, cell => Cell(cell)).filter(cell => is_in_outline[cell])

// The tissue in one cell. `chemicals` has the levels of A and B. `sheet` and `barrier` say how deep
// inside each of those the cell is, and are negative outside. `span` is 1 on the sheet and in a cut
// between two parts of it, and `main_piece` is 1 where the scent leads. Elsewhere they're 0.
pub data Patch { chemicals: Vec2, scent: F32, sheet: F32, barrier: F32, span: F32, main_piece: F32 }
pub Patch is vector

pub fn Patch.is_sheet(self) -> Bool { @sheet > 0 }
pub fn Patch.is_barrier(self) -> Bool { @barrier > 0 }

// What a tip would find underfoot. A `span` is a crumb, or a cut between two parts of the sheet.
pub type Ground = barrier | main_piece | span | outside

pub fn Patch.ground(self) -> Ground {
  if @is_barrier() { return :barrier }
  if @main_piece > 0 { :main_piece } else if @span > 0 { :span } else { :outside }
}

// What counts is whether it's a barrier or a landing place, and a place's chemicals. How far it is
// from an edge doesn't, since a brush shifts that in cells that it leaves as they were.
fn Patch.looks_like(self, other: Patch) -> Bool {
  if @is_barrier() or other.is_barrier() { return @is_barrier() == other.is_barrier() }
  if not @is_sheet() or not other.is_sheet() { return @is_sheet() == other.is_sheet() }
  (@chemicals - other.chemicals).length() <= rounding_error
}

fn untouched_patch(at: Vec2) -> Patch {
  sheet = anatomy.depth_in_sheet(at)
  Patch {
    chemicals: (at - anatomy.sheet_center) / anatomy.map_radius,
    scent: scent_at(at, if sheet > 0 { 0 } else { none }),
    sheet,
    barrier: -barrier_reach,
    span: mark(sheet > 0),
    main_piece: mark(sheet > 0),
  }
}

fn mark(is_there: Bool) -> F32 {
  if is_there { 1 } else { 0 }
}

// The scent leads along the nerve's route to the sheet's outline, and from there to what's left.
// There are no `steps_to_sheet` outside the outline, or where a barrier shuts the way.
fn scent_at(at: Vec2, steps_to_sheet: Int?) -> F32 {
  steps = steps_to_sheet else return anatomy.route_scent(at)

  // The tilt keeps a tip going if it's just as far from two edges.
  sheet_scent - F32(steps) + at.x * 0.1
}

pub type Tissue { pub readonly patches: List<Patch> } where patches.size == cell_count

pub fn Tissue.new() -> Tissue {
  Tissue { patches: List.filled_by(cell_count, cell => untouched_patch(lattice.center(cell))) }
}

// How many fibers can land in each cell.
pub fn Tissue.capacities(self, room: Room) -> List<Size> {
  claim result.size == cell_count
  claim every cell, patch in @patches {
    result[cell] == (if patch.is_sheet() and not patch.is_barrier() { room } else { 0 })
  }

  @patches.map(patch => if patch.is_sheet() and not patch.is_barrier() { room } else { 0 })
}

pub fn Tissue.looks_like(self, other: Tissue) -> Bool {
  for cell, patch in @patches {
    if not patch.looks_like(other.patches[cell]) { return false }
  }

  true
}

fn Tissue.alter(edit self, change: fn(Vec2, edit Patch)) {
  for cell in 0..cell_count { change(lattice.center(cell), edit @patches[cell]) }
}

// For a change that may move the sheet's edge.
fn Tissue.reshape(edit self, change: fn(Vec2, edit Patch)) {
  @alter(change)
  @survey()
}

// Brings the scent, the span and the main pieces up to date, which only vary within the outline.
fn Tissue.survey(edit self) {
  var is_sheet = List.filled(cell_count, false), is_clear = List.filled(cell_count, false)
  for cell in outline {
    (is_sheet[cell], is_clear[cell]) = (@patches[cell].is_sheet(), not @patches[cell].is_barrier())
  }

  left = Remains.of(is_sheet, is_clear)
  for cell in outline {
    steps = left.steps[cell]
    edit patch = @patches[cell]
    patch.scent = scent_at(lattice.center(cell), steps)
    (patch.span, patch.main_piece) = (mark(left.is_spanned[cell]), mark(steps == 0))
  }
}

// Wipes away any barrier that's too thin to see, and any repellent that has no barrier to seep
// from. Those are left where Heal, the eye or the world's edge takes a part of a stroke.
fn Tissue.clear_unseen_barrier(edit self, stroke: Stroke, radius: F32) {
  reach = radius + core_depth + core_reach + barrier_reach
  for cell in 0..cell_count {
    level = @patches[cell].barrier
    if not (-barrier_reach < level < core_depth) { continue }
    if stroke.distance_to(lattice.center(cell)) > reach { continue }
    gap = lattice.distance_to_nearest(cell, near => @patches[near].barrier >= core_depth)
    @patches[cell].barrier = max(min(level, core_reach - gap), -barrier_reach)
  }
}

// A barrier stops short of the eye, so that no fiber is born inside one.
pub fn Tissue.paint_barrier(edit self, stroke: Stroke, radius: F32) {
  @alter((at, edit patch) => {
    depth = radius - stroke.distance_to(at)
    if depth <= patch.barrier { return }
    beyond_eye = (at - anatomy.eye_center).length() - anatomy.eye_radius - barrier_reach
    patch.barrier = max(patch.barrier, min(depth, beyond_eye))
  })

  @clear_unseen_barrier(stroke, radius)
  @survey()
}

pub fn Tissue.cut(edit self, stroke: Stroke, radius: F32) {
  @reshape((at, edit patch) => {
    patch.sheet = min(patch.sheet, stroke.distance_to(at) - radius)
  })
}

// Removes the half of the sheet that's farther from the eye.
pub fn Tissue.remove_half(edit self) {
  @reshape((at, edit patch) => {
    patch.sheet = min(patch.sheet, anatomy.sheet_center.x + 0.25 - at.x)
  })
}

// Drags both gradients along with the brush, like wet paint.
pub fn Tissue.smear(edit self, stroke: Stroke, radius: F32) {
  before = copy self
  @alter((at, edit patch) => {
    grip = smoothstep(radius, 0, stroke.distance_to(at))
    if grip > 0 {
      patch.chemicals = before.chemicals_at(at - (stroke.to - stroke.from) * grip * 0.7)
    }
  })
}

// Lifts out a disc of the sheet, and puts it back turned clockwise by an angle in radians.
pub fn Tissue.turn_graft(edit self, middle: Vec2, radius: F32, angle: F32) {
  before = copy self
  @alter((at, edit patch) => {
    if (at - middle).length() < radius {
      patch.chemicals = before.chemicals_at(middle + (at - middle).rotate(direction(-angle)))
    }
  })
}

// Replaces the levels of A and B everywhere, by a function of what they were.
pub fn Tissue.regrade(edit self, change: fn(Vec2) -> Vec2) {
  @alter((_, edit patch) => { patch.chemicals = change(patch.chemicals) })
}

// Undoes every alteration under the brush. A barrier is cut off cleanly at the brush's ring, and
// the rest is blended in toward that.
pub fn Tissue.heal(edit self, stroke: Stroke, radius: F32) {
  @alter((at, edit patch) => {
    distance = stroke.distance_to(at)
    patch.barrier = min(patch.barrier, max(distance - radius, -barrier_reach))
    grip = smoothstep(radius, radius * 0.6, distance)
    if grip == 0 { return }
    healthy = untouched_patch(at)
    patch.chemicals = patch.chemicals.mix(healthy.chemicals, grip)
    patch.sheet += (healthy.sheet - patch.sheet) * grip
  })

  @clear_unseen_barrier(stroke, radius)
  @clear_healed_edge(stroke, radius)
  @survey()
}

// A cut's edge glows for some way into the sheet, beyond the ring that heals it. That glow has to
// go with the cut, since healing it alone would be no change.
fn Tissue.clear_healed_edge(edit self, stroke: Stroke, radius: F32) {
  for cell in 0..cell_count {
    (at, level) = (lattice.center(cell), @patches[cell].sheet)
    if not (0 < level < glow_reach) or stroke.distance_to(at) > radius + glow_reach { continue }
    gap = lattice.distance_to_nearest(
      cell,
      near => is_in_outline[near] and not @patches[near].is_sheet(),
    )

    // The edge may be over a cell nearer than the nearest cell that's cut.
    @patches[cell].sheet = max(level, min(gap - 1.2, anatomy.depth_in_sheet(at)))
  }
}

pub fn Tissue.chemicals_at(self, at: Vec2) -> Vec2 { patch_at(@patches, at).chemicals }

// Blends the patches in the two rows of cells that a point lies between. Past the world's edge
// those are its last cells, but a barrier in them soon ends.
pub fn patch_at(patches: [Patch], at: Vec2) -> Patch {
  rows_down = at.y / lattice.row_height
  row = floor(rows_down).to_int_clamped(0, lattice.rows - 2)
  (upper, lower) = (patch_in_row(patches, row, at.x), patch_in_row(patches, row + 1, at.x))
  blend = upper + (lower - upper) * saturate(rows_down - F32(row))
  beyond = (at - at.max(lattice.center(0)).min(lattice.center(cell_count - 1))).length()
  Patch { ..blend, barrier: max(blend.barrier - beyond * 3, -barrier_reach) }
}

fn patch_in_row(patches: [Patch], row: Int, x: F32) -> Patch {
  along = x - F32(row % 2) * 0.5
  column = floor(along).to_int_clamped(0, lattice.columns - 2)
  (left, right) = (patches[lattice.cell_in(column, row)], patches[lattice.cell_in(column + 1, row)])
  left + (right - left) * saturate(along - F32(column))
}
