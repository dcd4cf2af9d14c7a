// What the fibers grow over: the sheet, its chemicals, the barriers and the scent.
import shading { Vec2 }
import ./anatomy
import ./lattice { Cell, cell_count }
import ./remains { Remains }
import ./room { Room }

// A barrier's repellent seeps this far beyond its edge.
pub const barrier_reach: F32 = 4

// An edge of the sheet is drawn with a glow, which reaches this far in.
pub const glow_reach: F32 = 8

// The sheet's own scent falls by 1 in each cell, and anywhere in a cut it outdoes the route's.
const sheet_scent: F32 = 400

// Which cells the whole sheet covers.
pub const is_in_outline: List<Bool> =
  List.filled_by(cell_count, cell => anatomy.depth_in_sheet(lattice.center(cell)) > 0)

const outline: List<Cell> =
  List.filled_by(cell_count, cell => Cell(cell)).filter(cell => is_in_outline[cell])

// The tissue in one cell. `chemicals` has the levels of A and B. `sheet` and `barrier` say how deep
// inside each of those the cell is, and are negative outside. `span` is 1 on the sheet and in a cut
// between two parts of it, and `main_piece` is 1 where the scent leads. Elsewhere they're 0.
pub data Patch { chemicals: Vec2, scent: F32, sheet: F32, barrier: F32, span: F32, main_piece: F32 }
pub Patch is vector

pub fn Patch.is_sheet(self) -> Bool { @sheet > 0 }
pub fn Patch.is_barrier(self) -> Bool { @barrier > 0 }

// What a tip would find underfoot. A `span` is a crumb, or a cut between two parts of the sheet.
pub type Footing = barrier | main_piece | span | outside

pub fn Patch.footing(self) -> Footing {
  if @is_barrier() { return :barrier }
  if @main_piece > 0 { :main_piece } else if @span > 0 { :span } else { :outside }
}

pub fn untouched_patch(at: Vec2) -> Patch {
  sheet = anatomy.depth_in_sheet(at)
  Patch {
    chemicals: (at - anatomy.sheet_center) / anatomy.map_radius,
    scent: scent_at(at, if sheet > 0 { 0 } else { none }),
    sheet,
    barrier: -barrier_reach,
    span: mark(sheet > 0),
    main_piece: mark(sheet > 0),
  }
}

fn mark(is_there: Bool) -> F32 {
  if is_there { 1 } else { 0 }
}

// The scent leads along the nerve's route to the sheet's outline, and from there to what's left.
// There are no `steps_to_sheet` outside the outline, or where a barrier shuts the way.
fn scent_at(at: Vec2, steps_to_sheet: Int?) -> F32 {
  steps = steps_to_sheet else return anatomy.route_scent(at)

  // The tilt keeps a tip going if it's just as far from two edges.
  sheet_scent - F32(steps) + at.x * 0.1
}

pub type Patches = List<Patch> where it.size == cell_count

// Other modules can only change this by `regrade` and `reshape`, so its scent is never stale.
pub type Tissue { pub readonly patches: Patches }

pub fn Tissue.new() -> Tissue {
  Tissue { patches: List.filled_by(cell_count, cell => untouched_patch(lattice.center(cell))) }
}

// How many fibers can land in each cell.
pub fn Tissue.capacities(self, room: Room) -> List<Size> {
  claim result.size == cell_count
  claim every cell, patch in @patches {
    result[cell] == (if patch.is_sheet() and not patch.is_barrier() { room } else { 0 })
  }

  @patches.map(patch => if patch.is_sheet() and not patch.is_barrier() { room } else { 0 })
}

// Replaces each cell's levels of A and B, by a function of its center and of what they were.
pub fn Tissue.regrade(edit self, change: fn(Vec2, Vec2) -> Vec2) {
  for cell, edit patch in @patches {
    patch.chemicals = change(lattice.center(cell), patch.chemicals)
  }
}

// For a change that may move the edge of the sheet or of a barrier.
pub fn Tissue.reshape(edit self, change: fn(edit Patches)) {
  change(edit @patches)
  @survey()
}

// Brings the scent, the span and the main pieces up to date, which only vary within the outline.
fn Tissue.survey(edit self) {
  if outline.all(cell => @patches[cell].is_sheet()) { @survey_uncut() } else { @survey_remains() }
}

// With no cut, all that's clear is a main piece. That saves a search at each movement of the brush.
fn Tissue.survey_uncut(edit self) {
  for cell in outline {
    is_clear = not @patches[cell].is_barrier()
    @patches[cell].note_survey(cell, if is_clear { 0 } else { none }, is_clear)
  }
}

fn Tissue.survey_remains(edit self) {
  var is_sheet = List.filled(cell_count, false), is_clear = List.filled(cell_count, false)
  for cell in outline {
    (is_sheet[cell], is_clear[cell]) = (@patches[cell].is_sheet(), not @patches[cell].is_barrier())
  }

  left = Remains.of(is_sheet, is_clear)
  for cell in outline {
    @patches[cell].note_survey(cell, left.steps[cell], left.is_spanned[cell])
  }
}

fn Patch.note_survey(edit self, cell: Cell, steps_to_sheet: Int?, is_spanned: Bool) {
  @scent = scent_at(lattice.center(cell), steps_to_sheet)
  (@span, @main_piece) = (mark(is_spanned), mark(steps_to_sheet == 0))
}
