import shading { vec2 }
import ./anatomy
import ./helpers { half_sheet }
import ./painting
import ./stroke { Stroke }

fn sense_middle(tissue: Tissue) -> Senses {
  sense(tissue, Crowd(tissue.capacities(2)), lattice.cell_near(anatomy.sheet_center))
}

test "A rises to the right, and B rises downward" {
  senses = sense_middle(Tissue())
  expect (senses.a.slope * anatomy.map_radius - vec2(1, 0)).length() < 0.001
  expect (senses.b.slope * anatomy.map_radius - vec2(0, 1)).length() < 0.001
  expect senses.footing == :main_piece and senses.beside == [Footing.main_piece; 6]
}

test "a barrier and a cut edge are each felt on the sides that face them" {
  var tissue = half_sheet()
  left = anatomy.sheet_center - vec2(2.8, 0)
  painting.paint_barrier(edit tissue, Stroke { from: left - vec2(0, 9), to: left + vec2(0, 9) }, 2)
  senses = sense_middle(tissue)
  expect senses.beside == [Footing.outside, :outside, :main_piece, :barrier, :main_piece, :outside]
  expect senses.barrier.slope.x < -0.9
}

test "a cut with more of the sheet beyond it is spanned, but is no part of a main piece" {
  var tissue = Tissue()
  right = anatomy.sheet_center + vec2(4.2, 0)
  painting.cut(edit tissue, Stroke { from: right - vec2(0, 50), to: right + vec2(0, 50) }, 4)
  senses = sense_middle(tissue)
  expect senses.beside == [Footing.span, :span, :main_piece, :main_piece, :main_piece, :span]
}
