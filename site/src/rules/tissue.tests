import random
import ./helpers { stroke_near }
import ./painting

test "on an uncut sheet, the quick survey finds just what the full one does" (seed: u32) {
  set_time_limit(120s)
  var rng = random.new(seed), tissue = Tissue()
  for _ in 0..3 {
    painting.paint_barrier(edit tissue, stroke_near(edit rng, anatomy.sheet_center, 70), 1.2)
  }

  var searched = copy tissue
  searched.survey_remains()
  expect tissue == searched
}
