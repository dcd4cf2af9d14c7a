// Ready-made eyes, after the classic operations on fish and frogs.
import shading { vec2 }
import ./anatomy
import ./eye { Eye }

// The `summary` is for a caption that has to speak of the sheet too.
pub table Operation | label: Str    | summary: Str {
  whole             | "Whole"       | "The eye is whole."
  half              | "Half an eye" | "The far half of the eye is dead."
  turned            | "Turned"      | "The eye has had a half turn."
  doubled           | "Doubled"     | "The eye's near half is doubled."
}

pub table explanation(operation: Operation) -> Str {
  :whole   => "Nothing has been done to the eye."
  :half    => "The half of the eye that's farther from the brain is dead, so it sends no fibers."
  :turned  => "The eye has been given a half turn, but its fibers still seek their old places."
  :doubled => "The eye's far half is a mirror image of its near half, so both seek the same places."
}

pub fn Operation.prepare(self, cell_count: Size) -> Eye {
  claim result.cells.size == cell_count
  claim every id, cell in result.cells {
    home = anatomy.address_of(id, cell_count)
    identical(cell.spot, if self == :turned { vec2(-home.x, -home.y) } else { home })
      and identical(cell.address, if self == :doubled { vec2(home.x.abs(), home.y) } else { home })
      and cell.is_alive == not (self == :half and home.x < 0)
  }

  var prepared =
    Eye(cell_count, turns: if self == :turned { 2 } else { 0 }, is_doubled: self == :doubled)
  if self == :half { prepared.kill_far_half() }
  prepared
}
