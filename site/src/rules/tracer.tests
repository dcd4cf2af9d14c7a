import shading { vec2 }
import ./eye { Eye }
import ./helpers { grown }
import ./tissue { Tissue }

test "dye at either end picks out a few fibers from the same spot of the eye" {
  set_time_limit(60s)
  growth = grown(Eye(3000), Tissue())
  address = vec2(0.5, -0.3)
  for drop in [anatomy.in_eye(address), anatomy.proper_spot(address)] {
    dyed = growth.fibers.filter(fiber => is_dyed(fiber, drop))
    expect 1 <= dyed.size <= 10
    expect dyed.all(fiber => (fiber.address() - address).length() < 0.08)
  }
}
