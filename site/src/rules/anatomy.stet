// Where the eye, the optic nerve and the sheet of brain are.
//
// A *spot* in the eye is a point of the unit disc. So is an *address*, whose x and y are the levels
// of the two chemicals, A and B, that a fiber looks for on the sheet. Until the eye is operated on,
// each cell's address is its spot.
import shading { Vec2, direction, sin, smoothstep, sqrt, vec2 }

pub const eye_center: Vec2 = vec2(30, 45)
pub const eye_radius: F32 = 25
pub const iris_width: F32 = 3.3
pub const sheet_center: Vec2 = vec2(128, 45)
pub const sheet_radius: F32 = 39.5

// On an untouched sheet, the whole eye's picture fills a circle of this radius.
pub const map_radius: F32 = 34.5

const golden_angle: F32 = 2.3999632

// The eye's cells are packed like a sunflower's seeds, which covers it evenly for any count.
pub fn address_of(cell: Int, count: Size) -> Vec2 {
  direction(F32(cell) * golden_angle) * remoteness(cell, count)
}

// How far a cell is from the eye's center, from 0 to 1. Later cells are farther out.
pub fn remoteness(cell: Int, count: Size) -> F32 { sqrt((F32(cell) + 0.5) / F32(count)) }

pub fn addresses(count: Size) -> List<Vec2> {
  List.filled_by(count, cell => address_of(cell, count))
}

pub fn in_eye(spot: Vec2) -> Vec2 { eye_center + spot * eye_radius }

pub fn is_on_eye(at: Vec2) -> Bool { (at - eye_center).length() < eye_radius + iris_width }

// Where a fiber with this address belongs on an untouched sheet. No tip is told this.
pub fn proper_spot(address: Vec2) -> Vec2 { sheet_center + address * map_radius }

// How far inside the whole sheet a point is. It's negative outside.
pub fn depth_in_sheet(at: Vec2) -> F32 {
  offset = at - sheet_center
  angle = offset.y.atan2(offset.x)
  sheet_radius + sin(angle * 2 + 1.5) * 0.9 + sin(angle * 5 + 1) * 0.3 - offset.length()
}

// A third chemical, which leads tips from the eye to the sheet. It rises toward the brain, and
// falls away on both sides of a winding ridge, along which the fibers gather into a nerve.
pub fn route_scent(at: Vec2) -> F32 {
  ridge = eye_center.y
    + sin((at.x - 50) * 0.17) * 5.5 * smoothstep(44, 58, at.x) * smoothstep(88, 76, at.x)
  astray = max((at.y - ridge).abs() - 3, 0)
  at.x - astray * astray * (0.016 + 0.04 * smoothstep(30, 70, at.x))
}
