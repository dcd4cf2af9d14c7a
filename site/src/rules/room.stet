// The student's setting for how many fibers one landing place can take. Each cell of the sheet is a
// landing place.
pub type Room = Size where 1 <= it <= 3

pub const usual_room: Room = 2
