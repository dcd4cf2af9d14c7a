// What passes between the page and the Lab: the student's choices one way, and a report the other.
import ./rules/census { Census }
import ./rules/experiments { Experiment }
import ./rules/eye { Eye }
import ./rules/lab { Lab, Request, fiber_count }
import ./rules/operations { Operation }
import ./rules/order
import ./rules/room { Room, usual_room }
import ./rules/slides { Slide }

pub type Phase = preparing | growing | wired

pub table Pace | label: Str | factor: F32 {
  paused       | "Pause"    | 0
  normal       | "Play"     | 1
  fast         | "Fast"     | 3
}

pub var pace = Pace.normal
pub var avoids_crowds = true
pub var room = usual_room
var requests: List<Request> = []

pub var operation: Operation? = Operation.whole
pub var experiment: Experiment? = Experiment.untouched
pub var phase = Phase.growing
pub var grown_at: List<Room> = []
pub var census = Census {}
pub var in_order: Int? = none
pub var slide = Slide.fish
pub var can_grow = true
pub var can_undo = false

var neighbors = order.neighbors(Eye(fiber_count))

// The Lab's edition, and how many fibers had landed, when `in_order` was last worked out.
var judged = (0, 0)

pub fn ask(request: Request) {
  claim identical(@requests, old @requests + [request])

  if request is :grow | :run(_) | :operate(_) and @pace == :paused { @pace = :normal }
  @requests.push(request)
}

pub fn set_pace(chosen: Pace) { @pace = chosen }
pub fn set_avoids_crowds(is_on: Bool) { @avoids_crowds = is_on }
pub fn set_room(chosen: Room) { @room = chosen }

// Passes on what has been asked since the last frame, moves the Lab on, and reads its state back.
pub fn drive(edit lab: Lab, seconds: F32) {
  // A frame keeps every connection, unless the student has asked for new tissue, a new eye, a
  // new nerve or Undo.
  claim if (old @requests).all(request => request is :show(_) | :begin_drag | :doodle(_)) {
    lab.keeps_wiring_of(old lab)
  }

  // The tips get the student's switch and room as they are.
  claim before advance_at_pace(_, _, switch, given) { switch == @avoids_crowds and given == @room }

  // The page is told at which rooms the fibers on view have grown.
  claim if lab.specimen.growth is some(growth) {
    @grown_at == growth.grown_at
  } else {
    @grown_at.is_empty()
  }

  for request in replace(edit @requests, []) { lab.handle(request) }
  advance_at_pace(edit lab, seconds, @avoids_crowds, @room)

  (@slide, @experiment, @can_undo) = (lab.sight.slide, lab.specimen.experiment, lab.can_undo())
  (@operation, @can_grow) = (lab.specimen.operation, lab.specimen.eye.has_living_cell())
  if lab.specimen.growth is some(growth) {
    @phase = if growth.is_over() { :wired } else { :growing }
    (@census, @grown_at) = (Census.of(growth.fibers), growth.grown_at)
    judge(growth.wiring.places, (lab.edition, @census.in_place + @census.elsewhere))
  } else {
    (@phase, @census, @in_order, @grown_at) = (:preparing, Census {}, none, [])
  }
}

// A connection never moves, so the order only changes with the nerve, or when a fiber lands.
fn judge(places: [Size?], version: (Int, Int)) {
  if version != @judged {
    (@judged, @in_order) = (version, order.percentage(@neighbors, places))
  }
}

// This is here for the proof. A claim that compares a call's arguments with the page's vars can
// only name a function that uses a var itself, which `Lab.advance` doesn't. So `drive` claims what
// it passes to this, and this claims that it passes those on.
fn advance_at_pace(edit lab: Lab, seconds: F32, avoids_crowds: Bool, chosen_room: Room) {
  claim before Lab.advance(_, _, switch, given) { switch == avoids_crowds and given == chosen_room }

  lab.advance(seconds * @pace.factor, avoids_crowds, chosen_room)
}
