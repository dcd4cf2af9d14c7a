// The maps that the ready-made eyes and the experiments give, down to each fiber's landing place.
import ./experiments { Experiment }
import ./helpers { grow_out, nerve }
import ./lab { Lab }
import ./operations { Operation }
import ./room { Room }

fn fingerprint(operation: Operation, experiment: Experiment, room: Room) -> Int {
  var lab = Lab(), sum = 0
  grow_out(edit lab, [:operate(operation), :run(experiment)], room: room)
  for landing in nerve(lab).wiring.places { sum = (sum * 31 + (landing else 0)) % 999_983 }
  sum
}

// Each has its fingerprints at Rooms 1, 2 and 3.
const known_maps: List<(Operation, Experiment, [Int; 3])> = [
  (:whole, :untouched, [986418, 690313, 141405]),
  (:whole, :half, [102120, 607714, 114409]),
  (:whole, :scars, [610313, 713008, 771462]),
  (:whole, :whirlpool, [664230, 82955, 876248]),
  (:whole, :graft, [613148, 400685, 175486]),
  (:whole, :mirror, [437726, 122704, 770439]),
  (:whole, :knockout, [277861, 80245, 293714]),
  (:half, :untouched, [592563, 170985, 743579]),
  (:turned, :untouched, [2235, 158146, 586763]),
  (:doubled, :untouched, [858031, 126038, 508393]),
]

test "each experiment and ready-made eye gives a known map, at each Room" {
  set_time_limit(120s)
  (operation, experiment, fingerprints) = each(known_maps)
  room = Room(each(1, 2, 3))
  expect fingerprint(operation, experiment, room) == fingerprints[room - 1]
}
