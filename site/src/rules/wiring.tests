test "a fiber connects only once" {
  var wiring = Wiring(1, [2, 2])
  expect wiring.connect(0, 1)
  expect not wiring.connect(0, 0)
  expect not wiring.connect(0, 1)
  expect wiring.loads == [0, 1]
}

test "a full place turns a fiber away, which may then land elsewhere" {
  var wiring = Wiring(3, [2, 0, 1])
  expect wiring.connect(0, 0)
  expect wiring.connect(1, 0)
  expect not wiring.connect(2, 0)
  expect not wiring.connect(2, 1)
  expect wiring.connect(2, 2)
}

test "crossed fibers carry a crossed picture, and a loose one carries nothing" {
  var wiring = Wiring(4, [2, 2, 2])
  for (fiber, place) in [(0, 2), (1, 0), (2, 0)] { expect wiring.connect(fiber, place) }
  expect wiring.transmit([10, 200, 100, 255]) == [300, 0, 10]
}
