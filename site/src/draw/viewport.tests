test "the whole world fits any canvas, and a point can be found again" {
  viewport = Viewport(each(300, 1400), each(500, 900))
  for corner in [Vec2.zero(), lattice.size] {
    uv = viewport.to_canvas(corner)
    expect (uv - 0.5).max_abs_component() < 0.501
    expect (viewport.to_world(uv) - corner).length() < 0.001
  }
}

test "a tall canvas has the world's left end at the top" {
  uv = Viewport(400, 700).to_canvas(vec2(0, lattice.size.y / 2))
  expect (uv - vec2(0.5, 0)).length() < 0.001
}
