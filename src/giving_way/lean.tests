import vectors { vec2 }

const square = [vec2(-1.0, -1.0), vec2(1.0, 1.0), vec2(-1.0, 1.0), vec2(1.0, -1.0)]

fn lean_on_square(upright: Vec2, preferred: Vec2) -> Vec2? {
  haven = try haven_of(:balanced(0.25), square, 0.25)
  haven.lean_near(upright, preferred)
}

test "a weight that's over the feet keeps its lean" {
  expect lean_on_square(vec2(0.7, 0.0), vec2(-0.3, 0.1)) == vec2(-0.3, 0.1)
}

test "a weight that's past an edge or a corner leans just far enough" {
  expect lean_on_square(vec2(0.75, 0.25), Vec2.zero()) == vec2(-0.25, 0.0)
  expect lean_on_square(vec2(2.0, -1.0), Vec2.zero()) == vec2(-1.5, 0.5)
}

test "no lean helps if the feet are too few or too close together" {
  expect haven_of(:balanced(1.1), square, 0.0) is none
  expect haven_of(:balanced(0.0), square[..each(0, 1, 2)], 0.01) is none
  expect haven_of(:feet_down(5), square, 0.0) is none
  expect haven_of(:feet_down(4), square, 0.0) is some(:anywhere)
}

test "a lean that's found puts the weight over the feet" (feet: List<(i8, i8)>, x: i8, y: i8) {
  points = feet.map(((a, b)) => vec2(F64(a), F64(b)))
  haven = haven_of(:balanced(2.0), points, 0.001) else return
  center = vec2(F64(x), F64(y)) + haven.lean_near(vec2(F64(x), F64(y)), Vec2.zero())
  expect Support.balanced(2.0).holds(points, center, center)
}
