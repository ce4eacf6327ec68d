import vectors { vec2 }

fn balances(feet: [Vec2], center: Vec2, margin: F64 = 0.0) -> Bool {
  Support.balanced(margin).holds(feet, center, center)
}

const square: List<Vec2> = [vec2(1.0, 1.0), vec2(-1.0, -1.0), vec2(1.0, -1.0), vec2(-1.0, 1.0)]

test "the margin is measured from the nearest edge" {
  expect balances(square, vec2(0.75, 0.0), 0.25)
  expect not balances(square, vec2(0.75, 0.0), 0.26)
  expect balances(square, vec2(1.0, 0.0)) and not balances(square, vec2(1.01, 0.0))
}

test "both ends of the body's move have to be supported" {
  expect not Support.balanced(0.0).holds(square, vec2(0.0, 0.0), vec2(2.0, 0.0))
  expect not Support.balanced(0.0).holds(square, vec2(2.0, 0.0), vec2(0.0, 0.0))
}

test "feet in a line don't balance anything" {
  row = [vec2(-1.0, 0.0), vec2(1.0, 0.0), vec2(0.0, 0.0), vec2(0.0, 0.0)]
  expect not balances(row[..each(0..=4)], vec2(0.0, 0.0))
}

test "a count of feet ignores where they are" {
  far = vec2(9.0, 9.0)
  expect Support.feet_down(4).holds(square, far, far)
  expect not Support.feet_down(5).holds(square, far, far)
}

type Coordinate = Int where -3 <= it <= 3

// A small grid makes repeated and collinear feet common, and keeps the arithmetic exact.
test "a point is balanced just when some three feet surround it" (
  places: List<(Coordinate, Coordinate)>,
  x: Coordinate,
  y: Coordinate,
) {
  feet = places.first_items(10).map(place => vec2(F64(place.0), F64(place.1)))
  center = vec2(F64(x), F64(y))
  is_surrounded = feet.any(a => feet.any(b => feet.any(c => {
    (b - a).cross(c - a) > 0.0
      and [(a, b), (b, c), (c, a)].all(((from, to)) => (to - from).cross(center - from) >= 0.0)
  })))

  expect balances(feet, center) == is_surrounded
}

test "a slanting row of feet doesn't balance a weight that's in line with it but past its end" {
  for turn in 0..2000 {
    along = vec2((F64(turn) / 300).cos(), (F64(turn) / 300).sin())
    for origin in [vec2(0.0, 0.0), vec2(0.3, 0.7)] {
      row = [0.1, 0.4, 0.7, 1.3].map(place => origin + along * place)
      for count in 3..=4 {
        expect not balances(row[..count], origin)
          and not balances(row[..count], origin + along * 2.0)
      }
    }
  }
}

test "a ring that the claims accept can't be made by counting one or two feet again" {
  a = vec2(1.0, 0.0)
  b = vec2(-1.0, 0.0)
  claim not goes_around([a, a, a], vec2(9.0, 9.0), 5.0)
  claim not goes_around([a, b, b], vec2(0.0, 0.0), 0.0)
  claim not goes_around([a, b, a, b], vec2(0.0, 0.0), 0.0)
  claim goes_around([a, vec2(0.0, 1.0), b], vec2(0.0, 0.0), 0.0)
}
