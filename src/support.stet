// Decides whether the planted feet hold the body up. All points are as seen from above.
import ./motion { Vec2 }

// `balanced` keeps the center of mass over the polygon of the planted feet, and at least that far
// inside its edges. `feet_down` only asks for that many planted feet, which suits a creature that
// keeps its balance by moving, such as a biped or a horse at a trot.
pub type Support = balanced(F64) | feet_down(Int)

// Whether these feet hold the body up while its center of mass moves straight from one point to
// another. The polygon is convex, so it's enough to test the two ends.
internal fn Support.holds(self, feet: [Vec2], from: Vec2, to: Vec2) -> Bool {
  match self {
    :feet_down(count) => feet.size >= count
    :balanced(margin) => {
      corners = convex_hull(feet)
      is_inside(corners, from, margin) and is_inside(corners, to, margin)
    }
  }
}

// The corners go counterclockwise. Fewer than three have no inside.
fn is_inside(corners: [Vec2], point: Vec2, margin: F64) -> Bool {
  if corners.size < 3 { return false }
  for i, corner in corners {
    edge = corners[(i + 1) % corners.size] - corner
    if not (edge.cross(point - corner) >= margin * edge.length()) { return false }
  }

  true
}

// Returns the corners counterclockwise, by Andrew's monotone chain.
fn convex_hull(points: [Vec2]) -> List<Vec2> {
  var sorted = points.sorted_by(point => (point.x, point.y))
  lower = half_hull(sorted)
  sorted.reverse()
  lower + half_hull(sorted)
}

// Leaves out the last corner, since the other half starts there.
fn half_hull(sorted: [Vec2]) -> List<Vec2> {
  var chain = List<Vec2>()
  for point in sorted {
    while chain.size >= 2 and not turns_left(chain[chain.size - 2], chain[chain.size - 1], point) {
      _ = chain.pop()
    }

    chain.push(point)
  }

  _ = chain.pop()
  chain
}

fn turns_left(a: Vec2, b: Vec2, c: Vec2) -> Bool { (b - a).cross(c - a) > 0.0 }
