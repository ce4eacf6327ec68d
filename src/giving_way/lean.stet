// Finds the lean that puts the body's weight over its planted feet. All points are as seen from
// above.
import ../pose { Vec2 }
import ../support { Support, convex_hull }

// Where the center of mass may be. A polygon's corners go counterclockwise.
pub type Haven = anywhere | polygon(List<Vec2>)

// Returns where these feet hold the weight with `slack` to spare, or none if there's no such place.
pub fn haven_of(support: Support, feet: [Vec2], slack: F64) -> Haven? {
  match support {
    :feet_down(count) => if feet.size >= count { :anywhere } else { none }
    :balanced(margin) => {
      hull = convex_hull(feet)
      var corners = hull
      for i, from in hull {
        corners = cut(corners, from, hull[(i + 1) % hull.size], margin + slack)
      }

      if corners.size >= 3 { :polygon(corners) } else { none }
    }
  }
}

// Returns the part of a polygon that's at least `margin` to the left of a line.
fn cut(corners: [Vec2], from: Vec2, to: Vec2, margin: F64) -> List<Vec2> {
  edge = to - from
  depths = corners.map(corner => edge.cross(corner - from) - margin * edge.length())
  var kept = List<Vec2>()
  for i, corner in corners {
    next = (i + 1) % corners.size
    if depths[i] >= 0.0 { kept.push(corner) }
    if (depths[i] >= 0.0) != (depths[next] >= 0.0) {
      kept.push(corner.mix(corners[next], depths[i] / (depths[i] - depths[next])))
    }
  }

  kept
}

// Returns the lean nearest to `preferred` that puts the weight in the haven, if it's at `upright`
// with no lean.
pub fn Haven.lean_near(self, upright: Vec2, preferred: Vec2) -> Vec2 {
  :polygon(corners) = self else return preferred
  point = upright + preferred
  var is_inside = true, nearest = corners[0]
  for i, from in corners {
    edge = corners[(i + 1) % corners.size] - from
    if edge.cross(point - from) >= 0.0 { continue }
    is_inside = false
    on_edge = from + edge * (edge.dot(point - from) / edge.length_squared()).clamp(0.0, 1.0)
    if (on_edge - point).length() < (nearest - point).length() { nearest = on_edge }
  }

  if is_inside { preferred } else { nearest - upright }
}
