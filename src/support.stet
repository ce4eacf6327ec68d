// Decides whether the planted feet hold the body up. All points are as seen from above.
import ./pose { Vec2, Vec3 }

// `balanced` keeps the center of mass over the polygon of the planted feet, and at least that far
// inside its edges. `feet_down` only asks for that many planted feet, which suits a creature that
// keeps its balance by moving, such as a biped or a horse at a trot.
pub type Support = balanced(F64) | feet_down(Int)

// Gathers the feet that are down. `planted_foot` gives a leg's foot, or none if it's up.
pub fn planted_feet(leg_count: Int, planted_foot: fn(Int) -> Vec3?) -> List<Vec2> {
  var feet = List<Vec2>()
  feet.reserve(leg_count)
  for leg in 0..leg_count {
    if planted_foot(leg) is some(foot) { feet.push(foot.xy()) }
  }

  feet
}

// Returns the body's center of mass, given each segment's. All the segments weigh the same.
pub fn center_of(segment_count: Int, of_segment: fn(Int) -> Vec3) -> Vec2 {
  var sum = Vec2.zero()
  for segment in 0..segment_count { sum += of_segment(segment).xy() }
  sum / F64(segment_count)
}

// Whether these feet hold the body up while its center of mass moves straight from one point to
// another. The polygon is convex, so it's enough to test the two ends.
internal fn Support.holds(self, feet: [Vec2], from: Vec2, to: Vec2) -> Bool {
  claim if self is :feet_down(count) { result == (feet.size >= count) }
  claim if self is :balanced(margin) and result {
    is_ringed(from, feet, margin) and is_ringed(to, feet, margin)
  }

  // However the arithmetic rounds, the weight is never past all of the feet along either axis.
  claim if self is :balanced(_) and result { not overhangs(from, feet) and not overhangs(to, feet) }

  match self {
    :feet_down(count) => feet.size >= count
    :balanced(margin) => {
      corners = convex_hull(feet)
      is_inside(corners, from, margin) and is_inside(corners, to, margin)
    }
  }
}

// Whether three or more of the feet make a ring that has the point at least this far to the left of
// each of its edges.
spec fn is_ringed(point: Vec2, feet: [Vec2], margin: F64) -> Bool {
  any ring: List<Vec2> { are_among(ring, feet) and goes_around(ring, point, margin) }
}

spec fn are_among(some_feet: [Vec2], feet: [Vec2]) -> Bool {
  every one in some_feet {
    any foot in feet { identical(one, foot) }
  }
}

// An edge of no length would pass any point. So each corner has to differ from the next, and the
// first three from each other.
spec fn goes_around(ring: [Vec2], point: Vec2, margin: F64) -> Bool {
  ring.size >= 3 and ring[0] != ring[2] and every i, corner in ring {
    next = ring[(i + 1) % ring.size]
    edge = next - corner
    next != corner and edge.cross(point - corner) >= margin * edge.length()
  }
}

spec fn overhangs(point: Vec2, feet: [Vec2]) -> Bool {
  (every foot in feet { point.x < foot.x })
    or (every foot in feet { point.x > foot.x })
    or (every foot in feet { point.y < foot.y })
    or (every foot in feet { point.y > foot.y })
}

fn is_amid(point: Vec2, feet: [Vec2]) -> Bool {
  feet.any(foot => foot.x <= point.x)
    and feet.any(foot => foot.x >= point.x)
    and feet.any(foot => foot.y <= point.y)
    and feet.any(foot => foot.y >= point.y)
}

// The corners go counterclockwise. Fewer than three different ones have no inside.
fn is_inside(corners: [Vec2], point: Vec2, margin: F64) -> Bool {
  claim if result {
    goes_around(corners, point, margin) and not overhangs(point, corners)
  }

  // Rounding can turn a row of feet into a sliver, whose edges all pass a point that's in line with
  // it, however far past its end.
  if corners.size < 3 or corners[0] == corners[2] or not is_amid(point, corners) { return false }
  for i, corner in corners {
    next = corners[(i + 1) % corners.size]
    edge = next - corner
    if next == corner or not (edge.cross(point - corner) >= margin * edge.length()) { return false }
  }

  true
}

// Returns the corners counterclockwise, by Andrew's monotone chain.
pub fn convex_hull(points: [Vec2]) -> List<Vec2> {
  claim are_among(result, points)

  var sorted = points.sorted_by(point => (point.x, point.y))
  lower = half_hull(sorted)
  sorted.reverse()
  lower + half_hull(sorted)
}

// Leaves out the last corner, since the other half starts there.
fn half_hull(sorted: [Vec2]) -> List<Vec2> {
  claim are_among(result, sorted)

  var chain = List<Vec2>()
  for point in sorted {
    while chain.size >= 2 and not turns_left(chain[chain.size - 2], chain[chain.size - 1], point) {
      _ = chain.pop()
    }

    chain.push(point)
  }

  _ = chain.pop()
  chain
}

fn turns_left(a: Vec2, b: Vec2, c: Vec2) -> Bool { (b - a).cross(c - a) > 0.0 }
