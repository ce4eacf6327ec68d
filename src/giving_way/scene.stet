// What stays the same while the body gives way, and the measures that are taken along its route.
import ../body { Body }
import ../course { Mark, motion_along }
import ../leeway { Leeway }
import ../motion { Motion }
import ../pose { Vec2, Vec3 }
import ../route { Route }
import ../support { center_of }
import ./pace { Limits, Pace }
import ./pause { Pauses }

// `planned` is the body as it would move with no leeway.
pub data Scene {
  planned: read Body,
  route: read Route,
  // Where the feet are at tick 0.
  first_feet: List<Vec3>,
  limits: Limits,
  // A length that suits the legs, whatever stride the creature asks for.
  step_length: F64,
  pauses: Pauses,
}

pub fn Scene.new(planned: Body, take first_feet: List<Vec3>, leeway: Leeway) -> Scene {
  route = planned.motion.route
  step_length = planned.creature.shortest_reach() / 2
  pauses = Pauses.of(route, planned.swing_ticks, step_length)
  Scene { planned, route, first_feet, limits: Limits.new(leeway, planned), step_length, pauses }
}

// Returns how far the body has traveled along its route by a moment, as `Body.travel_at` does.
pub fn Scene.travel_at(self, moment: Int) -> F64 {
  (sample, share) = @route.locate(moment)
  before = @planned.travel_at(sample)
  before + (@planned.travel_at(sample + 1) - before) * share
}

// Returns the moment by which the body has traveled this much further, or else the motion's end.
pub fn Scene.moment_after(self, moment: Int, distance: F64) -> Int {
  travel = @travel_at(moment) + distance
  next = @planned.tick_at_travel(travel)
  if next == 0 or not (travel <= @planned.travel_at(next)) { return @route.moment_of(next) }
  before = @planned.travel_at(next - 1)
  share = (travel - before) / (@planned.travel_at(next) - before)
  from = @route.moment_of(next - 1)
  span = @route.moment_of(next) - from
  from + (share * F64(span)).to_int_clamped(0, span)
}

pub fn Scene.hips_at(self, mark: Mark) -> List<Vec3> {
  axes = mark.axes(@route)
  @planned.creature.legs.map(leg => axes[leg.segment].to_world(leg.hip))
}

// Returns the center of mass, as seen from above.
pub fn Scene.center_at(self, mark: Mark) -> Vec2 {
  center = @planned.creature.center_of_mass
  center_of(@route.segment_count, segment => mark.pose(@route, segment).to_world(center))
}

// The real motion of a body that goes through these paces.
pub fn Scene.motion_of(self, paces: [Pace]) -> Motion {
  motion_along(@route, paces.map(pace => pace.mark))
}
