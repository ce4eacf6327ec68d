// The description of a creature. Lengths are in any one unit, and a leg is known by its position in
// the list of legs.
import ./pose { Vec2, Vec3 }
import ./support { Support }

pub data Leg {
  // Where the leg attaches to its segment: x is forward, y is left and z is up.
  hip: Vec3,
  // The greatest distance from the hip to the foot.
  reach: F64,
  // Where the foot rests when the leg isn't stretched, seen from above and measured from the hip.
  spread: Vec2 = Vec2 { x: 0.0, y: 0.0 },
  segment: Int = 0,
}

pub data Creature {
  legs: List<Leg>,
  // The two legs of a pair wait for each other, so they're never up together.
  waits: List<(Int, Int)> = [],
  // How far the body moves over a planted foot. By default it's half of the shortest reach.
  stride: F64? = none,
  // How long a foot is in the air. It's rounded up to whole ticks of the motion.
  swing_time: Duration = 200ms,
  // How high a foot rises on level ground. By default it's a fifth of the stride, or of the
  // shortest reach if that's less.
  step_height: F64? = none,
  support: Support = :balanced(0.0),
  // The center of mass of each segment, measured like a hip. All segments weigh the same.
  center_of_mass: Vec3 = Vec3 { x: 0.0, y: 0.0, z: 0.0 },
  // How far apart the points are that a search for a foothold tries. A round stone that's 1.5
  // times as wide, and wholly within reach, is never missed. By default it's a sixteenth of the
  // leg's reach.
  search_spacing: F64? = none,
}

// Makes a creature whose legs come in mirrored pairs, from its left legs in order from head to
// tail. Pair n has the legs 2n on the left and 2n + 1 on the right. Each leg waits for its twin,
// and for the legs just in front of it and just behind it.
pub fn Creature.paired(left_legs: [Leg]) -> Creature {
  var legs = List<Leg>(), waits = List<(Int, Int)>()
  for pair, leg in left_legs {
    left = 2 * pair
    legs.push(leg)
    legs.push(leg.mirrored())
    waits.push((left, left + 1))
    if pair > 0 { waits.extend([(left - 2, left), (left - 1, left + 1)]) }
  }

  Creature { legs, waits }
}

fn Leg.mirrored(self) -> Leg {
  Leg { ..self, hip: Vec3 { ..@hip, y: -@hip.y }, spread: Vec2 { ..@spread, y: -@spread.y } }
}

// The foot's resting place on its segment, at the height of the hip.
internal fn Leg.rest(self) -> Vec3 { @hip + Vec3.of(@spread, 0.0) }

internal fn Creature.stride_or_default(self) -> F64 { @stride else (@shortest_reach() / 2) }

internal fn Creature.step_height_or_default(self) -> F64 {
  @step_height else (min(@stride_or_default(), @shortest_reach()) / 5)
}

internal fn Creature.shortest_reach(self) -> F64 {
  @legs.min_by(leg => leg.reach)?.reach else panic("a valid creature has legs")
}

// Returns, for each leg, the legs that it waits for.
internal fn Creature.neighbors(self) -> List<List<Int>> {
  var neighbors = List.filled(@legs.size, List<Int>())
  for (a, b) in @waits {
    neighbors[a].push(b)
    neighbors[b].push(a)
  }

  neighbors
}

// A case that holds one number names a leg.
pub type CreatureProblem =
  | no_legs
  | bad_leg(Int)
  | no_such_segment(Int)
  | bad_wait(Int, Int)
  | bad_stride
  | bad_swing_time
  | bad_step_height
  | bad_support
  | bad_center_of_mass
  | bad_search_spacing

CreatureProblem is Shown {
  fn text(self) -> Text {
    match self {
      :no_legs => "the creature has no legs"
      :bad_leg(leg) => "leg {leg} needs finite measurements, and a reach that's over 0"
      :no_such_segment(leg) => "leg {leg} is on a segment that the motion doesn't have"
      :bad_wait(a, b) => "the wait between {a} and {b} doesn't name two different legs"
      :bad_stride => "the stride has to be finite and over 0"
      :bad_swing_time =>
        "the swing time has to be over 0, and the walk has to end within 36,000 years"
      :bad_step_height => "the step height has to be finite, and can't be negative"
      :bad_support => "the support's margin or count has to be finite, and can't be negative"
      :bad_center_of_mass => "the center of mass has to be finite"
      :bad_search_spacing => "the search spacing has to be finite and over 0"
    }
  }
}

// Fails unless the description makes sense for a body with that many segments.
internal fn Creature.validate(self, segment_count: Int) fails CreatureProblem {
  if @legs.is_empty() { fail :no_legs }
  for index, leg in @legs {
    if not (leg.rest().is_finite() and is_positive(leg.reach)) { fail :bad_leg(index) }
    if not (0 <= leg.segment < segment_count) { fail :no_such_segment(index) }
  }

  for (a, b) in @waits {
    if not (0 <= a < @legs.size and 0 <= b < @legs.size and a != b) { fail :bad_wait(a, b) }
  }

  if not is_positive(@stride_or_default()) { fail :bad_stride }
  if @swing_time <= 0s { fail :bad_swing_time }
  if not is_length(@step_height_or_default()) { fail :bad_step_height }
  if not @center_of_mass.is_finite() { fail :bad_center_of_mass }
  if @search_spacing is some(spacing) and not is_positive(spacing) { fail :bad_search_spacing }
  match @support {
    :balanced(margin) => if not is_length(margin) { fail :bad_support }
    :feet_down(count) => if count < 0 { fail :bad_support }
  }
}

internal fn is_length(x: F64) -> Bool { x.is_finite() and x >= 0.0 }

internal fn is_positive(x: F64) -> Bool { x.is_finite() and x > 0.0 }
