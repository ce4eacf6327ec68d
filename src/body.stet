// A creature carried along a motion: where its hips and its weight are at each tick.
import ./creature { Creature, CreatureProblem, Leg }
import ./motion { Corner, Motion, latest_micros }
import ./pose { Vec2, Vec3 }
import ./support { center_of }

pub type Body {
  pub readonly creature: read Creature,
  pub readonly motion: read Motion,
  pub readonly neighbors: List<List<Int>>,
  pub readonly stride: F64,
  pub readonly swing_ticks: Int,
  // The body holds still from this tick on.
  pub readonly last_tick: Int,
  // How far the body has moved by each tick, measured at whichever leg is carried fastest. All the
  // legs keep time by this, so that those on the inside of a turn stay in rhythm with the rest.
  travel: List<F64>,
}
  claim @swing_ticks >= 1 and 0 <= @last_tick <= @motion.last_tick()
  claim @motion.has_time_for(@motion.last_tick() + @swing_ticks)

// Fails unless the creature's description makes sense for the motion.
pub fn Body.new(creature: Creature, motion: Motion) -> Body {
  claim if succeeds {
    identical(result.creature, creature)
      and identical(result.motion, motion)
      and result.last_tick == motion.last_tick()
  }

  creature.validate(motion.segment_count)
  swing_ticks = creature.swing_time.micros().ceil_div(motion.tick.micros())
  if motion.last_tick() + swing_ticks > latest_micros / motion.tick.micros() {
    fail CreatureProblem.bad_swing_time
  }

  var body = Body {
    creature,
    motion,
    neighbors: creature.neighbors(),
    stride: creature.stride_or_default(),
    swing_ticks,
    last_tick: motion.last_tick(),
    travel: [0.0],
  }

  for tick in 0..body.last_tick {
    var longest = 0.0
    for leg in 0..creature.legs.size { longest = max(longest, body.drift(leg, tick).length()) }
    body.travel.push(body.travel[tick] + longest)
  }

  body
}

// Cuts the motion short, so that the body holds still from this tick on.
pub fn Body.stop_at(edit self, tick: Int) {
  require 0 <= tick <= @last_tick

  claim identical(self, Body { ..old self, last_tick: tick })

  @last_tick = tick
}

pub fn Body.time_of(self, tick: Int) -> Duration {
  claim result == @motion.time_at(tick)

  @motion.tick * tick
}

pub fn Body.tick_of(self, time: Duration) -> Int {
  claim result == @motion.tick_at(time)

  time / @motion.tick
}

fn Body.locate(self, tick: Int, segment: Int, point: Vec3) -> Vec3 {
  @motion.locate(min(tick, @last_tick), segment, point)
}

pub fn Body.hip(self, leg: Int, tick: Int) -> Vec3 {
  @locate(tick, @creature.legs[leg].segment, @creature.legs[leg].hip)
}

// Where the foot would be, seen from above, if the leg weren't stretched at all.
pub fn Body.rest(self, leg: Int, tick: Int) -> Vec2 {
  @locate(tick, @creature.legs[leg].segment, @creature.legs[leg].rest()).xy()
}

// How the leg's resting place moves between this tick and the next.
pub fn Body.drift(self, leg: Int, tick: Int) -> Vec2 { @rest(leg, tick + 1) - @rest(leg, tick) }

// Whether a foot is no further from its hip than the leg is long.
pub spec fn is_in_reach(leg: Leg, motion: Motion, tick: Int, foot: Vec3) -> Bool {
  opaque
  motion.place_of(tick, leg.segment, leg.hip) is some(hip) and (foot - hip).length() <= leg.reach
}

pub fn Body.reaches(self, leg: Int, tick: Int, foot: Vec3) -> Bool {
  claim result == is_in_reach(@creature.legs[leg], @motion, min(tick, @last_tick), foot)

  (foot - @hip(leg, tick)).length() <= @creature.legs[leg].reach
}

fn Body.corner_after(self, tick: Int) -> read Corner? {
  if tick < @last_tick { @motion.corner_after(tick) } else { none }
}

// If the body turns a corner between this tick and the next, returns the share of the tick that has
// gone by then, and where the hip is.
pub fn Body.hip_at_corner(self, leg: Int, tick: Int) -> (F64, Vec3)? {
  corner = try @corner_after(tick)
  (corner.share, corner.locate(@creature.legs[leg].segment, @creature.legs[leg].hip))
}

// Whether a planted foot that's within reach at this tick stays so until the next.
pub fn Body.keeps_reach(self, leg: Int, tick: Int, foot: Vec3) -> Bool {
  claim if result {
    is_in_reach(@creature.legs[leg], @motion, min(tick + 1, @last_tick), foot)
  }

  if not @reaches(leg, tick + 1, foot) { return false }
  (_, hip) = @hip_at_corner(leg, tick) else return true
  (foot - hip).length() <= @creature.legs[leg].reach
}

// Whether these feet hold the body up as it moves straight from one tick to another.
pub spec fn is_held_up(
  creature: Creature,
  motion: Motion,
  feet: [Vec2],
  from: Int,
  to: Int,
) -> Bool {
  opaque
  creature.support.holds(feet, center_at(creature, motion, from), center_at(creature, motion, to))
}

spec fn center_at(creature: Creature, motion: Motion, tick: Int) -> Vec2 {
  sum_of_centers(creature, motion, tick, motion.segment_count) / F64(motion.segment_count)
}

spec fn sum_of_centers(creature: Creature, motion: Motion, tick: Int, count: Int) -> Vec2 {
  if count <= 0 { return Vec2.zero() }
  center = motion.place_of(tick, count - 1, creature.center_of_mass) else Vec3.zero()
  sum_of_centers(creature, motion, tick, count - 1) + center.xy()
}

pub fn Body.is_supported(self, feet: [Vec2], from: Int, to: Int) -> Bool {
  claim result == is_held_up(@creature, @motion, feet, min(from, @last_tick), min(to, @last_tick))

  @creature.support.holds(feet, @center_of_mass(from), @center_of_mass(to))
}

// Whether these feet hold the body up from this tick until the next.
pub fn Body.keeps_support(self, feet: [Vec2], tick: Int) -> Bool {
  claim if result {
    is_held_up(@creature, @motion, feet, min(tick, @last_tick), min(tick + 1, @last_tick))
  }

  if not @is_supported(feet, tick, tick + 1) { return false }
  corner = @corner_after(tick) else return true
  center =
    center_of(@motion.segment_count, segment => corner.locate(segment, @creature.center_of_mass))
  @creature.support.holds(feet, center, center)
}

fn Body.center_of_mass(self, tick: Int) -> Vec2 {
  claim identical(result, center_at(@creature, @motion, min(tick, @last_tick)))

  center_of(@motion.segment_count, segment => @locate(tick, segment, @creature.center_of_mass))
}

pub fn Body.travel_at(self, tick: Int) -> F64 { @travel[min(tick, @last_tick)] }

// Returns the first tick by which the body has traveled that far, or the last if it never does.
pub fn Body.tick_at_travel(self, distance: F64) -> Int {
  @travel[..@last_tick].partition_point(travel => travel < distance)
}
