// Goes through a motion tick by tick, and lifts each leg that wants to lift and safely can.
import ./arcs { is_swing, swing }
import ./body { Body, is_held_up, is_in_reach }
import ./footholds { Ground, is_solid, nearest_foothold }
import ./pose { Vec2, Vec3 }
import ./rules {
  adding_keeps_sound, are_on_ground, can_reach_next, has_no_lift_after, is_sound,
  moving_on_keeps_sound, planted_at, sound_is_on_ticks,
}
import ./support { planted_feet }
import ./timeline { Timeline }
import ./track { Footfall, Track }
import ./urges { Urge, urges }

// In strides, how much nearer to its aim a step has to take a foot, unless the step is urgent.
pub const least_gain = 0.125

// The creature can't stand at the start of the motion.
pub type CannotStand = no_foothold(Int) | unsupported

CannotStand is Shown {
  fn text(self) -> Text {
    match self {
      :no_foothold(leg) => "leg {leg} can't reach solid ground at the start"
      :unsupported => "the feet don't support the body at the start"
    }
  }
}

// Plants each foot as near to its resting place as the ground allows.
pub fn first_feet(body: Body, ground: Ground) -> List<Vec3> {
  claim if succeeds { result.size == body.creature.legs.size }
  claim if succeeds {
    every leg, foot in result {
      is_solid(foot, ground) and is_in_reach(body.creature.legs[leg], body.motion, 0, foot)
    }
  }

  claim if succeeds {
    is_held_up(body.creature, body.motion, result.map(foot => foot.xy()), 0, 0)
  }

  var feet = List<Vec3>()
  for leg in 0..body.creature.legs.size {
    foothold = nearest_foothold(body, leg, 0, body.rest(leg, 0), ground, _ => true)
    feet.push(foothold else fail CannotStand.no_foothold(leg))
  }

  if not body.is_supported(feet.map(foot => foot.xy()), 0, 0) { fail CannotStand.unsupported }
  feet
}

// Adds steps from the tick `from` on, and returns the tick that the body gets to. The legs hurry
// before the tick `hurry_until`.
pub fn advance(
  edit timeline: Timeline,
  body: Body,
  from: Int,
  ground: Ground,
  hurry_until: Int = 0,
) -> Int {
  proved require are_on_ground(timeline.tracks, ground) and is_sound(timeline.tracks, body, from)

  claim if succeeds { from <= result and timeline.waits == old timeline.waits }
  claim if succeeds {
    are_on_ground(timeline.tracks, ground) and is_sound(timeline.tracks, body, result)
  }

  for tick in from..body.last_tick {
    invariant are_on_ground(timeline.tracks, ground) and is_sound(timeline.tracks, body, tick)

    for urge in urges(body, timeline.tracks, tick, is_hurried: tick < hurry_until) {
      invariant are_on_ground(timeline.tracks, ground) and is_sound(timeline.tracks, body, tick)

      if not timeline.may_lift(urge.leg, body.time_of(tick)) { continue }
      if not can_spare(body, timeline.tracks, urge.leg, tick) { continue }
      if find_step(body, timeline.tracks[urge.leg], urge, tick, ground) is some(step) {
        spec before = timeline.tracks
        timeline.add(step)
        proof adding_keeps_sound(timeline.tracks, before, body, step, tick)
      }
    }

    proof sound_is_on_ticks(timeline.tracks, body, tick)
    if not can_move_on(body, timeline.tracks, tick) { return tick }
    proof moving_on_keeps_sound(timeline.tracks, body, tick)
  }

  body.last_tick
}

// Whether the body can go from this tick to the next. A foot that's in the air was tested when it
// lifted.
pub fn can_move_on(body: Body, tracks: [Track], tick: Int) -> Bool {
  claim if result { can_reach_next(tracks, body, tick) }
  claim if result
      and tick < body.last_tick
      and has_no_lift_after(tracks, body.motion.time_at(tick)) {
    is_held_up(
      body.creature,
      body.motion,
      planted_at(tracks, body.motion.time_at(tick)),
      tick,
      tick + 1,
    )
  }

  overstretched_leg(body, tracks, tick) is none
    and body.keeps_support(feet_down_at(body, tracks, tick), tick)
}

// Returns a leg whose planted foot would be out of reach at the next tick.
pub fn overstretched_leg(body: Body, tracks: [Track], tick: Int) -> Int? {
  claim if result is none { can_reach_next(tracks, body, tick) }

  for leg, track in tracks {
    if track.is_done_by(body.time_of(tick)) and not body.keeps_reach(leg, tick, track.end()) {
      return leg
    }
  }

  none
}

// Whether the other feet would support the body for all of a swing that this leg begins now.
pub fn can_spare(body: Body, tracks: [Track], leg: Int, tick: Int) -> Bool {
  for at in tick..tick + body.swing_ticks {
    if not body.keeps_support(feet_down_at(body, tracks, at, leg), at) { return false }
  }

  true
}

// Returns the feet that are down at a tick, but for one leg's.
pub fn feet_down_at(body: Body, tracks: [Track], tick: Int, without: Int? = none) -> List<Vec2> {
  claim if without is none {
    identical(result, planted_at(tracks, body.motion.time_at(tick)))
  }

  time = body.time_of(tick)
  planted_feet(tracks.size, leg => if without == leg {
    none
  } else {
    tracks[leg].planted_foot(time)
  })
}

// Returns the best step that a leg could begin at this tick, or none if it's better off where it
// is.
pub fn find_step(body: Body, track: Track, urge: Urge, tick: Int, ground: Ground) -> Footfall? {
  claim if succeeds and result is some(step) {
    identical(step.from, track.end())
      and is_swing(step, body, urge.leg, tick)
      and is_solid(step.to, ground)
  }

  leg = urge.leg
  from = track.end()
  landing = tick + body.swing_ticks
  aim = aim_for(body, leg, landing)
  farthest = (from.xy() - aim).length() - least_gain * body.stride
  if farthest < 0.0 and not urge.is_urgent { return none }

  // A good foothold stays within reach while the leg's neighbors take their turn.
  good = nearest_step(body, leg, tick, from, aim, ground, foothold => {
    (urge.is_urgent or (foothold.xy() - aim).length() <= farthest)
      and body.reaches(leg, landing + body.swing_ticks, foothold)
  })

  if good is not none or not urge.is_urgent { return good }
  nearest_step(body, leg, tick, from, aim, ground, _ => true)
}

// Returns a step to the foothold nearest to `aim` that `accepts` allows and the foot can swing to.
pub fn nearest_step(
  body: Body,
  leg: Int,
  tick: Int,
  from: Vec3,
  aim: Vec2,
  ground: Ground,
  accepts: fn(Vec3) -> Bool,
) -> Footfall? {
  claim if succeeds and result is some(step) {
    identical(step.from, from) and is_swing(step, body, leg, tick) and is_solid(step.to, ground)
  }

  var step: Footfall? = none
  _ = nearest_foothold(body, leg, tick + body.swing_ticks, aim, ground, foothold => {
    if accepts(foothold) { step = swing(body, leg, tick, from, foothold, ground) }
    step is not none
  })

  step
}

// A foot aims for where its resting place will be halfway through its time on the ground. That's
// half a stride after it lands, or half a swing if the body is so fast that a stride is shorter.
pub fn aim_for(body: Body, leg: Int, landing: Int) -> Vec2 {
  halfway = body.tick_at_travel(body.travel_at(landing) + body.stride / 2)
  body.rest(leg, max(halfway, landing + body.swing_ticks / 2))
}
