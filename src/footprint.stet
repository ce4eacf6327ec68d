// Moves one footprint of a finished walk, if every rule then still holds. The checks are the
// planner's own, so a footprint can always be put where it already is.
import ./arcs { is_swing, swing }
import ./body { Body, is_held_up, is_in_reach }
import ./footholds { Ground, height_at, is_solid }
import ./planner { feet_down_at }
import ./pose { Vec2, Vec3 }
import ./rules { are_in_reach, are_on_ground, are_on_ticks, are_supporting, planted_at }
import ./timeline { Timeline, is_moved }
import ./track { Footfall, Track, is_same_turn }

// Why a footprint can't be moved. It's `other_ground` if the footprint before or after it isn't on
// the ground that was given. The planted foot would be `out_of_reach`, or the body `unsupported`,
// by the time that's given. `no_arc` has the number of a step that couldn't both clear the ground
// and stay within reach.
pub type MoveProblem =
  | no_such_leg
  | no_such_step
  | not_finite
  | no_ground
  | other_ground
  | out_of_reach(Duration)
  | no_arc(Int)
  | unsupported(Duration)

MoveProblem is Shown {
  fn text(self) -> Text {
    match self {
      :no_such_leg => "there's no such leg"
      :no_such_step => "the leg has no such step"
      :not_finite => "the point isn't finite"
      :no_ground => "there's no ground at the point"
      :other_ground => "the footprint before or after isn't on that ground"
      :out_of_reach(time) => "the foot would be out of reach by {time}"
      :no_arc(step) => "step {step} couldn't clear the ground and stay within reach"
      :unsupported(time) => "the body would be unsupported by {time}"
    }
  }
}

// Returns the timeline in which one of a leg's steps lands at this point. `body` moves as the
// walk's body really does, and its last tick is the one at which that stops.
pub fn moved(
  timeline: Timeline,
  body: Body,
  leg: Int,
  number: Int,
  point: Vec2,
  ground: Ground,
) -> Timeline {
  claim if succeeds {
    result.waits == timeline.waits and is_moved(result.tracks, timeline.tracks, leg, number)
  }

  claim if succeeds {
    landed = result.tracks[leg].steps[number].to
    identical(landed.xy(), point) and is_solid(landed, ground)
  }

  claim if succeeds {
    every at, step in result.tracks[leg].steps {
      if number <= at <= number + 1 { is_solid(step.from, ground) and is_solid(step.to, ground) }
    }
  }

  claim if succeeds and are_on_ground(timeline.tracks, ground) {
    are_on_ground(result.tracks, ground)
  }

  claim if succeeds and is_safe(timeline.tracks, body) { is_safe(result.tracks, body) }

  track = timeline.tracks.get(leg) else fail MoveProblem.no_such_leg
  step = track.steps.get(number) else fail MoveProblem.no_such_step
  if not point.is_finite() { fail MoveProblem.not_finite }
  foot = Vec3.of(point, height_at(point, ground) else fail MoveProblem.no_ground)
  next = track.steps.get(number + 1)
  check_ground(step.from, ground)
  if next is some(later) { check_ground(later.to, ground) }

  // The foot stands there until it lifts again, or else for good.
  landing = body.tick_of(step.land)
  leaving = if next is some(later) { body.tick_of(later.lift) } else { body.last_tick }
  check_reach(body, leg, foot, landing, leaving)

  arrival = swing_again(body, step, step.from, foot, ground) else fail MoveProblem.no_arc(number)
  var departure: Footfall? = none
  if next is some(later) {
    departure =
      swing_again(body, later, foot, later.to, ground) else fail MoveProblem.no_arc(number + 1)
  }

  var changed = copy timeline
  changed.move_footprint(leg, number, arrival, departure)
  check_support(body, changed.tracks, landing, leaving)
  proof if is_safe(timeline.tracks, body) {
    moving_keeps_reach(changed.tracks, timeline.tracks, body, leg, number)
    moving_keeps_support(changed.tracks, timeline.tracks, body, leg, number)
  }

  changed
}

// Returns a step between other ends, at the same times.
fn swing_again(body: Body, step: Footfall, from: Vec3, to: Vec3, ground: Ground) -> Footfall? {
  claim if succeeds and result is some(again) {
    is_same_turn(again, step)
      and identical(again.from, from)
      and identical(again.to, to)
      and is_swing(again, body, step.leg, body.motion.tick_at(step.lift))
  }

  again = try swing(body, step.leg, body.tick_of(step.lift), from, to, ground)
  if not is_same_turn(again, step) {
    panic("every step lifts on a tick, and takes a swing's time")
  }

  again
}

// Fails unless a footprint is on the ground, at exactly its height.
fn check_ground(foot: Vec3, ground: Ground) {
  claim if succeeds { is_solid(foot, ground) }

  if height_at(foot.xy(), ground) != foot.z { fail MoveProblem.other_ground }
}

// Fails unless a planted foot is within reach from one tick to another.
fn check_reach(body: Body, leg: Int, foot: Vec3, from: Int, until: Int) {
  claim if succeeds { stands_in_reach(body, leg, foot, from, until) }

  if not body.reaches(leg, from, foot) { fail MoveProblem.out_of_reach(body.time_of(from)) }
  for tick in from..until {
    if not body.keeps_reach(leg, tick, foot) {
      fail MoveProblem.out_of_reach(body.time_of(tick + 1))
    }
  }
}

// Fails unless the feet that are down hold the body up from one tick to another.
fn check_support(body: Body, tracks: [Track], from: Int, until: Int) {
  claim if succeeds { hold_up(tracks, body, from, until) }

  for tick in from..until {
    if not body.keeps_support(feet_down_at(body, tracks, tick), tick) {
      fail MoveProblem.unsupported(body.time_of(tick + 1))
    }
  }
}

// The feet are within reach and support the body, and they only lift and land on ticks.
pub spec fn is_safe(tracks: [Track], body: Body) -> Bool {
  are_in_reach(tracks, body.creature, body.motion, body.last_tick)
    and are_supporting(tracks, body.creature, body.motion, body.last_tick)
    and are_on_ticks(tracks, body.motion, body.last_tick)
}

spec fn stands_in_reach(body: Body, leg: Int, foot: Vec3, from: Int, until: Int) -> Bool {
  0 <= leg < body.creature.legs.size and every tick in from..=until {
    is_in_reach(body.creature.legs[leg], body.motion, min(tick, body.last_tick), foot)
  }
}

spec fn hold_up(tracks: [Track], body: Body, from: Int, until: Int) -> Bool {
  every tick in from..min(until, body.last_tick) {
    feet = planted_at(tracks, body.motion.time_at(tick))
    is_held_up(body.creature, body.motion, feet, tick, tick + 1)
  }
}

spec fn landing_of(track: Track, number: Int, body: Body) -> Int {
  require 0 <= number < track.steps.size

  body.motion.tick_at(track.steps[number].land)
}

spec fn leaving_of(track: Track, number: Int, body: Body) -> Int {
  if track.steps.get(number + 1) is some(next) {
    body.motion.tick_at(next.lift)
  } else {
    body.last_tick
  }
}

spec fn swings(track: Track, number: Int, body: Body, leg: Int) -> Bool {
  if track.steps.get(number) is some(step) {
    is_swing(step, body, leg, body.motion.tick_at(step.lift))
  }
}

// The foot is where it was, except in its two new swings and while it stands between them.
proof fn moving_keeps_reach(tracks: [Track], before: [Track], body: Body, leg: Int, number: Int) {
  require is_safe(before, body) and is_moved(tracks, before, leg, number)
  require swings(tracks[leg], number, body, leg) and swings(tracks[leg], number + 1, body, leg)
  require stands_in_reach(
    body,
    leg,
    tracks[leg].steps[number].to,
    landing_of(tracks[leg], number, body),
    leaving_of(tracks[leg], number, body),
  )

  claim are_in_reach(tracks, body.creature, body.motion, body.last_tick)
}

// The same feet are down in the same places, except while the foot stands on its new footprint.
proof fn moving_keeps_support(tracks: [Track], before: [Track], body: Body, leg: Int, number: Int) {
  require is_safe(before, body) and is_moved(tracks, before, leg, number)
  require hold_up(
    tracks,
    body,
    landing_of(tracks[leg], number, body),
    leaving_of(tracks[leg], number, body),
  )

  claim are_supporting(tracks, body.creature, body.motion, body.last_tick)
}
