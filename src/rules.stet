// What the planner keeps true of the tracks, however it chooses, rewinds and retries their steps.
// The first four rules are what `walk` promises. `is_sound` is what holds along the way, and
// there's a lemma for each thing that the planner does to the tracks or the body.
import ./arcs { is_swing }
import ./body { Body, is_held_up, is_in_reach }
import ./creature { Creature }
import ./footholds { Ground, is_solid }
import ./motion { Motion }
import ./pose { Vec2 }
import ./timeline { is_extended, is_rewound }
import ./track { Footfall, Track, rewinding_keeps_the_past }

// Every foot starts and lands on solid ground.
pub spec fn are_on_ground(tracks: [Track], ground: Ground) -> Bool {
  every track in tracks {
    is_solid(track.start, ground) and every step in track.steps { is_solid(step.to, ground) }
  }
}

// Every foot is within reach at every tick, if the body holds still from the tick `stop` on.
pub spec fn are_in_reach(tracks: [Track], creature: Creature, motion: Motion, stop: Int) -> Bool {
  tracks.size == creature.legs.size and every leg, track in tracks {
    every tick: Int {
      if tick >= 0 {
        is_in_reach(
          creature.legs[leg],
          motion,
          min(tick, stop),
          track.position_at(motion.time_at(tick)),
        )
      }
    }
  }
}

// The feet that are down hold the body up from each tick to the next, until the tick `stop`.
// Tick -1 is how it stands before the walk begins.
pub spec fn are_supporting(tracks: [Track], creature: Creature, motion: Motion, stop: Int) -> Bool {
  every tick in -1..stop {
    is_held_up(creature, motion, planted_at(tracks, motion.time_at(tick)), max(tick, 0), tick + 1)
  }
}

// The feet that aren't up at this time, as seen from above.
pub spec fn planted_at(tracks: [Track], time: Duration) -> [Vec2] {
  claim result.size <= tracks.size

  last = tracks.last() else return []
  others = planted_at(tracks[..tracks.size - 1], time)
  if last.is_up(time) { others } else { others + [last.position_at(time).xy()] }
}

// Every step lifts at a tick that's before the tick `stop`, and lands at a tick.
pub spec fn are_on_ticks(tracks: [Track], motion: Motion, stop: Int) -> Bool {
  every track in tracks {
    every step in track.steps {
      0 <= motion.tick_at(step.lift) < stop
        and step.lift == motion.time_at(motion.tick_at(step.lift))
        and step.land == motion.time_at(motion.tick_at(step.land))
    }
  }
}

// Whether the tracks are good for the body up to this tick, and have no lifts after it.
pub spec fn is_sound(tracks: [Track], body: Body, reached: Int) -> Bool {
  0 <= reached <= body.last_tick
    and tracks.size == body.creature.legs.size
    and are_supporting(tracks, body.creature, body.motion, reached)
    and every leg, track in tracks { is_sound_track(track, body, leg, reached) }
}

spec fn is_sound_track(track: Track, body: Body, leg: Int, reached: Int) -> Bool {
  opaque
  0 <= leg < body.creature.legs.size
    and (every step in track.steps { is_sound_step(step, body, leg, reached) })
    and every tick in 0..=reached { has_reach(track, body, leg, tick) }
}

spec fn is_sound_step(step: Footfall, body: Body, leg: Int, reached: Int) -> Bool {
  tick = body.motion.tick_at(step.lift)
  0 <= tick <= reached and tick < body.last_tick and is_swing(step, body, leg, tick)
}

spec fn has_reach(track: Track, body: Body, leg: Int, tick: Int) -> Bool {
  require 0 <= leg < body.creature.legs.size

  foot = track.position_at(body.motion.time_at(tick))
  is_in_reach(body.creature.legs[leg], body.motion, min(tick, body.last_tick), foot)
}

// Whether the feet that are done with their steps are still within reach at the next tick.
pub spec fn can_reach_next(tracks: [Track], body: Body, tick: Int) -> Bool {
  every leg, track in tracks {
    if leg < body.creature.legs.size and track.is_done_by(body.motion.time_at(tick)) {
      is_in_reach(body.creature.legs[leg], body.motion, min(tick + 1, body.last_tick), track.end())
    }
  }
}

// A new step doesn't change where any foot has been.
pub proof fn adding_keeps_sound(
  tracks: [Track],
  before: [Track],
  body: Body,
  step: Footfall,
  tick: Int,
) {
  require is_sound(before, body, tick) and tick < body.last_tick
  require is_extended(tracks, before, step) and is_swing(step, body, step.leg, tick)

  claim is_sound(tracks, body, tick)

  leg = step.leg
  unfold is_sound_track(before[leg], body, leg, tick)
  prove before[leg].is_rewound(tracks[leg], step.lift)
  prove every at in 0..=tick { has_reach(tracks[leg], body, leg, at) }
}

// Only the planted feet have to be tested, since the others' swings were when they lifted.
pub proof fn moving_on_keeps_sound(tracks: [Track], body: Body, tick: Int) {
  require is_sound(tracks, body, tick)
    and tick < body.last_tick
    and can_reach_next(tracks, body, tick)
  require is_held_up(
    body.creature,
    body.motion,
    planted_at(tracks, body.motion.time_at(tick)),
    tick,
    tick + 1,
  )

  claim is_sound(tracks, body, tick + 1)

  prove every leg, track in tracks { is_sound_track(track, body, leg, tick + 1) } by {
    unfold is_sound_track(track, body, leg, tick)
  }
}

// The steps that are taken back had made no difference yet.
pub proof fn rewinding_keeps_sound(
  tracks: [Track],
  whole: [Track],
  body: Body,
  reached: Int,
  from: Int,
) {
  require is_sound(whole, body, reached) and 0 <= from <= reached
  require is_rewound(tracks, whole, body.motion.time_at(from))

  claim is_sound(tracks, body, from)

  prove every at in -1..from {
    identical(
      planted_at(tracks, body.motion.time_at(at)),
      planted_at(whole, body.motion.time_at(at)),
    )
  } by {
    time = body.motion.time_at(at)
    prove every leg, track in tracks { is_alike(track, whole[leg], time) } by {
      rewinding_keeps_the_past(track, whole[leg], body.motion.time_at(from), time)
    }
  }

  prove every leg, track in tracks { is_sound_track(track, body, leg, from) } by {
    unfold is_sound_track(whole[leg], body, leg, reached)
    unfold is_sound_track(track, body, leg, from)
  }
}

// Steps that have landed by the time that the body stops don't depend on where it would have gone.
pub proof fn stopping_keeps_sound(tracks: [Track], moving: Body, stopped: Body, reached: Int) {
  require is_sound(tracks, moving, reached) and reached <= stopped.last_tick <= moving.last_tick
  require identical(stopped.creature, moving.creature) and identical(stopped.motion, moving.motion)
  require stopped.swing_ticks == moving.swing_ticks
  require every track in tracks { track.is_done_by(moving.motion.time_at(stopped.last_tick)) }

  claim is_sound(tracks, stopped, reached)
}

pub proof fn standing_is_sound(tracks: [Track], body: Body, feet: [Vec2]) {
  require tracks.size == body.creature.legs.size
  require every leg, track in tracks {
    track.steps.is_empty() and is_in_reach(body.creature.legs[leg], body.motion, 0, track.start)
  }

  require identical(feet, tracks.map(track => track.start.xy()))
    and is_held_up(body.creature, body.motion, feet, 0, 0)

  claim is_sound(tracks, body, 0)

  all_start_planted(tracks, body.motion.time_at(-1))
}

// The steps that are in the air when the body stops land within reach, and then nothing moves.
pub proof fn sound_to_the_end(tracks: [Track], body: Body) {
  require is_sound(tracks, body, body.last_tick)

  claim are_in_reach(tracks, body.creature, body.motion, body.last_tick)
  claim are_on_ticks(tracks, body.motion, body.last_tick)

  prove every leg, track in tracks {
    every tick: Int {
      if tick >= 0 { has_reach(track, body, leg, tick) }
    }
  } by {
    reach_lasts(track, body, leg)
  }
}

proof fn reach_lasts(track: Track, body: Body, leg: Int) {
  require 0 <= leg < body.creature.legs.size and is_sound_track(track, body, leg, body.last_tick)

  claim every tick: Int {
    if tick >= 0 { has_reach(track, body, leg, tick) }
  } by {
    if tick > body.last_tick and track.steps.last() is some(step) {
      prove is_sound_step(step, body, leg, body.last_tick)
      landing = body.motion.tick_at(step.lift) + body.swing_ticks
      at = max(body.last_tick, min(tick, landing))
      prove identical(
        track.position_at(body.motion.time_at(tick)),
        step.position_at(body.motion.time_at(at)),
      )
    }
  }
}

spec fn is_alike(a: Track, b: Track, time: Duration) -> Bool {
  a.is_up(time) == b.is_up(time) and identical(a.position_at(time), b.position_at(time))
}

proof fn all_start_planted(tracks: [Track], time: Duration) {
  require every track in tracks { track.steps.is_empty() }

  claim identical(planted_at(tracks, time), tracks.map(track => track.start.xy()))

  if tracks.size > 0 { all_start_planted(tracks[..tracks.size - 1], time) }
}

pub spec fn has_no_lift_after(tracks: [Track], time: Duration) -> Bool {
  every track in tracks {
    every step in track.steps { step.lift <= time }
  }
}

pub proof fn sound_is_on_ticks(tracks: [Track], body: Body, reached: Int) {
  require is_sound(tracks, body, reached)

  claim are_on_ticks(tracks, body.motion, min(reached + 1, body.last_tick))
  claim has_no_lift_after(tracks, body.motion.time_at(reached))
}
