// Takes the steps that a search proposed, under the same checks as the local rules' own. So what's
// proved of a walk that gives way doesn't depend on how it was found.
import ./body { Body }
import ./footholds { Ground, swing }
import ./planner { can_move_on }
import ./rules {
  adding_keeps_sound, are_on_ground, is_sound, moving_on_keeps_sound, sound_is_on_ticks,
}
import ./stretch { Lift }
import ./timeline { Timeline }

// Adds the steps to a timeline that has none. Returns false if they would break a rule.
pub fn retrace(edit timeline: Timeline, body: Body, lifts: [Lift], ground: Ground) -> Bool {
  proved require are_on_ground(timeline.tracks, ground) and is_sound(timeline.tracks, body, 0)

  claim if succeeds { timeline.waits == old timeline.waits }
  claim if succeeds and result {
    are_on_ground(timeline.tracks, ground) and is_sound(timeline.tracks, body, body.last_tick)
  }

  var next = 0
  for tick in 0..body.last_tick {
    invariant are_on_ground(timeline.tracks, ground) and is_sound(timeline.tracks, body, tick)

    while lifts.get(next) is some(lift) and lift.tick == tick {
      invariant are_on_ground(timeline.tracks, ground) and is_sound(timeline.tracks, body, tick)

      if not timeline.may_lift(lift.leg, body.time_of(tick)) { return false }
      if ground(lift.to.xy()) != lift.to.z { return false }
      from = timeline.tracks[lift.leg].end()
      step = swing(body, lift.leg, tick, from, lift.to, ground) else return false
      spec before = timeline.tracks
      timeline.add(step)
      proof adding_keeps_sound(timeline.tracks, before, body, step, tick)
      next += 1
    }

    proof sound_is_on_ticks(timeline.tracks, body, tick)
    if not can_move_on(body, timeline.tracks, tick) { return false }
    proof moving_on_keeps_sound(timeline.tracks, body, tick)
  }

  next == lifts.size
}
