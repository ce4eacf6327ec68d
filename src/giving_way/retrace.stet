// Takes the steps that a search proposed, under the same checks as the local rules' own. So what's
// proved of a walk that gives way doesn't depend on how it was found.
import ../arcs { swing }
import ../body { Body }
import ../footholds { Ground }
import ../planner { can_move_on }
import ../pose { Vec3 }
import ../rules {
  adding_keeps_sound, are_on_ground, is_sound, moving_on_keeps_sound, sound_is_on_ticks,
  standing_is_sound,
}
import ../timeline { Timeline }
import ./stretch { Stretch }

// Returns the tracks of feet that start here and take the stretch's steps, or none if they would
// break a rule before its end. The body's tick 0 is the stretch's first.
pub fn retrace(body: Body, feet: [Vec3], stretch: Stretch, ground: Ground) -> Timeline? {
  require stretch.paces.size - 1 <= body.last_tick

  claim if succeeds and result is some(timeline) {
    timeline.waits == body.creature.waits
      and are_on_ground(timeline.tracks, ground)
      and is_sound(timeline.tracks, body, stretch.paces.size - 1)
  }

  var timeline = try stand(body, feet, ground), next = 0
  for tick in 0..stretch.paces.size - 1 {
    while stretch.lifts.get(next) is some(lift) and lift.tick == stretch.paces[tick].tick {
      invariant are_on_ground(timeline.tracks, ground) and is_sound(timeline.tracks, body, tick)

      if not timeline.may_lift(lift.leg, body.time_of(tick)) { return none }
      if ground(lift.to.xy()) != lift.to.z { return none }
      from = timeline.tracks[lift.leg].end()
      step = swing(body, lift.leg, tick, from, lift.to, ground) else return none
      spec before = timeline.tracks
      timeline.add(step)
      proof adding_keeps_sound(timeline.tracks, before, body, step, tick)
      next += 1
    }

    proof sound_is_on_ticks(timeline.tracks, body, tick)
    if not can_move_on(body, timeline.tracks, tick) { return none }
    proof moving_on_keeps_sound(timeline.tracks, body, tick)
  }

  if next == stretch.lifts.size { timeline } else { none }
}

fn stand(body: Body, feet: [Vec3], ground: Ground) -> Timeline? {
  claim if result is some(timeline) {
    timeline.waits == body.creature.waits
      and are_on_ground(timeline.tracks, ground)
      and is_sound(timeline.tracks, body, 0)
  }

  if feet.size != body.creature.legs.size { return none }
  for leg, foot in feet {
    if ground(foot.xy()) != foot.z or not body.reaches(leg, 0, foot) { return none }
  }

  if not body.is_supported(feet.map(foot => foot.xy()), 0, 0) { return none }
  timeline = Timeline.new(feet, body.creature.waits)
  proof standing_is_sound(timeline.tracks, body, feet.map(foot => foot.xy()))
  timeline
}
