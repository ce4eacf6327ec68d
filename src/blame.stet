// Works out what to blame for a halt, by asking the planner's own questions again.
import ./arcs { has_way_across }
import ./body { Body }
import ./footholds { Ground, nearest_foothold }
import ./planner { aim_for, can_spare, find_step, least_gain, overstretched_leg }
import ./pose { Vec2, Vec3 }
import ./timeline { Timeline }
import ./track { Track }
import ./urges { Urge, urges }

// What keeps the body from going further. A number names the leg that's stuck, which
// has nowhere to step, or is waiting for another leg to land, or is needed to support the body.
// `off_balance` means that the center of mass would leave the feet, though they all have ground.
pub type Obstacle = no_foothold(Int) | kept_waiting(Int) | needed_for_support(Int) | off_balance

Obstacle is Shown {
  fn text(self) -> Text {
    match self {
      :no_foothold(leg) => "leg {leg} can't reach a foothold"
      :kept_waiting(leg) => "leg {leg} runs out of reach while it waits for another leg"
      :needed_for_support(leg) => "leg {leg} can't lift without leaving the body unsupported"
      :off_balance => "the body would lose its balance"
    }
  }
}

// Says why the body can't move on from the tick at which `planner.advance` stopped.
pub fn obstacle(timeline: Timeline, body: Body, tick: Int, ground: Ground) -> Obstacle {
  // A lack of ground comes first, since it also keeps legs waiting and tips the body over.
  for urge in urges(body, timeline.tracks, tick, is_hurried: true) {
    if has_no_ground_ahead(body, timeline.tracks[urge.leg], urge.leg, tick, ground) {
      return :no_foothold(urge.leg)
    }
  }

  leg = overstretched_leg(body, timeline.tracks, tick) else return :off_balance

  // By now it may be too late for any step, so what counts is what held the leg back while it still
  // had one.
  chance = last_chance(body, timeline.tracks[leg], leg, tick, ground) else return :no_foothold(leg)
  earlier = before_turn(timeline, body, leg, chance)
  if not earlier.may_lift(leg, body.time_of(chance)) { return :kept_waiting(leg) }
  if not can_spare(body, earlier.tracks, leg, chance) { return :needed_for_support(leg) }
  :no_foothold(leg)
}

// Returns the timeline as it was when a leg's turn came at this tick.
fn before_turn(timeline: Timeline, body: Body, leg: Int, tick: Int) -> Timeline {
  time = body.time_of(tick)
  var earlier = timeline
  earlier.rewind(time)
  for urge in urges(body, earlier.tracks, tick, is_hurried: true) {
    if urge.leg == leg { break }
    step = timeline.tracks[urge.leg].steps.first_where(step => step.lift == time) else continue
    if earlier.may_lift(step.leg, step.lift) { earlier.add(step) }
  }

  earlier
}

// Returns the latest tick at which a planted leg had a step to take, looking one swing back.
fn last_chance(body: Body, track: Track, leg: Int, tick: Int, ground: Ground) -> Int? {
  urge = Urge { leg, ticks_left: 0, is_urgent: true }
  for at in reverse max(tick - body.swing_ticks, 0)..=tick {
    if not track.is_done_by(body.time_of(at)) { break }
    if find_step(body, track, urge, at, ground) is not none { return at }
  }

  none
}

// Whether a leg would have no foothold, or the ground keeps it from getting nearer to its aim. The
// ground isn't to blame if a level floor would be no better, as in a fast spin.
fn has_no_ground_ahead(body: Body, track: Track, leg: Int, tick: Int, ground: Ground) -> Bool {
  landing = tick + body.swing_ticks
  aim = aim_for(body, leg, landing)
  if nearest_foothold(body, leg, landing, aim, ground, _ => true) is none { return true }

  foot = track.end()
  farthest = (foot.xy() - aim).length() - least_gain * body.stride
  not has_foothold_near(body, leg, tick, foot, aim, farthest, ground)
    and has_foothold_near(body, leg, tick, foot, aim, farthest, _ => foot.z)
}

// Ground that's behind a wall is no foothold, though the leg is long enough to reach it.
fn has_foothold_near(
  body: Body,
  leg: Int,
  tick: Int,
  from: Vec3,
  aim: Vec2,
  farthest: F64,
  ground: Ground,
) -> Bool {
  nearest_foothold(body, leg, tick + body.swing_ticks, aim, ground, foothold => {
    (foothold.xy() - aim).length() <= farthest
      and has_way_across(body, leg, tick, from, foothold, ground)
  }) is not none
}
