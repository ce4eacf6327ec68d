// Takes a walk that halts, and has its body give way around each trouble in turn.
import ../body { Body }
import ../footholds { Ground }
import ../route { whole_tick }
import ../support { planted_feet }
import ./coast { step_along }
import ./pace { Pace, Shift }
import ./scene { Scene }
import ./search { Breadth, is_better_halt, least_progress, search }
import ./stance { Stance, can_end_on }
import ./stretch { Stretch, feet_after }

// `span` is how far before a halt a search starts, in half steps or swings, whichever is longer.
data Effort { span: Int, breadth: Breadth, braking: Braking? = none, is_last_resort: Bool = false }

// How far the body's tempo comes down before a search starts. Legs with a long stride only lift at
// the last moment, so they may not be able to wait for each other at any speed.
type Braking = to_half | to_standstill

const efforts = [
  Effort { span: 2, breadth: Breadth { width: 2, likeness: 0.4 } },
  Effort { span: 4, breadth: Breadth { width: 5, likeness: 0.3 } },
  Effort { span: 4, breadth: Breadth { width: 3, likeness: 0.3 }, braking: :to_half },
  Effort { span: 8, breadth: Breadth { width: 16, likeness: 0.2 }, braking: :to_half },
  Effort { span: 6, breadth: Breadth { width: 3, likeness: 0.3 }, braking: :to_standstill },
  Effort { span: 16, breadth: Breadth { width: 12, likeness: 0.3 }, is_last_resort: true },
  Effort { span: 10, breadth: Breadth { width: 48, likeness: 0.15 }, is_last_resort: true },
]

// A walk may start at any tempo, so it tries this many, each four fifths of the one before.
const first_tempos = 24

// The stances that a search may start from, and the stretch that leads to them from the draft.
data Opening { approach: Stretch, starts: List<Stance> }

// Returns the draft with as many detours as help it.
pub fn give_way(scene: Scene, take draft: Stretch, ground: Ground) -> Stretch {
  while draft.obstacle is not none { draft.splice(find_detour(scene, draft, ground) else break) }

  draft
}

// Returns a stretch that starts before the draft's halt, and finishes or gets clearly further.
fn find_detour(scene: Scene, draft: Stretch, ground: Ground) -> Stretch? {
  trouble = draft.last().mark.moment
  for effort in efforts {
    // A lack of footholds is seldom down to the order of the steps, and is costly to search.
    if effort.is_last_resort and draft.obstacle is some(:no_foothold(_)) { break }

    tick = rewound(scene, draft, effort)
    slower = if effort.braking is some(braking) {
      braked(scene, draft, tick, braking, ground)
    } else {
      none
    }

    opening = slower else opening_by(scene, draft, tick)
    var detour = opening.approach
    detour.splice(search(scene, opening.starts, trouble, effort.breadth, ground))
    if detour.obstacle is none { return detour }
    if detour.last().mark.moment <= trouble { continue }
    if is_better_halt(scene, detour.last(), draft.last(), least_progress) { return detour }
  }

  none
}

// Returns the tick that's the effort's span before the halt, with time to ease off besides.
fn rewound(scene: Scene, draft: Stretch, effort: Effort) -> Int {
  span = effort.span
  halt = draft.last()
  travel = scene.travel_at(halt.mark.moment) - F64(span) * scene.step_length / 2
  earliest = if effort.is_last_resort { 0 } else { scene.pauses.earliest_start(halt.mark.moment) }
  by_travel = draft.paces.partition_point(pace => {
    pace.mark.moment < earliest or scene.travel_at(pace.mark.moment) < travel
  })

  easing = whole_tick / max(scene.limits.tempo_step, 1)
  max(0, min(by_travel, halt.tick - span * scene.planned.swing_ticks - easing * span / 4))
}

// Keeps the draft's steps before a tick, which is as late as it can be up to `latest`.
fn opening_by(scene: Scene, draft: Stretch, latest: Int) -> Opening {
  for tick in reverse 1..=latest {
    start = settle(scene, draft, tick) else continue
    approach = Stretch { paces: draft.paces[tick..=start.pace.tick], lifts: [] }
    return Opening { approach, starts: [start] }
  }

  var starts = List<Stance>(), pace = Pace { ..draft.paces[0], tempo: whole_tick }
  for _ in 0..first_tempos {
    if scene.limits.recovery(pace) is not none {
      starts.push(Stance { pace, feet: scene.first_feet })
    }

    pace.tempo = pace.tempo * 4 / 5
  }

  Opening { approach: Stretch.at(draft.paces[0]), starts }
}

// Near their top speed, legs can't wait for each other to land, and are too stretched to start on
// beats. So this has the local rules carry on from `tick`, while the body eases off.
fn braked(scene: Scene, draft: Stretch, tick: Int, braking: Braking, ground: Ground) -> Opening? {
  // The feet that are in the air were aimed for the draft's paces, so they land before it brakes.
  swing_ticks = scene.planned.swing_ticks
  pace = try draft.paces.get(tick + swing_ticks)
  tempo = if braking == :to_half { pace.tempo / 2 } else { 0 }
  shift = Shift { tempo, lean: pace.mark.lean, ticks: 0 }
  easing = min((pace.tempo - tempo) / max(scene.limits.tempo_step, 1), draft.last().tick - tick)
  paces =
    draft.paces[tick + 1..pace.tick] + scene.limits.follow(pace, shift, easing + 2 * swing_ticks)
  _ = try scene.limits.recovery(paces[paces.size - 1])

  // A stretch starts with every foot down. Its steps up to `tick` are kept, since legs that set off
  // again at this speed might not find their rhythm.
  var origin = tick
  while draft.lifts_before(origin).last() is some(lift) and lift.tick + swing_ticks > origin {
    origin = lift.tick
  }

  feet = try settle(scene, draft, origin)?.feet
  var slowed = draft
  slowed.splice(step_along(scene, feet, draft.part(origin, tick, tick), paces, ground))
  cut = slowed.last().tick - swing_ticks
  if slowed.obstacle is not none or cut < tick { return none }

  start = try settle(scene, slowed, cut)
  Opening { approach: slowed.part(origin, start.pace.tick, cut), starts: [start] }
}

// Returns the stance that the draft comes to if no leg lifts from this tick on, or none if one has
// to before the others have landed. The tick is at least a swing before the halt.
fn settle(scene: Scene, draft: Stretch, tick: Int) -> Stance? {
  lifts = draft.lifts_before(tick)
  feet = feet_after(scene.first_feet, lifts)
  var landings = List.filled(feet.size, tick)
  for lift in lifts {
    landings[lift.leg] = max(lift.tick + scene.planned.swing_ticks, tick)
  }

  last = landings.max() else tick
  _ = try scene.limits.recovery(draft.paces[last])
  motion = scene.motion_of(draft.paces[tick..=last])
  body = Body.new(scene.planned.creature, motion)
  for at in 0..body.last_tick {
    for leg, foot in feet {
      if landings[leg] <= tick + at and not body.keeps_reach(leg, at, foot) { return none }
    }

    down = planted_feet(feet.size, leg => if landings[leg] <= tick + at { feet[leg] } else { none })
    if not body.keeps_support(down, at) { return none }
  }

  if can_end_on(body, feet) { Stance { pace: draft.paces[last], feet } } else { none }
}
