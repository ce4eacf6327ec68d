// Takes a walk that halts, and has its body give way around each trouble in turn.
import ./body { Body }
import ./footholds { Ground }
import ./motion { Vec3 }
import ./pace { Pace }
import ./route { whole_tick }
import ./search { Breadth, headway_at, least_progress, search }
import ./stretch { Scene, Stance, Stretch }

// `span` is how far before a halt a search starts, in half steps or swings, whichever is longer.
data Effort { span: Int, breadth: Breadth }

const efforts = [
  Effort { span: 2, breadth: Breadth { width: 2, likeness: 0.4 } },
  Effort { span: 4, breadth: Breadth { width: 5, likeness: 0.3 } },
  Effort { span: 8, breadth: Breadth { width: 16, likeness: 0.2 } },
]

// A walk may start at any tempo, so it tries this many, each four fifths of the one before.
const first_tempos = 24

// Returns a walk that gets further than `draft`, or none if none is found. `stance` has the feet
// that the draft starts with.
pub fn give_way(scene: Scene, take draft: Stretch, stance: [Vec3], ground: Ground) -> Stretch? {
  var is_better = false
  while draft.obstacle is not none {
    draft.splice(find_detour(scene, draft, stance, ground) else break)
    is_better = true
  }

  if is_better { draft } else { none }
}

// Returns a stretch that starts before the draft's halt, and finishes or gets clearly further.
fn find_detour(scene: Scene, draft: Stretch, stance: [Vec3], ground: Ground) -> Stretch? {
  trouble = draft.last().mark.moment
  for effort in efforts {
    (tick, starts) = starts_by(scene, draft, stance, rewound(scene, draft, effort.span))
    var detour = Stretch { paces: draft.paces[tick..=starts[0].pace.tick], lifts: [] }
    detour.splice(search(scene, starts, trouble, effort.breadth, ground))
    if detour.obstacle is none { return detour }
    gain = headway_at(scene, detour.last()) - headway_at(scene, draft.last())
    if detour.last().mark.moment > trouble and gain >= least_progress { return detour }
  }

  none
}

// Returns the tick that's a span before the halt, with time to ease off besides.
fn rewound(scene: Scene, draft: Stretch, span: Int) -> Int {
  halt = draft.last()
  travel = scene.travel_at(halt.mark.moment) - F64(span) * scene.step_length / 2
  by_travel = draft.paces.partition_point(pace => scene.travel_at(pace.mark.moment) < travel)
  easing = whole_tick / max(scene.limits.tempo_step, 1)
  max(0, min(by_travel, halt.tick - span * scene.planned.swing_ticks - easing * span / 4))
}

// Returns the last tick up to `latest` from which the draft's steps can be dropped, and the stances
// that a search can then start from.
fn starts_by(scene: Scene, draft: Stretch, stance: [Vec3], latest: Int) -> (Int, List<Stance>) {
  for tick in reverse 1..=latest {
    if settle(scene, draft, stance, tick) is some(settled) { return (tick, [settled]) }
  }

  var starts = List<Stance>(), pace = Pace { ..draft.paces[0], tempo: whole_tick }
  for _ in 0..first_tempos {
    if scene.limits.recovery(pace) is not none { starts.push(Stance { pace, feet: stance }) }
    pace.tempo = pace.tempo * 4 / 5
  }

  (0, starts)
}

// Returns the stance that the draft comes to if no leg lifts from this tick on, or none if one has
// to before the others have landed. The tick is at least a swing before the halt.
fn settle(scene: Scene, draft: Stretch, stance: [Vec3], tick: Int) -> Stance? {
  var feet = copy stance, landings = List.filled(stance.size, tick)
  for lift in draft.lifts[..draft.lifts.partition_point(lift => lift.tick < tick)] {
    feet[lift.leg] = lift.to
    landings[lift.leg] = max(lift.tick + scene.planned.swing_ticks, tick)
  }

  last = landings.max() else tick
  motion = scene.motion_of(draft.paces[tick..=last])
  body = Body.new(scene.planned.creature, motion)
  for at in 0..body.last_tick {
    down = List.filled_by(feet.size, leg => leg).filter(leg => landings[leg] <= tick + at)
    if not down.all(leg => body.reaches(leg, at + 1, feet[leg])) { return none }
    if not body.is_supported(down.map(leg => feet[leg].xy()), at, at + 1) { return none }
  }

  Stance { pace: draft.paces[last], feet }
}
