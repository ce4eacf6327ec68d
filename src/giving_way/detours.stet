// Takes a walk that halts, and has its body give way around each trouble in turn.
import ../footholds { Ground }
import ../route { whole_tick }
import ./opening { Braking, braked, opening_by }
import ./scene { Scene }
import ./search { Breadth, is_better_halt, least_progress, search }
import ./stretch { Stretch }

// `span` is how far before a halt a search starts, in half steps or swings, whichever is longer.
data Effort { span: Int, breadth: Breadth, braking: Braking? = none, is_last_resort: Bool = false }

// The first effort that helps is taken, so their order decides which walk a caller gets. The cheap
// ones come first. They also start nearest to the halt, and so keep most of the draft's own steps.
const efforts = [
  // Most troubles only need a few other steps.
  Effort { span: 2, breadth: Breadth { width: 2, likeness: 0.4 } },
  Effort { span: 4, breadth: Breadth { width: 5, likeness: 0.3 } },
  // Legs near their top speed can't start on beats. Braking costs delay, so half the tempo is
  // tried, narrowly and then widely, before a standstill. If it can't brake, the body searches
  // without.
  Effort { span: 4, breadth: Breadth { width: 3, likeness: 0.3 }, braking: :to_half },
  Effort { span: 8, breadth: Breadth { width: 16, likeness: 0.2 }, braking: :to_half },
  Effort { span: 6, breadth: Breadth { width: 3, likeness: 0.3 }, braking: :to_standstill },
  // The costliest are one that starts much sooner, and one that keeps many more runs going.
  Effort { span: 16, breadth: Breadth { width: 12, likeness: 0.3 }, is_last_resort: true },
  Effort { span: 10, breadth: Breadth { width: 48, likeness: 0.15 }, is_last_resort: true },
]

// The time that a search is given to ease off grows with its span. At this span it's enough to stop
// from full tempo, so the first effort only has time to halve the tempo.
const stopping_span = 4

// Returns the draft with as many detours as help it.
pub fn give_way(scene: Scene, take draft: Stretch, ground: Ground) -> Stretch {
  while draft.obstacle is not none { draft.splice(find_detour(scene, draft, ground) else break) }

  draft
}

// Returns a stretch that starts before the draft's halt, and finishes or gets clearly further.
fn find_detour(scene: Scene, draft: Stretch, ground: Ground) -> Stretch? {
  trouble = draft.last().mark.moment
  for effort in efforts {
    // A lack of footholds is seldom down to the order of the steps, and is costly to search.
    if effort.is_last_resort and draft.obstacle is some(:no_foothold(_)) { break }

    tick = rewound(scene, draft, effort)
    slower = if effort.braking is some(braking) {
      braked(scene, draft, tick, braking, ground)
    } else {
      none
    }

    opening = slower else opening_by(scene, draft, tick)
    detour = opening.approach.then(search(scene, opening.starts, trouble, effort.breadth, ground))
    if detour.obstacle is none { return detour }
    if detour.last().mark.moment <= trouble { continue }
    if is_better_halt(scene, detour.last(), draft.last(), least_progress) { return detour }
  }

  none
}

// Returns the tick that's the effort's span before the halt, with time to ease off besides.
fn rewound(scene: Scene, draft: Stretch, effort: Effort) -> Int {
  span = effort.span
  halt = draft.last()
  travel = scene.travel_at(halt.mark.moment) - F64(span) * scene.step_length / 2
  earliest = if effort.is_last_resort { 0 } else { scene.pauses.earliest_start(halt.mark.moment) }
  by_travel = draft.paces.partition_point(pace => {
    pace.mark.moment < earliest or scene.travel_at(pace.mark.moment) < travel
  })

  easing = scene.limits.ticks_to_ease(whole_tick) * span / stopping_span
  max(0, min(by_travel, halt.tick - span * scene.planned.swing_ticks - easing))
}
