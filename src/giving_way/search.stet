// Searches for a run of beats that gets the body past some trouble. It keeps a few runs going side
// by side, at different speeds, since the one that's ahead now may not be able to slow down in
// time.
import ../course { Mark }
import ../footholds { Ground }
import ../pose { Vec2, Vec3 }
import ../route { whole_tick }
import ./beat { Beat, Outcome, Proposal, paces_of, perform, proposals }
import ./coast { coast }
import ./pace { Pace, Shift }
import ./scene { Scene }
import ./stance { Stance }
import ./stretch { Lift, Stretch }

// The runs are spread over bands by their rush, and these are the limits between them. The least
// rushed have one more band to themselves, since it may take many beats to slow down to the next.
const band_limits = [0.2, 0.45, 0.8, 1.2, 1.6]

// The way to a standstill is looked at in up to this many pieces.
const braking_pieces = 16

// Less progress than this is standing about, so a detour that halts has to gain as much.
pub const least_progress = 0.125

// A run has to gain this much to replace the furthest so far. It's well under `least_progress`, so
// that the one that's kept is nearly the best, but a run can't win by creeping on for a hair's
// gain.
const least_improvement = least_progress / 4

// How many swings later the body may be at a halt, for the sake of getting a little further.
const patience_swings = 10

// What a run is marked down for, in the same unit as its progress.
const strain_cost = 0.7
const lean_cost = 0.25
const step_cost = 0.02

// The local rules take over again once they can keep going for this many swings. They're tried
// after every third round, which is at another point of a cycle of two or four beats each time.
const handover_swings = 16
const handover_rounds = 3

// A search keeps up to `width` runs in each band. Two of them stand alike if each foot's
// offsets are within `likeness` of each other.
pub data Breadth { width: Int, likeness: F64 }

// A beat that's been performed. `previous` is the position of the link before it.
data Link { previous: Int?, from: Pace, beat: Beat, lifts: List<Lift> }

data Run {
  stance: Stance,
  // Its last beat, and where the feet were before that.
  link: Int? = none,
  earlier_feet: List<Vec3>,
  // What its steps and its leaning have cost so far.
  cost: F64 = 0.0,
  // Its progress when it last stopped standing about, and how many beats ago that was.
  milestone: F64,
  idle_beats: Int = 0,
}

// `run` is the position of the run that the beat would carry on.
data Option { run: Int, proposal: Proposal, score: F64, rush: F64 }

// Returns how far along the motion a moment is, in step lengths. Time counts a little too, since
// the body may pause or only rise.
fn progress_at(scene: Scene, moment: Int) -> F64 {
  swings = F64(moment) / F64(whole_tick) / F64(scene.planned.swing_ticks)
  scene.travel_at(moment) / scene.step_length + swings / 4
}

// Returns how good a place is to halt at. At a dead end, the body could lean back to let the moment
// run on, but it would get no further. So a lean costs more than it can gain.
fn headway_at(scene: Scene, pace: Pace) -> F64 {
  Mark { moment, lean } = pace.mark
  if lean == Vec2.zero() { return progress_at(scene, moment) }
  progress_at(scene, scene.moment_after(moment, -2 * lean.length()))
}

// Whether it's better to halt at `pace` than at `other`. It has to gain at least `least`, and a
// gain of less than a step length isn't worth a long wait.
pub fn is_better_halt(scene: Scene, pace: Pace, other: Pace, least: F64) -> Bool {
  gain = headway_at(scene, pace) - headway_at(scene, other)
  later = pace.tick - other.tick - (pace.mark.moment - other.mark.moment) / whole_tick
  gain >= 1.0 or (gain >= least and later <= patience_swings * scene.planned.swing_ticks)
}

// Returns the best stretch that it finds from any of `starts`, which either halts or finishes the
// walk. It doesn't hand over to the local rules until it's past the moment `trouble`.
pub fn search(
  scene: Scene,
  starts: [Stance],
  trouble: Int,
  breadth: Breadth,
  ground: Ground,
) -> Stretch {
  var links = List<Link>()
  var runs = starts.map(stance => Run {
    stance,
    earlier_feet: stance.feet,
    milestone: progress_at(scene, stance.pace.mark.moment),
  })

  var furthest = runs[0], rate = 0.0, round = 0
  while not runs.is_empty() {
    options = options_of(scene, runs, rate)
    if options.first() is some(best) {
      rate += (rate_of(scene, runs[best.run].stance.pace, best.proposal.end) - rate) / 4
    }

    runs = choose(scene, runs, options, breadth, edit links, ground)
    round += 1
    for run in runs {
      if scene.limits.is_finished(run.stance.pace) { return stretch_of(scene, links, run) }
      if is_better_halt(scene, run.stance.pace, furthest.stance.pace, least_improvement) {
        furthest = run
      }
    }

    if round % handover_rounds != 0 { continue }
    if hand_over(scene, links, runs, trouble, ground) is some(stretch) { return stretch }
  }

  stretch_of(scene, links, furthest).then(coast_from(scene, links, furthest, ground))
}

// Returns the fastest run that's past the trouble and what follows it, if the local rules can take
// it back to full tempo and keep it there. They can keep up with some speeds that beats can't.
fn hand_over(scene: Scene, links: [Link], runs: [Run], trouble: Int, ground: Ground) -> Stretch? {
  past = runs.filter(run => run.stance.pace.mark.moment > trouble)
  run = try past.min_by(run => -run.stance.pace.tempo)
  if not scene.pauses.allows_hand_over(run.stance.pace.mark) { return none }

  trial = handover_swings * scene.planned.swing_ticks
  easing = scene.limits.ticks_to_ease(whole_tick - run.stance.pace.tempo)
  if easing > trial { return none }

  rest = coast_from(scene, links, run, ground)
  if rest.obstacle is not none and rest.last().tick < run.stance.pace.tick + easing + trial {
    return none
  }

  stretch_of(scene, links, run).then(rest)
}

// Returns the progress for each tick from one pace to another.
fn rate_of(scene: Scene, from: Pace, to: Pace) -> F64 {
  (progress_at(scene, to.mark.moment) - progress_at(scene, from.mark.moment))
    / F64(to.tick - from.tick)
}

// Returns the most progress in a swing that a body can no longer avoid, however hard it brakes.
// That's its speed now, unless the motion soon gets faster.
fn rush_of(scene: Scene, from: Pace) -> F64 {
  swing_ticks = scene.planned.swing_ticks
  steady = Shift { tempo: from.tempo, lean: Vec2.zero(), ticks: 0 }
  var fastest = rate_of(scene, from, scene.limits.after(from, steady, 1)), before = from

  // A body that brakes averages at least half its tempo, so it may get to the end first.
  to_end = 2 * (scene.route.end - from.mark.moment) / max(from.tempo, 1)
  braking = min(scene.limits.ticks_to_ease(from.tempo), to_end)
  piece = max(braking / braking_pieces, swing_ticks)
  for count in 1..=braking.ceil_div(piece) {
    next = scene.limits.after(from, Shift { ..steady, tempo: 0 }, count * piece)
    fastest = max(fastest, rate_of(scene, before, next))
    before = next
  }

  fastest * F64(swing_ticks)
}

// Returns every run's possible beats, best first. Beats differ in length, so their time is charged
// at the rate of progress that the search has lately managed.
fn options_of(scene: Scene, runs: [Run], rate: F64) -> List<Option> {
  leg_count = F64(scene.planned.creature.legs.size)
  var options = List<Option>()
  for index, run in runs {
    for proposal in proposals(scene, run.stance) {
      score = progress_at(scene, proposal.end.mark.moment)
        - rate * F64(proposal.end.tick)
        - strain_cost * proposal.offsets.sum(offset => offset.xy().length_squared()) / leg_count
        - run.cost
        - cost_of(scene, proposal.beat)
      options.push(Option { run: index, proposal, score, rush: rush_of(scene, proposal.end) })
    }
  }

  options.sort_by(option => -option.score)
  options
}

fn cost_of(scene: Scene, beat: Beat) -> F64 {
  step_cost * F64(beat.legs.size) / F64(scene.planned.creature.legs.size)
    + lean_cost * (beat.before.lean.length() + beat.during.lean.length()) / scene.step_length
}

// Performs the best options in each band, and returns the runs that they lead to. Within a
// band, no two may stand alike, or they'd all soon be stuck in the same way.
fn choose(
  scene: Scene,
  runs: [Run],
  options: [Option],
  breadth: Breadth,
  edit links: List<Link>,
  ground: Ground,
) -> List<Run> {
  least = options.min_by(option => option.rush)?.rush
  var chosen = List<Run>(), bands = List.filled(band_limits.size + 2, List<Proposal>())
  for Option { run, proposal, rush, .. } in options {
    band = if rush == least { 0 } else { 1 + band_limits.count(limit => limit <= rush) }
    if bands[band].size >= breadth.width
        or bands[band].any(other => are_alike(other, proposal, breadth.likeness)) {
      continue
    }

    chosen.push(carry_on(scene, runs[run], proposal, edit links, ground) else continue)
    bands[band].push(proposal)
  }

  chosen
}

fn are_alike(a: Proposal, b: Proposal, likeness: F64) -> Bool {
  for leg, offset in a.offsets {
    if (offset - b.offsets[leg]).length() > likeness { return false }
  }

  a.beat.legs.is_empty() == b.beat.legs.is_empty()
}

// Returns the run with one more beat, or none if that breaks a rule or the run is getting nowhere.
fn carry_on(
  scene: Scene,
  run: Run,
  proposal: Proposal,
  edit links: List<Link>,
  ground: Ground,
) -> Run? {
  // Each leg may need two steps of its own before the body can go on.
  progress = progress_at(scene, proposal.end.mark.moment)
  is_idle = progress < run.milestone + least_progress
  if is_idle and run.idle_beats > 2 * scene.planned.creature.legs.size { return none }

  moment = run.stance.pace.mark.moment
  for leg in proposal.beat.legs {
    if not scene.pauses.allows_step(moment, since => steps_since(links, run, leg, since)) {
      return none
    }
  }

  Outcome { stance, lifts } = try perform(scene, run.stance, proposal.beat, ground)
  links.push(Link { previous: run.link, from: run.stance.pace, beat: proposal.beat, lifts })
  Run {
    stance,
    link: links.size - 1,
    earlier_feet: run.stance.feet,
    cost: run.cost + cost_of(scene, proposal.beat),
    milestone: if is_idle { run.milestone } else { progress },
    idle_beats: if is_idle { run.idle_beats + 1 } else { 0 },
  }
}

// Returns how many steps a leg has taken in the run's beats that start at this moment or later.
fn steps_since(links: [Link], run: Run, leg: Int, moment: Int) -> Int {
  var count = 0, next = run.link
  while next is some(at) and links[at].from.mark.moment >= moment {
    count += links[at].lifts.count(lift => lift.leg == leg)
    next = links[at].previous
  }

  count
}

fn stretch_of(scene: Scene, links: [Link], run: Run) -> Stretch {
  var trail = List<Int>(), next = run.link
  while next is some(at) {
    trail.push(at)
    next = links[at].previous
  }

  start = if trail.last() is some(first) { links[first].from } else { run.stance.pace }
  var stretch = Stretch.at(start)
  for at in trail.reversed() { stretch.splice(links[at].stretch(scene)) }
  stretch
}

fn Link.stretch(self, scene: Scene) -> Stretch {
  Stretch { paces: paces_of(scene, @from, @beat), lifts: @lifts }
}

// Returns a run's last beat, and how far the local rules get after it.
fn coast_from(scene: Scene, links: [Link], run: Run, ground: Ground) -> Stretch {
  start = if run.link is some(at) { links[at].stretch(scene) } else { Stretch.at(run.stance.pace) }
  coast(scene, run.earlier_feet, start, ground)
}
