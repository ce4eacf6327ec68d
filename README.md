# footfalls
This Stet package plans the steps of a creature with any number of legs, so that you needn't animate a
six-legged robot or a forty-legged centipede by hand. You describe the legs, the body's motion and the
ground. You get back when and where each foot lands, the arc that it swings along, and the gaits that
the steps fall into.

No gait is scripted. A leg lifts when it's stretched and its neighbors allow it, so a hexapod walks in
waves when it's slow and on alternating tripods when it's fast. If the legs can't carry the body all the
way, you're told where it has to stop, and why.

The main rules about feet are proved: a planted foot never moves, legs that wait for each other take
turns, and at every tick the feet are within reach and support the body. That arcs clear the ground,
that gaits are named correctly and that the body gets as far as it should are only tested.
[How sure it is](#how-sure-it-is) goes through each rule.

## Planning a walk
In your own project, run `stet add DIR anylegs/footfalls`, where DIR is this folder. Then make a
`Creature`, sample its body's `Motion`, and pass both to `walk` with a function that tests the ground.

This program walks a six-legged robot toward a cliff that's 1.5 m away. Save it as src/main.stet, and
run it with `stet run src/main.stet`.

```stet
import anylegs/footfalls { Creature, Leg, Motion, Pose, walk }
import vectors { vec2, vec3 }

fn main() {
  // Give the left legs from head to tail. Each gets a twin, and waits for the legs next to it.
  robot = Creature.paired([0.16, 0.0, -0.16].map(x => {
    Leg { hip: vec3(x, 0.04, 0.0), reach: 0.2, spread: vec2(0.0, 0.1) }
  }))

  // For 20 s, the body goes along x at 0.1 m/s, and is 0.1 m above the floor.
  motion = Motion.rigid(20s, seconds => Pose { position: vec3(0.1 * seconds, 0.0, 0.1) })

  // The ground's test returns its height, or none where a foot can't stand.
  plan = walk(robot, motion, point => if point.x < 1.5 { 0.0 } else { none })

  for step in plan.footfalls().first_items(3) {
    Console.print("leg {step.leg} lifts at {step.lift}, and lands at x = {step.to.x.to_fixed(2)}")
  }

  for gait in plan.gaits { Console.print("{gait.kind.name} gait from {gait.from}") }
  if plan.halt is some(halt) { Console.print("stop at {halt.time}: {halt.obstacle}") }
}
```

It prints the first three steps, the gait that the robot settles into, and where it has to stop:

```text
leg 5 lifts at 500ms, and lands at x = -0.04
leg 3 lifts at 700ms, and lands at x = 0.14
leg 4 lifts at 750ms, and lands at x = -0.02
wave gait from 3.9s
stop at 14.88s: leg 1 can't reach a foothold
```

There are two more calls. [`walk_with_leeway`](#letting-the-body-give-way) lets the body slow down and
lean where its legs can't keep up, and [`move_footprint`](#moving-a-footprint) adjusts one step of a
finished walk.

This folder also has two demos. `stet run demo/main.stet` prints a robot's step chart, and
`stet run demo/centipede.stet > centipede.svg` makes an animation to open in a browser.

## What you give it
Lengths are in any one unit, angles are in radians, and z is up. On the body, x is forward and y is
left. A leg is known by its position in `legs`.

| `Leg` | What it is | Default |
|-|-|-|
| `hip` | This is where the leg attaches to the body. | |
| `reach` | This is the greatest distance from the hip to the foot. | |
| `spread` | This is where the foot rests, seen from above and measured from the hip. | Right under the hip |
| `segment` | This is the part of a bending body that the leg is on. | 0, the head |

| `Creature` | What it is | Default |
|-|-|-|
| `legs`, `waits` | These are the legs, and the pairs of them that wait for each other. `Creature.paired` fills in both. | No waits |
| `stride` | The body moves this far over a planted foot. | Half the shortest reach |
| `swing_time` | A foot is in the air for this long, which is called a swing. | 200 ms |
| `step_height` | A foot rises this high on level ground. | A fifth of the stride, or of the shortest reach if that's less |
| `support` | `:balanced(margin)` keeps the center of mass at least that far inside the planted feet. `:feet_down(n)` only keeps n feet down, and is what a biped, a hopper or a trot needs. | `:balanced(0.0)` |
| `center_of_mass` | This is where each segment's weight is. | Its origin |
| `search_spacing` | The ground is searched at points that are this far apart. A round stone that's 1.5 times as wide, and wholly within reach, is never missed. A smaller one may be. | A sixteenth of the reach |

To change a setting, write `Creature { ..Creature.paired(left_legs), stride: 0.08 }`.

`Motion.rigid(duration, seconds => pose)` samples the body once in every tick, which is 10 ms unless you
give another `tick`. For a body that bends, use
`Motion.segmented(count, duration, (seconds, segment) => pose)`.
A `Pose` has a `position`, and may have a `heading`, a `pitch` and a `roll`. `walk` never slows or
sways the body for you, so either ease it into a high speed or let it give way.

## What you get
| `Walk` | What it gives you |
|-|-|
| `footfalls()`, `footfalls_of(leg)` | These list the steps in order. Each has its `leg`, its `lift` and `land` times, its `from` and `to` points, and `arc(fraction)` for its swing. |
| `foot_at(leg, time)`, `is_up(leg, time)` | These give a foot's place and state at any time, for your inverse kinematics. `Pose.to_world(leg.hip)` gives the hip. |
| `pose_at(segment, time)` | This gives a segment's real pose at any time. A rigid body is segment 0. |
| `moment_at(time)`, `lean_at(time)` | These give the moment of its motion that the body is at, in seconds, and how far it's shifted along the world's x and y. |
| `stop_time()` | The body stops at this time, at a halt or at the end. From then on its pose, moment and lean stay as they are, and before the start they're the first ones. |
| `gaits` | This lists each part of the walk that repeats, with its `kind`, `period`, `phases` and `duty_factor`. The kinds are hop, alternating, trot, pace, bound, four_beat, tripod, tetrapod, wave and unnamed. |
| `halt` | This is none if the body gets to the end. Otherwise it has the `time` and `distance` at which the body has to stop, and the `obstacle`. Hold the body still from then on, and the steps leave it standing. |

`walk` halts where its rules for when to lift a leg can go no further at your speed. Another order of
steps might get further.

An arc clears kerbs, stairs, blocks and ramps at every moment, between ticks too. Where an edge is
close, the step `is_steep`: the foot goes straight up before it moves across, and comes straight down.

Five names say that legs step together: hop (all the legs), pace (each side), bound (each pair), and
trot and tripod (each of their two sets). A gait only gets one of them if, in every cycle, each group
has a moment when all of its legs are in the air.

`walk` fails if the description makes no sense, if the creature can't stand at the start, or if the
ground's height isn't finite.

## Letting the body give way
`walk_with_leeway` takes your motion as a route, and lets the body slow down and lean so that its
legs can keep up. With `walk`, this quadruped loses its balance after 8 cm.

```stet
import anylegs/footfalls { Creature, Leeway, Leg, Motion, Pose, walk_with_leeway }
import vectors { vec2, vec3 }

fn main() {
  legs = [0.1, -0.1].map(x => Leg { hip: vec3(x, 0.04, 0.0), reach: 0.2, spread: vec2(0.0, 0.1) })
  quadruped = Creature { ..Creature.paired(legs), support: :balanced(0.02) }
  motion = Motion.rigid(10s, seconds => Pose { position: vec3(0.1 * seconds, 0.0, 0.1) })

  leeway = Leeway { longest_delay: 20s, greatest_lean: 0.06 }
  plan = walk_with_leeway(quadruped, motion, _ => 0.0, leeway)

  // Move the body by the walk's poses, and not by your own.
  for time in [1s, 2s, 3s, plan.stop_time()] {
    position = plan.pose_at(0, time).position
    Console.print("at {time}, x = {position.x.to_fixed(3)} and y = {position.y.to_fixed(3)}")
  }

  if plan.halt is some(halt) { Console.print("stop at {halt.time}: {halt.obstacle}") }
}
```

This time it gets to the end, 70 ms late:

```text
at 1s, x = 0.090 and y = -0.000
at 2s, x = 0.189 and y = -0.006
at 3s, x = 0.313 and y = -0.010
at 10.07s, x = 1.000 and y = 0.000
```

| `Leeway` | What it allows | Default |
|-|-|-|
| `longest_delay` | The body may fall this far behind its motion. | 0 |
| `easing_time` | It takes at least this long to go from full speed to a standstill, or back. Zero allows any change. | 500 ms |
| `greatest_lean` | The body may shift this far off its route, in any level direction. | 0 |
| `lean_speed` | That shift may change by this much in a second. | The shortest reach |

A setting that's negative or not finite, or a lean speed of zero, fails with a `LeewayProblem` that
names it.

If `walk` gets to the end, you get exactly that walk. Otherwise the body gives way around the trouble,
and goes back to full tempo and no lean where its legs can carry on as they do in `walk`.
- **Slowing.** In each tick, the moment advances by the tick times a tempo from 0 to 1. So the body may
  wait, but never goes back or makes up lost time. It may start at any tempo, and stop at once at the
  end or a halt. Between two samples its pose is blended, turning the short way round.
- **Leaning.** The lean starts at zero, and is added to every segment's position. However long the
  delay, the body doesn't try a lean that would take over an hour, or one that would take over an hour
  to undo. It may halt instead.
- **Pausing.** Where your motion holds still, the creature may finish what it was doing in the first
  twelve swings, or 2.4 s by default, and get ready to go on in the last twelve. That's a few steps,
  however long the pause. In between it stands still, once any step or lean that it had set about is
  done. If the motion begins with the pause, there's nothing to finish.
- **Ending.** A walk that doesn't halt ends in the motion's last pose with no lean, within the longest
  delay. At a halt the body may be leaning, and the `distance` is along your route, without the lean.
  Footfalls, gaits and halts are timed by the real clock.

## Moving a footprint
`move_footprint` takes a walk, a leg, the number of one of that leg's steps, counting from 0, a point
as seen from above, and the ground again. It returns a new walk, and leaves yours as it was.

```stet
import anylegs/footfalls { Creature, Leg, Motion, Pose, move_footprint, walk }
import vectors { vec2, vec3 }

fn main() {
  robot = Creature.paired([0.16, 0.0, -0.16].map(x => {
    Leg { hip: vec3(x, 0.04, 0.0), reach: 0.2, spread: vec2(0.0, 0.1) }
  }))

  motion = Motion.rigid(20s, seconds => Pose { position: vec3(0.1 * seconds, 0.0, 0.1) })
  plan = walk(robot, motion, _ => 0.0)

  // Leg 2's step 5 was planned to land on (0.8, 0.14).
  moved = move_footprint(plan, 2, 5, vec2(0.81, 0.15), _ => 0.0) catch problem {
    Console.print("it can't go there: {problem}")
    return
  }

  foot = moved.foot_at(2, 8s)
  Console.print("at 8s, the foot is on ({foot.x}, {foot.y})")
}
```

It prints:

```text
at 8s, the foot is on (0.81, 0.15)
```

That step lands at exactly your point, at the ground's height there. The leg's next step starts from
there and lands where it did, and both get their arcs as any step does. All the other steps, every
time, the body's poses, the gaits and any halt are as before. It works on any walk, including one
that halts, gives way or has had footprints moved.

| `MoveProblem` | Why the move is refused |
|-|-|
| `no_such_leg`, `no_such_step` | The walk has no such leg, or the leg has no such step. |
| `not_finite`, `no_ground` | The point isn't finite, or a foot can't stand there. |
| `other_ground` | The footprint that the step starts from, or the one that the leg's next step lands on, isn't on the ground that you gave, at exactly its height. |
| `out_of_reach(time)` | By that time, the foot that stands there would be too far from its hip. |
| `no_arc(step)` | That step, which is the moved one or the next, couldn't clear the ground and stay within reach. |
| `unsupported(time)` | By that time, the feet that are down wouldn't support the body. |

You get the first of those that applies. Like `walk`, it also fails if the ground's height isn't finite.
Give it the ground that the walk was planned on, since one that only differs elsewhere isn't noticed.

## Limits
The figures are for the robot above, whose legs are 0.2 m long.
- **Thin things don't stop a foot.** The ground is only tested at points. Something that's thinner than
  a sixteenth of the step's length, such as a wire, may be missed. So may the very tip of a corner
  that's sharper than a right angle, and the top edge of a slope that's steeper than 45 degrees but
  isn't upright. The robot walks through a fence that's 5 mm thick and 3 m high, with no halt, and a
  foot cuts 5 mm into the top of a slope of 72 degrees.
- **A swerve between two samples isn't seen.** The hips and the center of mass are taken to move
  straight from one tick to the next. If the body swerves there, it may lose its reach or its support,
  so choose a tick that's short enough to follow it.
- **A wall stops the feet, and not the body.** The robot halts with its front hips 15 cm past the face
  of a wall, and walks through one that's higher than its hips if its feet can get over. Two feet may
  share a spot. Knees, joint limits and legs that hit each other aren't modeled.
- **There are only four obstacles.** On a level floor, "no foothold" is also what a body is told if
  it's too fast for a leg to swing, or its `step_height` is out of reach. About one halt in a hundred
  at a cliff or a wall names balance or support, since a leg could still have edged nearer to its aim.
- **Apart from a hop, gaits are only named for legs in pairs.** A round hexapod with one leg straight
  ahead and one straight behind walks on tripods, and its gait is reported as unnamed.
- **A large or fine walk is slow to plan,** and no size is refused. A minute's walk for forty legs
  takes about 60 ms. The time grows with the square of the number of legs, so a thousand take about
  30 s. The ground's test is called a few hundred times for each step, and more often during a search
  for a foothold. A halt costs the most, since the search is repeated at every tick of every retry:
  about 0.3 s for the robot at a wall, but over a minute with a tick of 1 ms and a `search_spacing` of
  2 mm.
- **Giving way is a search, which can miss.** It may halt, lag or lean where other steps would have
  done better. Those halts come where ground, balance or leeway is tight. With a margin of 3 cm, the
  quadruped above is sometimes stopped by a ditch that's over 17 cm wide. With 4 cm, even a bare floor
  may stop it if it's slow to lean. A body may also run out of a delay that better steps would have
  kept within. No test has seen speed alone halt one that has delay to spare, however long it had been
  running. Near its top speed, it may go on leaning when it needn't.
- **A body that creeps or sways isn't in a pause.** If it's giving way, it may take needless steps. The
  robot marches on the spot if it edges toward a cliff at half a millimeter a second. An idle bob of
  2 mm can also set a creature marching beside a cliff or a ditch, so hold the pose quite still in the
  motion that you plan with.
- **A lean that has begun may run on into a pause.** A body that's slow to lean finishes the lean before
  it stands still.
- **Giving way is slower to plan.** Ten minutes of the quadruped take about 2 s, and ten times as long
  with a 1 ms tick. Forty legs take about 6 s for each minute of real time in which they give way. A
  dead end is searched several times: about 0.5 s for the robot at a cliff, and 4 s at a wall.
- **A walk's memory grows with its real time,** waits and all, and so does the time to plan it. That's
  about 100 MB for each hour of the quadruped, so a long motion that needs many slow leans can use
  gigabytes.
- **A move takes longer in a longer walk,** since it makes a whole new one. That's about 0.1 ms for
  the robot's 20 s, and 30 ms for five minutes of forty legs.

## How sure it is
A rule that's *proved* holds for every walk that's returned, within the bounds that follow the table.
One that's *checked* is tested again on every call, which would panic rather than break it. One that's
*only tested* has held in examples and in generated walks.

The rules about feet are for the body as it really moves, with or without leeway. Those marked † are
proved of a moved footprint too, provided that you give the move the ground that the walk was planned on.

| Rule | How sure it is |
|-|-|
| **Feet** | |
| A planted foot never moves, and each step starts where the last one ended. | This is proved, after a move too. |
| Two legs that wait for each other are never up together. | This is proved for the pairs in `waits`, after a move too. That `Creature.paired` lists the right pairs is only tested. |
| A foot that isn't up is on solid ground, at just the height that your test gives there. | This is proved.† |
| Every foot is within its leg's reach, whether it's planted or in the air. | This is proved at every tick, even after the body stops.† Between ticks it's only tested, including where a late body passes one of your samples. |
| The feet that are down support the body. With `:feet_down(n)`, at least n are down. With `:balanced(margin)`, three or more in different places make a ring that has the center of mass at least that far inside each edge. | This is proved at the start, and at both ends of every tick until the body stops.† Where a late body passes one of your samples between ticks, it's only tested. |
| No foot lifts or lands between ticks, and none lifts once the body has stopped. | This is proved.† |
| `footfalls()` has just the legs' steps, in order of lift and then of leg. | This is proved. |
| An arc clears the ground, including one to or from a moved footprint. | This is only tested. |
| A round stone that's 1.5 times as wide as `search_spacing` is found. | This is only tested. |
| Gaits are found and named correctly. | This is only tested. |
| **Halts** | |
| A halt from `walk` is at a tick before the motion's end, and has that tick's distance. | This is proved. The sum that measures a distance is only tested. |
| A halt's time is `stop_time()`. | This is proved if the body gave way, and otherwise only tested. |
| A halt's obstacle is true, and a halt at a cliff comes no sooner than it should. | This is only tested. |
| The body gets anywhere at all, and a call ends and doesn't panic. | This is only tested. The proofs would allow a planner that always failed or halted at once. |
| **Giving way** | |
| You get exactly the walk that `walk` returns, unless that one halts and this one gets to a later moment. | This is proved. |
| The body starts at the first moment with no lean. At every tick it's at a moment of your motion, and hasn't gone back, hurried, lagged, leaned, or changed its tempo or its lean by more than you allowed. If it doesn't halt, it stops at the last moment with no lean. | This is checked. The check itself is only tested. |
| The steps that the search finds keep the rules about feet. | This is checked, and the proofs above rest on that check. The search itself isn't proved. |
| A body gives way when that helps. One that's only too fast slows down, and gets to the end if it has delay to spare. | This is only tested. |
| A body only gives way around its trouble, and doesn't stand about at a dead end. | This is only tested. |
| A creature takes only a few steps in a pause, and stands still in the middle of it. | This is only tested. |
| `pose_at`, `moment_at` and `lean_at` truly report how the body moves. | This is only tested, and so are blending two poses and adding the lean. |
| **Moving a footprint** | |
| The step lands at exactly your point. It and the leg's next step both start and land on the ground that you gave, at just its height. | This is proved. |
| Only those two steps change. The first starts where it did, and the second lands where it did. The body's poses, the gaits and the halt stay as they were. | This is proved. |
| No step's times change. | This is checked for those two steps, and proved for the rest. |
| A move is made when it can be, and the reason for refusing one is true. A move to the same place changes nothing. | This is only tested. The proofs would allow every move to be refused. |

Reach and support hold because the planner tests them at every tick, and halts if it can't keep them.
What's proved is that no step, retry or halt gets past those tests. Lengths are compared in floating
point, so a margin or a reach may be out by a rounding error.

The proofs are about the poses that a walk records at each tick, and they place the hips and the center
of mass by the package's own sampling and turning of those poses. That geometry is only tested. So is
that a walk which doesn't give way records the poses that you gave, and a move in such a walk is judged
by that record. Stet has only run the proofs for the grounds in the demos and scripts, though no proof
step relies on those. To have a rule proved for your ground, claim it on your own function that calls
`walk`.

The tests audit generated walks against every rule, with geometry of their own. The creatures bend, are
lopsided, pause, and speed up until they halt, with any leeway. They meet kerbs, stairs, blocks, ramps,
ridges, ditches, pits and walls, and have their footprints moved to the very edges. Fixed samples show
that they get through: at least 93 of 100 odd walks get to the end, and with leeway so do at least 98 of
100 dashes and all of 40 quadrupeds at ditches.

## Working on the package
footfalls.stet has the three calls and what's claimed of them, and NOTES.md has the finer rules. In src/,
urges.stet says when a leg wants to lift, planner.stet lifts it if that's safe, and journey.stet tries
again where the body gets stuck. [src/giving_way/](src/giving_way/README.md) has the search that slows
and leans the body, with a page on its words.

[tests/](tests/README.md) has the tests of whole walks, and [test/](test/README.md) has the scripts that
plan very large ones. To check a change, run `stet prove --thorough` and then
`stet test --thorough --scripts`.
