# footfalls
Plans the steps of a creature with any number of legs. You describe the legs, the body's motion and
the ground, and get back timed footfalls, swing arcs and the gaits that they fall into. No gait is
scripted. A leg lifts when it's stretched and its neighbors allow it, so a hexapod walks in waves
when it's slow and on alternating tripods when it's fast.

Add the package with `stet add DIR anylegs/footfalls`, where DIR is this folder.

```stet
import anylegs/footfalls { Creature, Leg, Motion, Pose, walk }
import vectors { vec2, vec3 }

fn main() {
  // Give the left legs from head to tail. Each gets a twin, and waits for the legs next to it.
  robot = Creature.paired([0.16, 0.0, -0.16].map(x => {
    Leg { hip: vec3(x, 0.04, 0.0), reach: 0.2, spread: vec2(0.0, 0.1) }
  }))

  motion = Motion.rigid(20s, seconds => Pose { position: vec3(0.1 * seconds, 0.0, 0.1) })

  // The ground's test returns its height, or none where a foot can't stand.
  plan = walk(robot, motion, point => if point.x < 1.5 { 0.0 } else { none })

  for step in plan.footfalls().first_items(3) {
    Console.print("leg {step.leg} lifts at {step.lift}, and lands at x = {step.to.x.to_fixed(2)}")
  }

  for gait in plan.gaits { Console.print("{gait.kind.name} gait from {gait.from}") }
  if plan.halt is some(halt) { Console.print("stop at {halt.time}: {halt.obstacle}") }
}
```

There are two demos. `stet run demo/main.stet` prints a robot's step chart, and
`stet run demo/centipede.stet > centipede.svg` makes an animation to open in a browser.

## What you give it
Lengths are in any one unit, angles are in radians, and z is up. On the body, x is forward and y is
left. A leg is known by its position in `legs`.

| `Leg` | |
|-|-|
| `hip`, `reach` | Where it attaches, and the greatest distance from there to the foot. |
| `spread` | Where the foot rests, seen from above and measured from the hip. By default, right under it. |
| `segment` | The part of a bending body that it's on. By default 0, the head. |

| `Creature` | | Default |
|-|-|-|
| `legs`, `waits` | The legs, and the pairs of them that wait for each other. `Creature.paired` fills in both. | No waits |
| `stride` | How far the body moves over a planted foot. | Half the shortest reach |
| `swing_time` | How long a foot is in the air. | 200 ms |
| `step_height` | How high a foot rises on level ground. | A fifth of the stride, or of the shortest reach if that's less |
| `support` | `:balanced(margin)` keeps the center of mass that far inside the planted feet. `:feet_down(n)` only keeps n feet down, and is what a biped, a hopper or a trot needs. | `:balanced(0.0)` |
| `center_of_mass` | Where each segment's weight is. | Its origin |
| `search_spacing` | How finely the ground is searched. A round stone that's 1.5 times as wide as this, and wholly within reach, is never missed. A smaller one may be. | A sixteenth of the reach |

To change a setting, write `Creature { ..Creature.paired(left_legs), stride: 0.08 }`.

`Motion.rigid(duration, seconds => pose)` samples the body every 10 ms, or every `tick` that you
give. `Motion.segmented(count, duration, (seconds, segment) => pose)` does so for a body that bends.
A `Pose` has a `position`, and may have a `heading`, a `pitch` and a `roll`. `walk` never slows or
sways the body for you, so either ease it into a high speed or let it give way.

## What you get
| `Walk` | |
|-|-|
| `footfalls()`, `footfalls_of(leg)` | The steps in order. Each has its `leg`, its `lift` and `land` times, its `from` and `to` points, and `arc(fraction)` for its swing. |
| `foot_at(leg, time)`, `is_up(leg, time)` | A foot's place and state at any time, for your inverse kinematics. `Pose.to_world(leg.hip)` gives the hip. |
| `pose_at(segment, time)` | A segment's real pose at any time. A rigid body is segment 0. |
| `moment_at(time)`, `lean_at(time)` | The moment of its motion that the body is at, in seconds, and how far it's shifted along the world's x and y. |
| `stop_time()` | When the body stops, at a halt or at the end. From then on those three stay as they are, and before the start they're the first. |
| `gaits` | Each stretch that repeats, with its `kind`, `period`, `phases` and `duty_factor`. The kinds are hop, alternating, trot, pace, bound, four_beat, tripod, tetrapod, wave and unnamed. |
| `halt` | None if the body gets to the end. Otherwise the `time` and `distance` at which it has to stop, and the `obstacle`. Hold the body still from then on, and the steps leave it standing. |

With no leeway, a halt is as far as the local rules get at the given speed. Another order of steps might get further.

An arc clears kerbs, stairs, blocks and ramps at every moment, between ticks too. Where an edge is close, the
step `is_steep`: the foot goes straight up before it moves across, and comes straight down. Something
that's thinner than a sixteenth of the step's length, such as a wire, may be missed. So may the very
tip of a corner that's sharper than a right angle, and the top edge of a slope that's steeper than
45 degrees but isn't upright.

Five names say that legs step together: hop (all the legs), pace (each side), bound (each pair), and
trot and tripod (each of their two sets). A gait only gets one of them if, in every cycle, each group
has a moment when all of its legs are in the air.

`walk` fails if the description makes no sense, if the creature can't stand at the start, or if the
ground's height isn't finite.

## Letting the body give way
`walk_with_leeway` takes your motion as a route, and lets the body slow down and lean so that its
legs can keep up. With `walk`, this quadruped loses its balance after 8 cm.

```stet
import anylegs/footfalls { Creature, Leeway, Leg, Motion, Pose, walk_with_leeway }
import vectors { vec2, vec3 }

fn main() {
  legs = [0.1, -0.1].map(x => Leg { hip: vec3(x, 0.04, 0.0), reach: 0.2, spread: vec2(0.0, 0.1) })
  quadruped = Creature { ..Creature.paired(legs), support: :balanced(0.02) }
  motion = Motion.rigid(10s, seconds => Pose { position: vec3(0.1 * seconds, 0.0, 0.1) })

  leeway = Leeway { longest_delay: 20s, greatest_lean: 0.06 }
  plan = walk_with_leeway(quadruped, motion, _ => 0.0, leeway)

  // Move the body by the walk's poses, and not by your own.
  for time in [1s, 2s, 3s, plan.stop_time()] {
    position = plan.pose_at(0, time).position
    Console.print("at {time}, x = {position.x.to_fixed(3)} and y = {position.y.to_fixed(3)}")
  }

  if plan.halt is some(halt) { Console.print("stop at {halt.time}: {halt.obstacle}") }
}
```

| `Leeway` | | Default |
|-|-|-|
| `longest_delay` | How far the body may fall behind its motion. | 0 |
| `easing_time` | The least time from full speed to a standstill, or back. Zero allows any change. | 500 ms |
| `greatest_lean` | How far the body may shift off its route, in any level direction. | 0 |
| `lean_speed` | How far that shift may change in a second. | The shortest reach |

A setting that's negative or not finite, or a lean speed of zero, fails with a `LeewayProblem` that
names it.

If `walk` gets to the end, you get exactly that walk. Otherwise the body gives way around the trouble,
and goes back to full tempo and no lean where the local rules can carry on.
- **Slowing.** In each tick, the moment advances by the tick times a tempo from 0 to 1. So the body may
  wait, but never goes back or makes up lost time. It may start at any tempo, and stop at once at the
  end or a halt. Between two samples its pose is blended, turning the short way round.
- **Leaning.** The lean starts at zero, and is added to every segment's position. However long the
  delay, the body doesn't try a lean that would take over an hour, or one that would take over an hour
  to undo. It may halt instead.
- **Pausing.** Where your motion holds still, the creature may finish what it was doing in the first
  twelve swings, or 2.4 s by default, and get ready to go on in the last twelve. That's a few steps,
  however long the pause. In between it stands still, once any step or lean that it had set about is
  done. If the motion begins with the pause, there's nothing to finish.
- **Ending.** A walk that doesn't halt ends in the motion's last pose with no lean, within the longest
  delay. At a halt the body may be leaning, and the `distance` is along your route, without the lean.
  Footfalls, gaits and halts are timed by the real clock.

## Moving a footprint
`move_footprint` takes a walk, a leg, the number of one of that leg's steps, counting from 0, a point
as seen from above, and the ground again. It returns a new walk, and leaves yours as it was.

```stet
import anylegs/footfalls { Creature, Leg, Motion, Pose, move_footprint, walk }
import vectors { vec2, vec3 }

fn main() {
  robot = Creature.paired([0.16, 0.0, -0.16].map(x => {
    Leg { hip: vec3(x, 0.04, 0.0), reach: 0.2, spread: vec2(0.0, 0.1) }
  }))

  motion = Motion.rigid(20s, seconds => Pose { position: vec3(0.1 * seconds, 0.0, 0.1) })
  plan = walk(robot, motion, _ => 0.0)

  // Leg 2's step 5 was planned to land on (0.8, 0.14).
  moved = move_footprint(plan, 2, 5, vec2(0.81, 0.15), _ => 0.0) catch problem {
    Console.print("it can't go there: {problem}")
    return
  }

  foot = moved.foot_at(2, 8s)
  Console.print("at 8s, the foot is on ({foot.x}, {foot.y})")
}
```

That step lands at exactly your point, at the ground's height there. The leg's next step starts from
there and lands where it did, and both get their arcs as any step does. All the other steps, every
time, the body's poses, the gaits and any halt are as before. It works on any walk, including one
that halts, gives way or has had footprints moved.

| `MoveProblem` | Why the move is refused |
|-|-|
| `no_such_leg`, `no_such_step` | The walk has no such leg, or the leg has no such step. |
| `not_finite`, `no_ground` | The point isn't finite, or a foot can't stand there. |
| `other_ground` | The footprint that the step starts from, or the one that the leg's next step lands on, isn't on the ground that you gave, at exactly its height. |
| `out_of_reach(time)` | By that time, the foot that stands there would be too far from its hip. |
| `no_arc(step)` | That step, which is the moved one or the next, couldn't clear the ground and stay within reach. |
| `unsupported(time)` | By that time, the feet that are down wouldn't support the body. |

You get the first of those that applies. Like `walk`, it also fails if the ground's height isn't finite.
Give it the ground that the walk was planned on, since one that only differs elsewhere isn't noticed.

## Limits
The figures are for the robot above, whose legs are 0.2 m long.
- **Thin things don't stop a foot.** The ground is only tested at points. The robot walks through a
  fence that's 5 mm thick and 3 m high, with no halt, and a foot cuts 5 mm into the top of a slope of
  72 degrees.
- **A wall stops the feet, and not the body.** The robot halts with its front hips 15 cm past the face
  of a wall, and walks through one that's higher than its hips if its feet can get over. Two feet may
  share a spot. Knees, joint limits and legs that hit each other aren't modeled.
- **There are only four obstacles.** On a level floor, "no foothold" is also what a body is told if
  it's too fast for a leg to swing, or its `step_height` is out of reach. About one halt in a hundred
  at a cliff or a wall names balance or support, since a leg could still have edged nearer to its aim.
- **Apart from a hop, gaits are only named for legs in pairs.** A round hexapod with one leg straight
  ahead and one straight behind walks on tripods, and its gait is reported as unnamed.
- **A large or fine walk is slow to plan,** and no size is refused. A minute's walk for forty legs
  takes about 60 ms. The time grows with the square of the number of legs, so a thousand take about
  30 s. The ground's test is called a few hundred times for each step, and more often during a search
  for a foothold. A halt costs the most, since the search is repeated at every tick of every retry:
  about 0.3 s for the robot at a wall, but over a minute with a tick of 1 ms and a `search_spacing` of
  2 mm.
- **Giving way is a search, which can miss.** It may halt, lag or lean where other steps would have
  done better. Those halts come where ground, balance or leeway is tight. With a margin of 3 cm, the
  quadruped above is sometimes stopped by a ditch that's over 17 cm wide. With 4 cm, even a bare floor
  may stop it if it's slow to lean. A body may also run out of a delay that better steps would have
  kept within. No test has seen speed alone halt one that has delay to spare, however long it had been
  running. Near its top speed, it may go on leaning when it needn't.
- **A body that creeps or sways isn't in a pause.** If it's giving way, it may take needless steps. The
  robot marches on the spot if it edges toward a cliff at half a millimeter a second.
- **Giving way is slower to plan.** Ten minutes of the quadruped take about 2 s, and ten times as long
  with a 1 ms tick. Forty legs take about 6 s for each minute of real time in which they give way. A
  dead end is searched several times: about 0.5 s for the robot at a cliff, and 4 s at a wall. Time and
  memory go by how long the walk really takes, waits and all. That's about 100 MB for each hour of the
  quadruped, so a long motion that needs many slow leans can still use gigabytes.
- **A move takes longer in a longer walk,** since it makes a whole new one. That's about 0.1 ms for
  the robot's 20 s, and 30 ms for five minutes of forty legs.

## How sure it is
Proved, for every walk that `walk` returns:
- A planted foot never moves. It's in the same place at any two times with none of its steps between
  them, and each step starts where the last one ended.
- Two legs that wait for each other are never up together.
- A foot that isn't up is on solid ground, at just the height that the ground's test gives there.
- At every tick, every foot is within its leg's reach, whether it's planted or in the air. That goes
  on after the body has stopped.
- The feet that are down support the body at the start, and at both ends of every tick until it
  stops. No foot lifts after that, and none lifts or lands between ticks. For `:feet_down(n)`, at
  least n feet are down. For `:balanced(margin)`, three or more of them, in different places, make
  a ring that has the center of mass at least that far inside each edge.
- A halt is at a tick before the motion's end, and its distance is the one that's worked out for
  that tick.
- `footfalls()` has just the legs' steps, in order of lift and then of leg.

Reach and support hold because the planner checks them at every tick, and halts if it can't keep
them. What's proved is that no step, retry or halt gets past those checks.

Proved, for every walk that `walk_with_leeway` returns:
- It's exactly the walk that `walk` returns, unless that one halts and this one gets to a later moment
  of the motion.
- The rules above about planted feet, waits, ground, reach, support, ticks and order hold for the body
  as it really moves. If the body gives way and still halts, the halt's time is `stop_time()`.

Checked on every call of `walk_with_leeway`, which would otherwise panic:
- The body starts at the first moment with no lean. At every tick it's at a moment of your motion, and
  hasn't gone back, hurried, lagged, leaned, or changed its tempo or its lean by more than you allowed.
  If it doesn't halt, it stops at the last moment with no lean.
- The steps that the search found pass the planner's checks. The search itself isn't proved.

Proved, for every walk that `move_footprint` returns:
- The step lands at exactly your point, at the height that the ground's test gives there.
- That step and the leg's next one both start and land on the ground that you gave, at just its height.
- Only that step and the leg's next one change. The moved step starts where it did, and the next one
  lands where it did. No step's times change, and nor do the body's poses, the gaits or the halt.
- A planted foot never moves, and two legs that wait for each other are never up together.
- If the walk that you gave keeps the rules above about ground, reach, support and ticks, then so does
  the new one. That needs the ground that the walk was planned on, and a move only checks that at the
  two footprints next to yours.

That the two new steps keep their old times is checked on every call, which would otherwise panic.

Where the proofs stop:
- They're about calls that return a walk. So they'd allow a planner that always failed, halted at once
  or never gave way, and they'd allow every move to be refused. That the body gets anywhere, that a move
  is made when it can be, and that a call ends and doesn't panic are only tested.
- They're about the poses that a walk records at each tick. That `pose_at`, `moment_at` and `lean_at`
  report those truly is only tested. So are blending two poses, adding the lean, and the check of the
  leeway itself.
- For a walk that doesn't give way, it's only tested that it records the poses that you gave, and that
  `stop_time()` is the time of its halt. A move in such a walk is judged by that record, so its reach
  and support rest on those tests.
- They take the hips and the center of mass from the package's own sampling and turning of the poses,
  and a halt's distance from its own sum. Those are only tested, against geometry of the tests' own.
- They take the waits from `waits`. That `Creature.paired` lists the right ones is only tested.
- Lengths are compared in floating point, so a margin or a reach may be out by a rounding error.
- Between ticks, the hips and the center of mass are taken to move straight. If the body swerves
  there, it may lose its reach or its support, so choose a tick that's short enough to follow it. A
  body that's late passes your samples between ticks. Reach and support are kept there too, but that's
  only tested.
- Stet has only run the proofs for the grounds in the demos and scripts, though no proof step relies on
  those. To have a rule proved for your ground, claim it on your own function that calls `walk`.

Also only tested:
- Arcs clear the ground and stay within reach between ticks, including a moved footprint's.
- A halt's obstacle is true, and a halt comes no sooner than it should at a cliff.
- Gaits are found and named correctly.
- A round stone that's 1.5 times as wide as `search_spacing` is found.
- A body only gives way around its trouble, and doesn't stand about at a dead end.
- A creature that's only too fast slows down, and gets to the end if it has delay to spare.
- A creature takes only a few steps in a pause, and stands still in the middle of it.
- The reason for refusing a move is true, and a move to the same place changes nothing.

Besides the examples, the tests:
- audit the walks of generated creatures over generated ground, against every rule. The creatures
  bend, are lopsided, and walk for up to 19 s or speed up until they halt.
- take a fixed sample of 100 of those, and see that at least 93 get to the end.
- lay generated kerbs, stairs, blocks, ramps and ridges in the way of four creatures, at several
  speeds and in any direction, and look at 2,000 points of each arc.
- bar their way with pits and walls, and compare each halt with the one at a cliff.
- audit generated dashes with any leeway against their route, their leeway and every rule. A fixed
  sample of 100 dashes, and one of 40 quadrupeds at ditches, show that giving way gets them through.
- run generated creatures up to their top speed and past it, and see that each gets to the end.
- put generated pauses into dashes and ditch crossings, and audit the steps and leans in each.
- move footprints of generated dashes, with and without leeway, and audit each new walk or refusal.
  They also move them to the very edges of kerbs, and as far as they'll go under a body that zigzags.
