# Reviews

## 2027-01-09, after "Let me move one footprint"
One bug, in giving way. None found in `move_footprint`.

The robot and the quadruped are README.md's, and the quadruped has its margin of 0.02. The leeway is
`Leeway { longest_delay: 20s, greatest_lean: 0.06 }`. The body is at `vec3(x, 0.0, 0.1)`, the ground is
level at 0 unless it's missing, and `t` is the motion's time in seconds.

### Bug: with leeway, a creature marches on the spot all through a pause in its motion
**Input.** `walk_with_leeway` for the robot, with no ground from x = 1.5 on, and 80 s of
`x = 0.1 * (min(t, 14.0) + max(t - 74.0, 0.0))`. So it walks to x = 1.4, stands for a minute, and goes
on.

**The right answer.** It stands still for that minute, apart from a few steps that get it ready to go
on. NOTES.md says "A body that holds still takes no steps to tidy its stance, unless it's waiting for
them as it gives way", and README.md says that the body gives way "around the trouble". This body
isn't waiting, since it's on time and upright from 14 s to 74 s. `walk` takes no step in that minute.

**What it did.** It took 599 steps between 14 s and 74 s, and 682 in all, against 79 for `walk`. Every
0.2 s, legs 3 and 4 both step, to and fro between the same two footprints. Leg 4's are (1.29, 0.14) and
(1.34, 0.14). Nothing warns of it. A pause of ten minutes gets 5,999 such steps, and takes 23 s to plan.

It also happens in walks that get to the end:
- The quadruped, with no ground where `0.7 < x < 0.85`, and 76 s of
  `x = 0.1 * (min(t, 6.1) + max(t - 6.1 - 60.0, 0.0))`. It takes 299 steps in the pause, with leg 0
  crossing the ditch and coming back every 0.4 s. With 6.0 in place of 6.1, it takes 2.
- A milder case is the quadruped on whole ground, with 70 s of `x = 0.1 * max(t - 60.0, 0.0)`. It takes
  five steps and leans 2 cm each way in the first 2 s, a minute before it's asked to move.

Of 40 places to pause near a cliff or a ditch, 2 set it marching in each of three settings, and none did
in two others.

### Named gaps, for the owner to decide
Each of these is as README.md or NOTES.md says. The first two are for the robot's 20 s at 0.1 m/s.
- **A move doesn't notice that it's been handed another ground.** Move leg 2's step 5 to (0.81, 0.15),
  but pass a floor at 0.01. The move is made, and that foot stands 1 cm above all the others. Pass a
  floor that ends at x = 0.85, and it's made too, though the next step lands at x = 0.92. Should a move
  be refused if the two footprints next to it aren't on the ground that it's given?
- **A move may put one foot on another.** Move step 5 of legs 2 and 3 to (0.76, 0). Both moves are made,
  and at 7.6 s both feet are on that point. The limit was accepted for planning, but the ticket wants
  moves for feet that are "too close to another".
- **A sway between ticks isn't seen.** With a tick of 100 ms, the robot at 0.1 m/s and
  `y = 0.1 * sin(10πt)` gets to the end with no halt, though that sway takes its hips out of reach of
  its feet. Should sampling warn of a tick that's too long for the motion?

### What else was tried
All of it was through a caller in another project.
- About 26,000 random walks, checked by an audit of the review's own for reach, support and waits
  between ticks too, and for arcs at 600 points. They had 2 to 8 legs, rigid or bending bodies, and any
  leeway. The motions turned, stopped and backed up, over kerbs, stairs, ramps, hills, posts, stepping
  stones, ditches and cliffs. Some were in millimeters, or 500 km from the origin, or at 30 or 60 ticks
  a second. None broke those rules or panicked.
- In each of those, every footprint was moved to where it was, which changed nothing. Then up to 25 were
  moved in turn, each to a random point or else as near to it as it would go, audited, and moved back.
- Refusals with `no_arc`, in about 6,000 walks, against the plain arc. The few in doubt were on tiled
  ground, and those looked at had a footprint right on a tile's edge.
- README.md's three examples, a move onto a post that's higher than the hips, and moves to the limit of
  reach in a spin.
- Times. An hour of giving way takes 5 to 13 s to plan, and forty legs at a wall take 3 s. The slowest
  for their length were three random walks with a `step_height` of 0 on hills, at about 30 s for 5 s of
  motion.

## 2027-01-09, a second look at the same code
One more bug, also in giving way. The one above is still there. The legs, the leeway, the body and the
ground are as above. The octopod is `Creature.paired` of the robot's legs at x = 0.24, 0.08, -0.08 and
-0.24, with every default.

### Bug: a creature that has run near its top speed for a while halts, and uses none of its leeway
**Input.** `walk_with_leeway` for the octopod on a whole, level floor, with 20 s of `x = 0.0375 * t * t`.
So it speeds up evenly to 1.5 m/s, which is a little more than its legs can do.

**The right answer.** It slows down and gets to the end, a few seconds late. README.md says that leeway
"lets the body slow down and lean so that its legs can keep up", and NOTES.md that "I'm told how far it
gets with the leeway that I gave it". The leeway allows a steady tempo of 0.8, and `walk` gets to the
end of that motion (25 s of `x = 0.024 * t * t`), 5 s late and with no lean. Harder motions get through
with the same leeway: 10 s of `x = 0.15 * t * t`, which reaches 3 m/s, and 10 s of `x = 1.5 * t`.

**What it did.** It halts at 18.13 s and 12.33 m of 15, since "leg 1 runs out of reach while it waits for
another leg". That's `walk`'s own halt. The body was never late, and never leaned.

- **It's no rare miss.** With an hour's delay, I took 5, 10, and so on up to 60 s to reach 1.5 m/s. It got
  to the end for 5, 10 and 15 s, and halted for all nine gentler ones.
- **Other creatures do the same,** in all twelve: a biped with `:feet_down(1)`, the quadruped with
  `:feet_down(2)` and the robot with `:feet_down(3)`. The robot with its default support doesn't.
- **It happens in a steady run too.** Give the octopod an hour's delay, 60 s of `x = t - 1 + exp(-t)`, and
  a ditch that's 0.25 wide. It crosses one that starts at x = 5, and halts at one that starts at 10, 15,
  20, 30, 40 or 50. At 0.9 times that speed, it crosses all seven.
- The first input does get through with an hour's delay and an `easing_time` of 0 or 2 s.

README.md says that giving way "is a search, which can miss", and the owner has accepted that. I count
this as a bug all the same. That limit's examples are a wide ditch and a needless lean, while here
nothing is in the way, slowing alone is enough, and the gentler motion is the one that fails.

### A named gap, for the owner to decide
- **A stone that's wider than `search_spacing` may be missed too.** README.md only warns of a smaller one.
  Take one leg with its hip at the origin, a reach of 0.2, `:feet_down(1)` and a spacing of 0.02, on a body
  that's still at x = 0. If the only ground is a round stone that's 0.025 across, at (0.09, 0.095), it
  can't stand. Over a grid of places within reach, a stone as wide as the spacing was missed at 24%, one
  1.25 times as wide at 2%, and one 1.4 times as wide at none. Should the search be finer, or README.md
  give that factor?

### What else was tried
All of it was through a caller in another project. I looked at names, halts, delays and times, and
didn't audit the feet again.
- Gaits' names in 624 walks: 2 to 40 legs at 0.001 to 0.7 m/s, going forward, backward, sideways, aslant,
  round a circle and on the spot, with the legs listed tail first, and at 60 ticks a second.
- Where giving way starts and ends, in about 850 walks of one or two minutes with one ditch, ledge or
  dash. It never started more than 13 s before `walk` would halt.
- 420 motions with a sudden corner, about-turn or jump in position. With leeway, all got to the end.
- Each setting of the leeway from its least to its greatest, ticks of 1 to 500 ms and swings of 10 ms to
  2 s, in 342 walks. None panicked. The slowest took 7 s, for the robot at a dead end with a greatest
  lean of 0.5 or more.
- More delay and lean for 60 quadrupeds at ditches. That never turned a finished walk into a halt.
- Times for 150 s against ten minutes, over stones, ditches, stairs and hills, and for a cliff after up to
  an hour. They grow about in step with the length. The slowest was 29 s, for ten minutes of a
  quadruped at 0.6 m/s with a ditch in every meter.
- Both demos.
