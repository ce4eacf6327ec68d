# Reviews

## 2027-01-09, after "Let me move one footprint"
One bug, in giving way. None found in `move_footprint`.

The robot and the quadruped are README.md's, and the quadruped has its margin of 0.02. The leeway is
`Leeway { longest_delay: 20s, greatest_lean: 0.06 }`. The body is at `vec3(x, 0.0, 0.1)`, the ground is
level at 0 unless it's missing, and `t` is the motion's time in seconds.

### Bug: with leeway, a creature marches on the spot all through a pause in its motion
**Input.** `walk_with_leeway` for the robot, with no ground from x = 1.5 on, and 80 s of
`x = 0.1 * (min(t, 14.0) + max(t - 74.0, 0.0))`. So it walks to x = 1.4, stands for a minute, and goes
on.

**The right answer.** It stands still for that minute, apart from a few steps that get it ready to go
on. NOTES.md says "A body that holds still takes no steps to tidy its stance, unless it's waiting for
them as it gives way", and README.md says that the body gives way "around the trouble". This body
isn't waiting, since it's on time and upright from 14 s to 74 s. `walk` takes no step in that minute.

**What it did.** It took 599 steps between 14 s and 74 s, and 682 in all, against 79 for `walk`. Every
0.2 s, legs 3 and 4 both step, to and fro between the same two footprints. Leg 4's are (1.29, 0.14) and
(1.34, 0.14). Nothing warns of it. A pause of ten minutes gets 5,999 such steps, and takes 23 s to plan.

It also happens in walks that get to the end:
- The quadruped, with no ground where `0.7 < x < 0.85`, and 76 s of
  `x = 0.1 * (min(t, 6.1) + max(t - 6.1 - 60.0, 0.0))`. It takes 299 steps in the pause, with leg 0
  crossing the ditch and coming back every 0.4 s. With 6.0 in place of 6.1, it takes 2.
- A milder case is the quadruped on whole ground, with 70 s of `x = 0.1 * max(t - 60.0, 0.0)`. It takes
  five steps and leans 2 cm each way in the first 2 s, a minute before it's asked to move.

Of 40 places to pause near a cliff or a ditch, 2 set it marching in each of three settings, and none did
in two others.

### Named gaps, for the owner to decide
Each of these is as README.md or NOTES.md says. The first two are for the robot's 20 s at 0.1 m/s.
- **A move doesn't notice that it's been handed another ground.** Move leg 2's step 5 to (0.81, 0.15),
  but pass a floor at 0.01. The move is made, and that foot stands 1 cm above all the others. Pass a
  floor that ends at x = 0.85, and it's made too, though the next step lands at x = 0.92. Should a move
  be refused if the two footprints next to it aren't on the ground that it's given?
- **A move may put one foot on another.** Move step 5 of legs 2 and 3 to (0.76, 0). Both moves are made,
  and at 7.6 s both feet are on that point. The limit was accepted for planning, but the ticket wants
  moves for feet that are "too close to another".
- **A sway between ticks isn't seen.** With a tick of 100 ms, the robot at 0.1 m/s and
  `y = 0.1 * sin(10πt)` gets to the end with no halt, though that sway takes its hips out of reach of
  its feet. Should sampling warn of a tick that's too long for the motion?

### What else was tried
All of it was through a caller in another project.
- About 26,000 random walks, checked by an audit of the review's own for reach, support and waits
  between ticks too, and for arcs at 600 points. They had 2 to 8 legs, rigid or bending bodies, and any
  leeway. The motions turned, stopped and backed up, over kerbs, stairs, ramps, hills, posts, stepping
  stones, ditches and cliffs. Some were in millimeters, or 500 km from the origin, or at 30 or 60 ticks
  a second. None broke those rules or panicked.
- In each of those, every footprint was moved to where it was, which changed nothing. Then up to 25 were
  moved in turn, each to a random point or else as near to it as it would go, audited, and moved back.
- Refusals with `no_arc`, in about 6,000 walks, against the plain arc. The few in doubt were on tiled
  ground, and those looked at had a footprint right on a tile's edge.
- README.md's three examples, a move onto a post that's higher than the hips, and moves to the limit of
  reach in a spin.
- Times. An hour of giving way takes 5 to 13 s to plan, and forty legs at a wall take 3 s. The slowest
  for their length were three random walks with a `step_height` of 0 on hills, at about 30 s for 5 s of
  motion.
