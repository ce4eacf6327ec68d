# Notes

## Open questions about the spec
The figures are for README.md's robot, whose legs are 0.2 m long.
- **Should thin things stop a foot?** The ground is only tested at points. So the robot walks through
  a fence that's 5 mm thick and 3 m high, with no halt, and a foot cuts 5 mm into the top of a slope
  of 72 degrees. A setting for the thinnest thing to look for would narrow that, and cost time.
- **Should a wall stop the body, and not just its feet?** Only feet are tested. The robot halts with
  its front hips 15 cm past the face of a wall, and walks through one that's higher than its hips if
  its feet can get over. Two feet may also share a spot. To prevent those, a creature would need a
  shape.
- **Should there be more kinds of obstacle?** On a level floor, "no foothold" is also what a body is
  told if it's too fast for a leg to swing, or its `step_height` is out of reach. And about one halt
  in a hundred at a cliff or a wall names balance or support, since a leg could still have edged
  nearer to its aim. New cases would be clearer, but would break callers' matches.
- **Should gaits be named for legs that aren't in pairs?** A round hexapod with one leg straight
  ahead and one straight behind walks on tripods, and its gait is reported as unnamed. Names could go
  by the waits instead of the sides.
- **How large or fine a walk has to be quick?** A thousand legs take about 30 s. With a 1 ms tick and
  a `search_spacing` of 2 mm, the robot's halt at a thin wall takes over a minute to find, against
  0.3 s with the defaults. No limit is set on any of those.

## Rules that must always hold
1. A planted foot never moves.
2. Two legs that wait for each other are never up together.
3. The body is never left unsupported. A lift waits until it's safe.
4. A foot only lands on solid ground, and no leg is asked to reach further than it can.
5. If the body can't finish its motion, I'm told how far the local rules get it at the given speed,
   and the walk is good up to there.
6. A gait that's reported really does repeat in the footfalls.
7. If a gait's name says that legs step together, they really are in the air together.
8. A swinging foot never passes through a kerb, a stair or the top of a ramp.

## Other rules that a user would notice
- By default, "unsupported" means that the center of mass isn't over the polygon of the planted feet.
  No biped could walk by that rule, so a creature may ask for a number of feet on the ground instead.
- The motion is known in advance, since a lift is only safe if the body's path during the swing is
  known. There's no call that steers a creature live.
- The feet start as near to their resting places as the ground allows.
- In a steady walk, a foot lifts half a stride behind its resting place and lands half a stride ahead.
- A leg lifts sooner if the leg behind it has just landed, if it's about to run out of reach, or if
  the body would otherwise get stuck. It waits for its cue until it's three quarters of a stride
  behind.
- Rhythm passes only between legs that wait for each other. A wave starts at whichever end of the
  body trails, and takes up to a cycle to spread to each pair of legs.
- All the legs keep one rhythm, so those on the inside of a turn take shorter steps.
- A body that holds still takes no steps to tidy its stance. A step that has begun may land after the
  motion ends or the body halts.
- If a hole or a wall keeps a stretched leg from getting any nearer to its aim, a halt says that the
  leg has no foothold. Otherwise its obstacle is what held the stuck leg back when it last had a step
  to take. The steps that were in the air are then planned again, so the walk may not show the one
  that was in the way. A body that's too fast for a leg to swing at all is told that the leg has no
  foothold.
- Lifts and landings fall on ticks. Reach and support are judged as if the hips and the center of
  mass moved straight from one tick to the next.
- A center of mass that's exactly on the margin counts as supported.
- A foot that aims at a hole takes the nearest ground anywhere in its reach, even if that's under the
  body or where another foot stands. Ground that it can't swing to within reach isn't a foothold.
- A step is steep only where a plain arc isn't sure to clear the ground. It then moves only up for
  the first eighth of its time, and only down for the last. Over level ground, no step is steep.
- Higher ground beside a foot's path may count as in its way, if it's within about a 600th of the
  step's length.
- Over a slope, an arc allows for the ground to go on rising at 45 degrees between the points that
  were tested.
- A foot may slide along a slope or a wall, and be inside it by a billionth of the step's length.
- A hole is no obstacle, so give a wall its height.
- A gait needs three cycles in which every leg steps once. A lift may be off the beat by a tick plus
  a twenty-fifth of the cycle. A pattern in which some leg steps twice isn't reported.
- Apart from a hop, a gait only gets a name if the legs rest in equal numbers to the left and right
  of the body, with none on its center line.
- Names go by phases, to within 0.06 of the cycle. Steps that follow one another are named as they
  would be at a middling speed, however long the pause before the next round: a short delay along a
  side is even only to within half a swing, or a quarter of the delay if that's more.
- A walk is refused with `bad_swing_time` if its last step could land too late for a Duration, which
  is after about 36,000 years.
- The same inputs always give the same walk.
