# Notes

## Open questions about the spec
None.

## Rules that must always hold
They hold for the body as it really moves, in the poses that I'm given, and after any footprint has
been moved.

1. A planted foot never moves.
2. Two legs that wait for each other are never up together.
3. The body is never left unsupported. A lift waits until it's safe.
4. A foot only lands on solid ground, and no leg is asked to reach further than it can.
5. A swinging foot never passes through a kerb, a stair or the top of a ramp.
6. A gait that's reported really does repeat in the footfalls. If its name says that legs step
   together, they really are in the air together.
7. If the body can't finish its motion, I'm told how far it gets with the leeway that I gave it, and
   the walk is good up to there. That's never less far than it gets with no leeway.
8. The body keeps to my route, and never lags, leans or changes tempo by more than I allowed.
9. However long my motion holds still, the creature takes only a few steps in that time.
10. Moving a footprint changes only that step and the leg's next one, and no step's times. A move is
    refused if it would break a rule, or if it's between footprints that aren't on the ground that I
    gave.

## Other rules that a user would notice

### Stepping
- The motion is known in advance, since a lift is only safe if the body's path during the swing is
  known. There's no call that steers a creature live.
- The same inputs always give the same walk.
- The feet start as near to their resting places as the ground allows.
- In a steady walk, a foot lifts half a stride behind its resting place and lands half a stride ahead.
  It lifts sooner if the leg behind it has just landed, if it's about to run out of reach, or if the
  body would otherwise get stuck. It waits for its cue until it's three quarters of a stride behind.
- Rhythm passes only between legs that wait for each other. A wave starts at whichever end of the
  body trails, and takes up to a cycle to spread to each pair of legs. All the legs keep one rhythm,
  so those on the inside of a turn take shorter steps.
- A foot that aims at a hole takes the nearest ground anywhere in its reach, even if that's under the
  body. Ground that it can't swing to within reach isn't a foothold.
- A body that holds still takes no steps to tidy its stance, unless it's giving way.

### Stopping
- The body only stops on a tick. So a motion whose length isn't a whole number of ticks ends on the
  next one, even if there's no delay to spare. A step that has begun may land after the body stops.
- If a hole or a wall keeps a stretched leg from getting any nearer to its aim, a halt says that the
  leg has no foothold. Otherwise its obstacle is what held the stuck leg back when it last had a step
  to take. The steps that were in the air are then planned again, so the walk may not show the one
  that was in the way.
- A walk is refused with `bad_swing_time` if its last step could land too late for a Duration, which
  is after about 36,000 years.

### Arcs
- A step is steep only where a plain arc isn't sure to clear the ground. It then moves only up for
  the first eighth of its time, and only down for the last. Over level ground, no step is steep.
- An arc is wary of ground that wasn't tested. Higher ground beside its path may count as in its way,
  if it's within about a 600th of the step's length. A slope is taken to go on rising at 45 degrees
  between the points that were tested.
- A foot may slide along a slope or a wall, and be inside it by a billionth of the step's length.
- A hole is no obstacle, so give a wall its height.

### Gaits
- A gait needs three cycles in which every leg steps once. A lift may be off the beat by a tick plus
  a twenty-fifth of the cycle. A pattern in which some leg steps twice isn't reported.
- Legs count as being in pairs if they rest in equal numbers to the left and right of the body, with
  none on its center line.
- Names go by phases, to within 0.06 of the cycle. Steps that follow one another are named as they
  would be at a middling speed, however long the pause before the next round: a short delay along a
  side is even only to within half a swing, or a quarter of the delay if that's more.

### Giving way
- From one tick to the next, the moment and the lean change steadily.
- While the body gives way, the legs don't follow the rules above for when to lift. They step in
  groups, with every foot down between one group and the next, and may step further than `stride`.
- A body that's near its top speed may ease off to half its tempo, or even to a standstill, before it
  takes on a trouble.
- The body only leans to keep its weight over its feet, and not to reach a foothold. With
  `:feet_down`, it never leans.
- A pause is at least four swings in which every segment's pose stays within a 2,000th of the shortest
  reach, or a thousandth of a radian. A body that gives way starts at most two steps of each leg at
  either end of it, besides those that the local rules take. If it can't stand upright there, or is
  slow to lean, it may hold a lean all through the pause.
- The body always keeps enough delay to get back to full tempo and no lean. So one that runs out of
  delay speeds up until its legs halt it, and the obstacle is what stopped them.
- At a dead end the body halts, and doesn't stand about using up its delay. It won't lose more
  than ten swings on a try that gains under half of the shortest reach, and doesn't lean back just to
  let the moment run on.
- A body that gets to the motion's last moment, but can't stand there without its lean, halts there.
- A walk with leeway may test ground that one without it doesn't, and fails if that isn't finite.

### Moving a footprint
- A moved footprint needn't suit the stride or the search spacing, and may be where another foot
  stands. Where a foot starts isn't a step, and can't be moved.
- A move only tests the ground at the new footprint, at the two next to it and around the two arcs. It
  fails with `BadGround`, and not `other_ground`, if the height isn't finite there.
