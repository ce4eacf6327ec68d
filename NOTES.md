# Notes

## Open questions about the spec
- **What is "unsupported"?** By default it means that the center of mass isn't over the polygon of
  the planted feet. No biped could walk by that rule, so a creature may ask for a number of feet on
  the ground instead.
- **Is the motion known in advance?** It's taken to be, since a lift is only safe if the body's path
  during the swing is known. There's no call that steers a creature live.
- **What is "how far the body can go"?** It's as far as these local rules can take the body along
  the given motion, at the given speed, and leave it standing. A search of every possible order of
  steps might get further.

## Rules that must always hold
1. A planted foot never moves.
2. Two legs that wait for each other are never up together.
3. The body is never left unsupported. A lift waits until it's safe.
4. A foot only lands on solid ground, and no leg is asked to reach further than it can.
5. If the body can't finish its motion, I'm told how far it gets, and the walk is good up to there.
6. A gait that's reported really does repeat in the footfalls.
