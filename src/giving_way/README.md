# How the body gives way
`walk_with_leeway` comes here when the local rules halt. Their walk is the first draft. A search goes
back to a little before the draft's halt, and looks for steps that get further while the body slows
down or leans. What it finds is a detour, which replaces the end of the draft. That's repeated until
the draft finishes, or no detour helps.

Nothing here is proved but retrace.stet, which takes the final draft's steps under the planner's own
checks. ../allowance.stet checks the body against its leeway.

## Where the body is
Each of these builds on the one before.

| Word | What it is | File |
|-|-|-|
| `Route` | The poses that the caller gave. A *moment* is a place along it, while a *tick* is real time. | ../route.stet |
| `Mark` | A moment and a lean, which together give the body's pose. | ../course.stet |
| `Pace` | A mark at a tick, with the *tempo* at which the moment is advancing. | pace.stet |
| `Stance` | A pace at which every foot is down, with those feet. | stance.stet |

## How it gets from one stance to another
| Word | What it is | File |
|-|-|-|
| `Shift` | A tempo and a lean to move toward. Following one gives a pace for each tick. | pace.stet |
| `Beat` | A shift with every foot down, and then another while a group of legs swings. It leads from one stance to the next. | beat.stet |
| `Link` | A beat that's been performed, with its steps and the link before it. | search.stet |
| `Run` | A chain of links, and the stance that it ends in. A search keeps several, and adds a beat to the best of them in each round. | search.stet |

## What comes of it
| Word | What it is | File |
|-|-|-|
| `Stretch` | A part of a walk, as a pace for each tick and a `Lift` for each step. The best run is turned into one, and drafts and detours are stretches too. | stretch.stet |
| `Course` | The route, and a mark for each tick of the final draft. This is what a `Walk` keeps. | ../course.stet |

## The other files
- detours.stet is the way in. It tries harder and harder searches at each halt.
- opening.stet finds the stance that a search starts from, and may brake the body first.
- scene.stet has the `Scene`, which is all that stays the same meanwhile.
- coast.stet hands a stretch back to the local rules.
- lean.stet finds the lean that puts the weight over the feet.
- pause.stet finds where the motion holds still, and decides what the search may do there.
