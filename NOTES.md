# Notes

## Open questions about the spec
- **Where do the counts start?** The spec names nothing that does. Here the elevator's controller
  sits in the loop, between the return cable and the lowest landing. It supplies the floor list, and
  the report says only what it can hear. It assigns no floors: each board decides for itself.
- **What makes a floor ambiguous?** If every landing had to have a board, one count would always be
  enough. Here a landing may be bypassed, with its cables joined and no board, and no board can see
  that. So a count means "at least this many floors". Too few boards leave room for doubt, and only
  too many are a contradiction.
- **Should a swapped board relearn its floor?** Here it doesn't. It keeps its memory, serves no floor
  and is reported, until a mechanic puts it back or wipes it.
- **May a new board trust its neighbors while part of the loop is missing?** The spec says that known
  neighbors count, so it does. But some pairs of faults look exactly like a milder one, and can then
  give a board the wrong floor: a board that's missing or unreachable, together with either a board on
  an unlisted landing or a board whose own floor is held by no other remembering board in reach.
  Waiting for a full count would rule out the second kind, but one bypass would then stop every
  replacement in the shaft.

## Rules that must always hold
1. A new board never guesses. It takes a floor only when the counts and its known neighbors leave
   exactly one, and then it does take it.
2. When the counts contradict each other, a new board stays unassigned, and I'm told.
3. A button never calls the car to the wrong floor, however noise, reboots and my repairs are timed,
   apart from the pairs of faults above. Two boards in one count never serve the same floor.
4. Swapped boards are named, and no board's memory changes unless it was blank or I wipe it.
5. Every break is inside the stretch of cable that I'm sent to inspect.
6. Boards between two breaks are called unreachable, and never working or faulty.
