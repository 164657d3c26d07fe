# Notes

## Open questions about the spec
There are none.

## Rules that must always hold
"I" is the mechanic. A board that answers from a skipped floor is on an unlisted landing, in every rule.

1. **A new board never guesses.** It takes a floor only when the counts and its known neighbors (rule 9) leave
   exactly one. It then does take it, unless rule 10 holds it back.
2. **When the counts contradict each other,** a new board stays unassigned, and I'm told.
3. **A button never calls the car to the wrong floor,** however noise, reboots and my repairs are timed, and two
   boards in one count never serve the same floor. A fault that I've repaired doesn't combine with one that
   comes later, with any seed. The limits are faults that are there at the same time, and that together look
   exactly like a milder one. They can give a wrong floor, or a wrong line in the report:
   - An unlisted landing, with a moved or second-hand board, which rule 12 leaves in service. After
     `floors G 1 2`, `unlisted M below G` and `swap M G`, the board on M calls the car to G, since its count
     is exactly that of `unlisted M above G`.
   - An unlisted landing that makes up for a bypassed, dead or unreachable board. Noise that silences a cable
     for 32 ticks is a break, so under rule 13 that includes a board that only noise has cut off. After
     `floors G 1 2 3`, `replace *`, `unlisted M above G`, `cut above 3`, `noise 90` and `wait 50000`, with
     `--seed 3`, the board on M has learned floor 1 for good.
   - A board that's missing in any of those ways, with a moved or second-hand one that's still in order
     (rule 9). One swap of two remembering boards gives no wrong floor, even if one is out of reach. But a
     second swap, a second-hand board, or taking out or wiping one of the two can hide it.
4. **Swapped boards are named, and don't relearn their floors.** Each keeps its memory, serves no floor and is
   reported, until I put it back or wipe it. No board's memory changes unless it was blank or I wipe it.
   - Two boards are called swapped exactly when the table gives each a single floor and each remembers the
     other's, whatever else is in the shaft. When every landing answers and none is unlisted, those are all the
     boards in each other's places, and exchanging a pair puts both on the floors that they remember.
   - Where the table has several floors or `?` for either, they're called possibly swapped if both are out of
     service and putting the remembered floors in order would exchange theirs, unless one remembers a floor
     that the other's row rules out. A `?` rules out none, and any other row rules out every skipped floor. If
     two boards remember one floor, a board can be in more than one such pair.
   - Pairs of both kinds are listed together, by their lower boards from the bottom up. An out-of-service
     board that's in no pair gets its own line.
5. **Every break is inside the stretch of cable that I'm sent to inspect.**
6. **Boards between two breaks are called unreachable,** and never working or faulty. The site log has each
   floor that isn't skipped on exactly one line. A floor is working exactly when the table shows it in service,
   and unreachable exactly when it's in the table's unreachable row, even if a board's row allows it too. The
   rest are faulty.
7. **The elevator's controller starts the counts, and assigns no floors.** Each board decides for itself. The
   controller sits in the loop, between the return cable and the lowest landing. It supplies the floor list and
   the floors that I skip, which outlast its reboots. Boards hear of them only over the cables, and the report
   says only what the controller can hear.
8. **A short count is doubt, and only too many boards are a contradiction.** A landing may be bypassed, with
   its cables joined and no board, and no board can see that. So a count means "at least this many floors".
9. **Known neighbors count even while the count is short,** so that one bypass doesn't stop every replacement.
   They're chosen afresh in each count. A board is *in order* if putting the remembered floors in order,
   skipped ones included, would leave its own alone. Every board with a memory is a known neighbor, unless:
   - It isn't in order.
   - It remembers a skipped floor.
   - Another board remembers the same floor.
   - The count is full, and it has changed places with another.
   - The count is short, it's the last board with any memory before an opening, and its floor needs a bypass
     between it and the nearest board behind it that's in order and remembers a floor that isn't skipped, or else
     the end of the shaft. It may have been swapped with an unreachable board.

   So a board that's called misplaced can be a known neighbor. One that's called swapped can be too, if it took
   the boards in service to narrow the pair's rows to single floors.
10. **No new board takes a floor from a count that rules out a known neighbor's floor, or in which a board
    remembers a skipped one.** Whether it's full or short, such a count leaves no floor for any new board, above
    that board or below it, until the board is wiped, replaced or put back, or its floor is no longer skipped.
    Nor does a new board take a floor that another board in the count remembers.
11. **Swaps and spares don't hold up a full count.** When every landing answers, none is unlisted, and the only
    boards out of place are swapped pairs and second-hand copies of boards that are at home, every new board
    takes its floor.
12. **One unlisted landing with a new board mustn't stop the shaft.** With too many boards, a known neighbor
    whose floor the count doesn't contradict still serves. The limit is a second-hand or moved board, on that
    landing or elsewhere. It can leave boards that are at home out of order, and then they stop, which is safer
    than guessing. README.md has an example and its cure.
13. **One break alone mustn't hold up a replacement,** so a new board doesn't wait for the loop to be closed.
    The limit is a break together with a bypassed landing that isn't skipped. The missing landing may then be at
    the break, so the replacement may wait, and a board beside the break may stop, which is safer than guessing.
    README.md has an example and its cure.
14. **Boards are judged as if the list didn't have the skipped floors,** so a skipped floor is never a missing
    landing. No board serves or learns a floor that's skipped in its count. In a count where exactly the skipped
    floors don't answer, and no landing is unlisted, no board serves a wrong floor, whatever the boards
    remember, and every board at home serves.
15. **No board's row offers a floor that another board serves.** A row has only the floors that fit each board
    in service: on the proper side of it, with a floor that isn't skipped for every board in between. A row of
    three or more floors names just its two ends, as in "one of 1 to 4". A skipped floor between them isn't one
    of its floors. The rest of the report follows these rows, but no board goes by them.
16. **`--log` only adds its lines,** to the end of each report whose count settled. It changes no other line, no
    tick and no exit code.

## Other rules that a user would notice
**Which boards serve**
- A board serves no floor from a reboot until it's in an agreed count, or while it's cut off from the
  controller. Another board's reboot doesn't interrupt it.
- A board with a memory that isn't a known neighbor serves its floor only if the counts and the known neighbors
  put it exactly there. So it may stay out of service, as "Unconfirmed", though the boards in service leave its
  row with just its own floor.
- In a short count, two known neighbors may have more boards than floors between them. If the counts allow
  each its floor, both stop, as either may have been moved, and no new board takes a floor. So one moved
  board can stop every board from there to a missing landing.
- With too many boards, a known neighbor stays in service if there's a board for every floor below it
  and above it. If two such boards have too few between them, both stop, as either may have been moved.
  A missing landing together with two unlisted ones can look the same, and stop boards that are at home.
- A floor that one new board learns can put a misplaced board in order, which then holds back any that haven't
  yet learned theirs.

**The report**
- A new board that's held back by what the others remember gets a "Contradiction" line, and its row has the
  floors that the counts and the boards in service allow, even if that's just one.
- A board that remembers a skipped floor gets a "Skipped floor" line, unless it's in a pair.
- The unreachable floors never include one that's in service. They're found on the whole list, since a skipped
  floor may hold a dead board.
- Any other floor that's skipped, or that no board can be on, has a row of its own. It goes just below the lowest
  row that starts at a higher floor, or else at the top. A `?` or a break starts at no floor.
- A count is short or contradictory by the floors that aren't skipped, and its line says how many are.

**Time**
- A count of an open loop takes at least 32 ticks more, from the last change to its boards, breaks or skips.
  Boards that are cut off from the controller stop without that wait.
- A report gives up on a count that hasn't settled in 40 × (landings + 32) ticks.

**Scenarios**
- `skip` and `unskip` restart the controller even if they change nothing. Naming no floor, or one that isn't in
  the floor list, is a wrong scenario.
- The first boards are numbered from #1 at the bottom, and each one that's fitted gets the next number.
- A cable that's cut where an unlisted landing is then added is the one above that landing.
