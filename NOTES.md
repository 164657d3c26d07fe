# Notes

## Open questions about the spec
There are none.

## Rules that must always hold
1. A new board never guesses. It takes a floor only when the counts and its known neighbors leave
   exactly one, and then it does take it.
2. When the counts contradict each other, a new board stays unassigned, and I'm told.
3. A button never calls the car to the wrong floor, however noise, reboots and my repairs are timed. Two
   boards in one count never serve the same floor. The limits are faults that together look exactly like a
   milder one, which no count can see through. They can give a wrong floor, or a wrong line in the report:
   - An unlisted landing, with a moved or second-hand board, which rule 14 leaves in service. After
     `floors G 1 2`, `unlisted M below G` and `swap M G`, the board on M calls the car to G, since its count
     is exactly that of `unlisted M above G`.
   - An unlisted landing that makes up for a bypassed, dead or unreachable board. Under rule 15, that
     includes one that only heavy noise has cut off. After `floors G 1 2 3`, `replace *`,
     `unlisted M above G`, `cut above 3`, `noise 90` and `wait 50000`, with `--seed 3`, the board on M has
     learned floor 1 for good.
   - A board that's missing in any of those ways, with a moved or second-hand one whose memory would be left
     alone by putting the remembered floors in order. One swap of two remembering boards gives no wrong
     floor, even if one is out of reach. But a second swap, a second-hand board, or taking out or wiping one
     of the two can hide it.

   A board that answers from a skipped floor is on an unlisted landing, here and in every other rule. So
   after `floors G 1 2 3`, `bypass 1`, `replace 2` and `skip 2`, the new board learns floor 1.
4. Swapped boards are named, and no board's memory changes unless it was blank or I wipe it. When every
   landing answers and none is unlisted, every two boards in each other's places are named as swapped,
   and exchanging a named pair puts both on the floors that they remember.
5. Every break is inside the stretch of cable that I'm sent to inspect.
6. Boards between two breaks are called unreachable, and never working or faulty.
7. The elevator's controller starts the counts. It sits in the loop, between the return cable and the
   lowest landing. It supplies the floor list and the floors that I skip, which outlast its reboots. Boards
   hear of them only over the cables, and the report says only what the controller can hear. It assigns no
   floors: each board decides for itself.
8. A short count is doubt, and only too many boards are a contradiction. A landing may be bypassed, with
   its cables joined and no board, and no board can see that. So a count means "at least this many
   floors".
9. A swapped board doesn't relearn its floor. It keeps its memory, serves no floor and is reported,
   until a mechanic puts it back or wipes it.
10. Known neighbors count while the count is short, so one bypass doesn't stop every replacement.
11. Two boards are called swapped without "possibly" only when the table gives each a single floor, and
    each remembers the other's.
12. No new board takes a floor from a count that rules out a known neighbor's floor, whether the count is
    full or short. Such a count leaves no floor for any new board, above that neighbor or below it, until
    the neighbor is wiped, replaced or put back.
13. When every landing answers, none is unlisted, and the only boards out of place are swapped pairs and
    second-hand copies of boards that are at home, every new board takes its floor.
14. With too many boards, a known neighbor whose floor the count doesn't contradict still serves. One unlisted
    landing with a new board mustn't stop the shaft. The limit is a second-hand or moved board on that landing
    or elsewhere. It can leave boards that are at home out of order, and then they stop, which is safer than
    guessing. After `floors G 1 2 3 4`, `unlisted M above G` and `spare M from 4`, only G serves, until `wipe M`.
15. A new board doesn't wait for the loop to be closed. One break alone mustn't hold up a replacement. The limit
    is a break together with a bypassed landing that isn't skipped. The missing landing may then be at the
    break, so the replacement may wait, and a board beside the break may stop, which is safer than guessing.
    Both happen after `floors G 1 2 3 4`, `bypass 1`, `replace 3` and `cut above 2`, until `skip 1`.
16. Boards are judged as if the list didn't have the skipped floors, so a skipped floor is never a missing
    landing. No board serves or learns a floor that's skipped in its count.
17. No new board takes a floor from a count in which a board remembers a skipped one. Like the count in
    rule 12, it leaves no floor for any new board.
18. In a count where exactly the skipped floors don't answer, and no landing is unlisted, no board serves a
    wrong floor, whatever the boards remember, and every board at home serves.
19. A row of three or more floors names just its two ends, as in "one of 1 to 4" with 2 skipped. The skipped
    floor isn't one of them, and has its own row.
20. A board beside an opening isn't measured from one that remembers a skipped floor, since that floor says
    nothing about its place. Such a board does count as the last remembering one before an opening.
21. The site log has each floor that isn't skipped on exactly one line. It calls a floor working exactly when
    the table shows it in service, and unreachable exactly when it's in the table's unreachable row. It calls
    the rest faulty.
22. The table, the lines under it, the ticks and the exit code are the same with `--log` as without. The
    option only adds its lines, to the end of each report whose count settled.
23. Two faults that were never there together never give a board a wrong floor. So one that I've repaired
    doesn't combine with one that comes later, with any seed. Noise that silences a cable for 32 ticks is a
    break, here too.
24. No board's row offers a floor that another board serves. A row keeps only the floors that fit each board
    in service: on the proper side of it, with a floor that isn't skipped for every board in between. A `?`
    stays. The other rows, the lines under the table and the log follow these rows, but they have no say in
    which boards serve, learn or are known neighbors.

## Other rules that a user would notice
- Where the table shows a single floor for each of two boards, they're called swapped exactly when each
  remembers the other's floor, whatever else is in the shaft.
- Where it shows several floors or `?` for either, they're called possibly swapped if both are out of
  service and putting the remembered floors in order would exchange theirs, unless one remembers a floor
  that the other's row rules out. A `?` rules out none. One of the two may be at home, so I'm told to check
  their floors first. If two boards remember one floor, this can put a board in more than one pair.
- Pairs of both kinds are listed together, by their lower boards from the bottom up. An out-of-service
  board that's in neither kind gets its own line.
- A board serves no floor from a reboot until it's in an agreed count, or while it's cut off from the
  controller. Another board's reboot doesn't interrupt it.
- A board isn't a known neighbor if putting the remembered floors in order would change its own, if it
  shares its memory with another, or if the count is full and it has changed places with another. It serves
  its floor only if the counts and the known neighbors put it exactly there. So it may stay out of service, as
  "Unconfirmed", though the boards in service leave its row with just its own floor.
- The same goes for the last remembering board before an opening, in a short count, if its floor
  needs a bypass between it and the nearest board behind it that's in order. It may have been swapped
  with an unreachable board.
- A board that remembers a skipped floor keeps its memory, serves nothing and is never a known neighbor. It
  still takes part when the remembered floors are put in order. Unless it's in a pair, it gets a "Skipped
  floor" line. No row allows its floor, so it's only ever paired with a board whose row is `?`.
- Any other board with a memory is a known neighbor, even one that's called misplaced. One that's called
  swapped can be too, if it took the boards in service to narrow the pair's rows to single floors.
- Known neighbors are chosen afresh in each count. A floor that one new board learns can put a misplaced
  board in order, which then holds back any that haven't yet learned theirs.
- A new board that's held back by what the others remember gets a "Contradiction" line, and its row has the
  floors that the counts and the boards in service allow, even if that's just one.
- In a short count, two known neighbors may have more boards than floors between them. If the counts allow
  each its floor, both stop, as either may have been moved, and no new board takes a floor. So one moved
  board can stop every board from there to a missing landing.
- A new board doesn't take a floor that another board in the count remembers.
- With too many boards, a known neighbor stays in service if there's a board for every floor below it
  and above it. If two such boards have too few between them, both stop, as either may have been moved.
  A missing landing together with two unlisted ones can look the same, and stop boards that are at home.
- A dead board looks like a break on each side of it, so it's reported as unreachable.
- Where the boards beside an opening are in doubt, the unreachable floors are all those that may be, even
  if there's only one break. They never include a floor that's in service.
- The unreachable floors are found on the whole list, since a skipped floor may hold a dead board.
- Each skipped floor that isn't among them has a row, just below the lowest row that starts at a higher
  floor, or else at the top. A `?` or a break starts at no floor.
- A floor in the unreachable row is logged as unreachable, even if a board's row allows it too.
- A count is short or contradictory by the floors that aren't skipped, and its line says how many are.
- `skip` and `unskip` restart the controller, even if they change nothing. Naming no floor, naming one that
  isn't in the floor list, or leaving every floor skipped is a wrong scenario.
- A cable that delivers no sound frame for 32 ticks counts as broken, even if noise is the cause.
- A count of an open loop takes at least 32 ticks more, from the last change to its boards, breaks or skips.
  Boards that are cut off from the controller stop without that wait.
- A report gives up on a count that hasn't settled in 40 × (landings + 32) ticks.
- The first boards are numbered from #1 at the bottom, and each one that's fitted gets the next number.
- A cable that's cut where an unlisted landing is then added is the one above that landing.
