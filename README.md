# Landing boards that count themselves

Each floor of an elevator shaft has a small board for its call buttons. The boards are wired in a loop,
up from the controller and back down by a return cable. This program simulates them as they work out
their floors through noise and reboots, and prints what a mechanic needs: the assignments, any swapped
boards, and the stretch of cable to inspect.

## Run it

    stet build
    printf 'floors G 1 2 3 4\nnoise 20\nswap G 2\nreplace 1\ncut above 3\n' | tmp/main

```
Report 1, at tick 115
Floor  Board  State
4      #5     in service
              -- break --
3      #4     in service
2      #1     out of service: remembers floor G
1      #6     in service
G      #3     out of service: remembers floor 2
Swapped: boards #3 and #1, which belong on floors 2 and G.
Inspect the cable between floor 3 and floor 4.
```

If the table leaves either board's floor in doubt, the line says "Possibly swapped". One of the two may
then be at home, so check which floor each is on before you move either. A board's row has only the floors
that fit the boards in service, so it never offers one that's taken.

`tmp/main examples/tour.txt` shows each kind of trouble in turn, `--seed N` chooses other noise, and
`--log` adds lines for the site log to each report. They can be given in any order.
The exit code is 0 if the last report finds the shaft sound, 1 if it needs a mechanic, 2 for a wrong
scenario or option, 3 if output was lost, and 141 if its reader closed the pipe.

A scenario has one step on each line. A `#` starts a comment where a word could start. Outside a comment, one
that's inside a word or at its end makes a wrong scenario. Time passes only in the last three steps.

| Step | What happens |
|-|-|
| `floors B G 1 2` | This comes first. It's the floor list from the bottom up, and each floor starts with a board that remembers it |
| `replace 1 2`, `replace *` | New boards are fitted on these landings, or on all |
| `spare 1 from 2` | A second-hand board that remembers floor 2 is fitted on floor 1 |
| `swap G 2` | Two landings' boards change places |
| `wipe 1`, `reboot 1` | A board restarts, without or with its memory |
| `kill 1` | A board dies, and passes nothing on until it's replaced |
| `bypass 1` | A board is taken out, and its two cables are joined |
| `unlisted M above G` | A landing that isn't in the floor list is wired in, with a new board. `below` works too |
| `cut above 1`, `mend below 2` | A cable breaks or is mended. The one above the top floor is the return cable |
| `skip 1 3`, `unskip 1 3` | The controller is told that no board answers from these floors, or that's taken back. Either restarts it |
| `noise 20` | From now on, this percentage of frames is lost or damaged |
| `wait 10` | Ten ticks pass. A frame crosses one cable in a tick |
| `flicker 100` | A hundred ticks pass on bad power, with boards and the controller rebooting at random |
| `report` | The count runs until it settles, and is printed. A scenario always ends with one |

A shaft of 163 floors settles in a few seconds, and one of 400 in under a minute. Twelve floors still
settle with 80% noise.

## Lines for the site log
With `--log`, each report whose count settled ends with two or three more lines. For the shaft above, they are:

```
Working (3): 1, 3, 4
Faulty (2): G, 2
```

A floor is working if the table shows it in service. It's faulty if its board is swapped, unassigned, taken out
or otherwise not in service. Skipped floors and unlisted landings are left out. The number says how many floors
the line has, and an empty one reads `Faulty (0): none`. Floors go from the bottom up, and three or more that
follow each other in the floor list are written as their ends, as in `G to 2, 5`.

**Unreachable floors get a third line,** since their condition is unknown. It has the floors of the table's
unreachable row, less any that are skipped, and isn't printed if that leaves none. A dead board is unreachable
too, so after `floors G 1 2 3` and `kill 1`, the log says:

```
Working (3): G, 2, 3
Faulty (0): none
Unreachable (1): 1
```

Each floor that isn't skipped is on exactly one line.

## Skipping a floor
A replacement beside a bypassed landing can't tell which of the two floors it's on. Skip the bypassed floor,
and the boards are judged as if the list didn't have it. A skip outlasts reboots, so unskip the floor when it
gets a board again. At least one floor has to be left. After `floors G 1 2`, `bypass 1`, `replace 2` and
`skip 1`, the shaft is sound:

```
Report 1, at tick 39
Floor  Board  State
2      #4     in service
1      -      skipped
G      #1     in service
The loop is closed, and every floor that isn't skipped is in service.
```

A board that remembers a skipped floor serves nothing, and every new board waits. Unskip that floor if the
board is on it, or else wipe the board.

**No count can catch every wrong skip.** After `bypass 1`, `replace 2` and `skip 2`, the new board on floor 2
learns floor 1, and the report finds the shaft sound. So check which landing is bypassed before you skip it.
To put it right, correct the skips first, with `unskip 2` and `skip 1`, and then `wipe 2`. Taking back the
skip isn't enough, since the board keeps the floor that it learned. If other boards were new, wipe each one
that the report then names.

## When sound boards stop
Stopping is safer than guessing, so two faults together can stop more than either would alone.
- **One break can hold up a replacement if a landing is bypassed.** After `floors G 1 2 3 4`, `bypass 1`,
  `replace 3` and `cut above 2`, the new board waits, and the one on 2 stops. The cure is `skip 1`.
- **One unlisted landing can stop most of the shaft if its board is second-hand.** After `floors G 1 2 3 4`,
  `unlisted M above G` and `spare M from 4`, only G works. The cure is `wipe M`.

Where the boards beside an opening are in doubt, every floor that may be inside it is called unreachable. So an
unreachable floor's board may be one that answers. In the first case above, floor 2 is called unreachable, in the
table and the log, though its board answers and has the row "1 or 2".

## When a button can call the wrong floor
It takes two of these three faults at the same time:
- A landing that isn't in the floor list is wired into the loop, or a board answers from a skipped floor.
  Both are called unlisted here.
- A landing that isn't skipped doesn't answer, because it's bypassed, its board is dead or it's between two
  breaks. Noise that silences a cable for 32 ticks counts as a break.
- A board remembers a floor that it isn't on, because it was moved or is second-hand.

Any one of them alone gives no wrong floor, and nor does a single break. A fault that you've repaired doesn't
combine with one that comes later, however soon. Two together can look like a milder fault, or like none, so
the report may show the wrong floor as in service. A new board that learns a wrong floor keeps it. Once every
landing answers or is skipped, and none is unlisted, the report names each board with a wrong floor, and you
can put it back or wipe it.

## How it works
On every tick, each node tells each neighbor which nodes are behind it and what they remember
(src/relay.stet). One break leaves everyone in reach, the other way round the loop. A count is believed
only when every node in it has signed the same list, so stale news can't count a board and its
replacement together. If the loop is open, each node first watches the list for 32 ticks, so that a cable
which was mended a moment ago isn't taken for a break.

Each board then decides for itself (src/board.stet, src/placement.stet). Its counts from the bottom and
the top, and its distance from each board whose floor is known (src/neighbors.stet), all limit the floors
that it can be on. The controller sends its skips with its own entry, and the boards count past those floors
(src/skips.stet). The report is made from what the controller hears, and never from the simulator's
knowledge. NOTES.md has the rules that the spec left open.

## What's proved
These rules hold for any one count, of any size. A count is the list of boards that answered, in order, with
the floors that they remember. A known neighbor is a board whose memory the others rely on.

**That a count matches the real shaft is only tested.** So is that the report and the boards work from the
same count.

Wherever floors are counted or given for a board, skipped ones are left out. A board that answers from a
skipped floor counts as being on an unlisted landing.

**Skipped floors**
- No board serves or learns a floor that's skipped in its count. A board that remembers one is never a known
  neighbor, and no new board takes a floor from a count that it's in.
- If exactly the skipped floors don't answer, and no landing is unlisted, no board serves a wrong floor,
  whatever the boards remember, and every board at home serves.

**Taking a floor**
- A new board takes a floor just when the counts and the known neighbors leave exactly one, and no
  other board remembers it. If they leave several, it's told exactly which.
- No new board takes a floor while a known neighbor remembers one that the counts rule out.
- With more boards than floors, a new board is unassigned.
- With as many boards as floors, the nth board from the bottom is given the nth floor or none, whatever any
  of them remembers. Every new board then takes its floor, if the only boards out of place are swapped pairs
  and second-hand copies of boards that are at home.
- No two boards are given the same floor, and a board with a memory is given that floor or none.
- Unless there are too many boards, any two in service have a floor for each board between them, whatever
  they remember. No new board takes a floor while two known neighbors have more boards than floors between
  them.
- If the known neighbors are on their floors, and no landing is unlisted, no board is given a
  wrong one or has its true one ruled out, however many landings are missing.

**Known neighbors**
- They are exactly the boards that NOTES.md describes. A board that's called possibly swapped is never one. Nor
  is one that's called swapped, unless the boards in service have narrowed its row or its partner's, which they
  never do in a full count.
- If the only mix-ups are swaps among the remembering boards in the count, no moved board is one.
- If the boards that remember a floor are on it, and no landing is unlisted, each is a known neighbor and
  stays in service. The exception is the last of them on either side of a break, if a landing is missing
  between it and the one before it, or the end of the shaft.

**Too many boards**
- A board in service has a board for every floor below it and above it, and any two have one for every
  floor between them. If the only mix-ups are swaps among the remembering boards, no moved board serves.
- If every floor answers and every board with a memory is at home, those boards stay in service, however
  many unlisted landings have new boards.
- This stops short of "never the wrong floor". A board that's moved among new ones, or onto the unlisted
  landing, can leave no trace in the count. Rule 3 in NOTES.md names that limit.

**What the controller concludes**
- No board's row has a floor that another board serves, whatever they remember. The row of one that's out of
  service has just those of the floors left by its own verdict that are on the proper side of each board in
  service, with a floor for every board in between.
- Two boards that the count puts on one floor each are paired as swapped just when each remembers the
  other's floor. No pair has a board that remembers a floor which the count rules out for the other.
- A pair's line begins with "Swapped" just when each of its boards has a single floor, and remembers the
  other's. If the known neighbors are on their floors, and no landing is unlisted, exchanging those two puts
  both on the floors that they remember.
- With as many boards as floors, the pairs are just the boards that remember each other's places, and none
  is only possibly swapped.
- There's a stretch to inspect just when the count finds the loop open. It ends at the last board that's
  heard on each side, or at the controller. No floor that's in service is among the unreachable ones.
- A floor is found to have "no board on the loop" just when it isn't skipped or unreachable and no board's
  row allows it. A skipped floor gets a row of its own just when it isn't unreachable.
- If the known neighbors are on their floors, and no landing is unlisted, each board's true floor is among
  those given for it. Every floor inside the stretch to inspect is then called unreachable, and never empty,
  in service or faulty.

**The floors that are picked for the site log**
- A floor is working just when a board in the count is in service on it. Every other floor is faulty, unless
  it's skipped or unreachable, and then it's neither. The third line has just the unreachable floors that aren't
  skipped.
- Each floor that isn't skipped is picked for exactly one line, and a skipped one for none. They go from the
  bottom up. A line's runs have just its floors, and no two of them overlap or could be joined. Putting them
  into words is only tested.

**A running board,** whatever frames it hears
- Each time that it hears of an agreed count, it follows the rules above for its own place in it. If they
  give it a floor, it remembers that floor and its buttons ask for it. If not, its buttons ask for none.
- Otherwise it learns nothing, and doesn't start serving. It stops when it's cut off, rebooted or wiped.
- It serves only the floor that it remembers, and only a wipe changes a floor that it has learned.

## What's only tested
- That a wrong floor takes two faults in a running shaft. The proofs cover each fault alone, in one count.
- That the two have to be there together. Generated runs repair a fault and bring another at the same moment,
  with noise that hides the repair for up to 31 ticks, and check every board on every tick.
- That boards come to agree on a count or find that they're cut off, and that the count is true, with every
  break inside the opening. Generated runs of noise, reboots, breaks and repairs compare each board with
  its real floor on every tick, and check that a repaired shaft recovers. Once any mix of faults has
  settled, the controller's count is compared with the real shaft, and each board's verdict with the one
  that this count gives it.
- That a skip reaches the boards, outlasts reboots and never gets into a count that began without it.
  Generated runs bypass, skip and refit landings at any moment, and check every board on every tick.
- That a board which remembers a skipped floor is named, and that a swap with it is noticed.
- That the rows are narrow enough for a bypassed floor to be found, and that only too many boards leave one
  with a `?`. The printed rows are compared with a slow model, for every count of four boards on five floors and
  for drawn ones with skips and openings.
- That a swap is caught when one of the two boards is out of reach, and that swapped boards are named even
  if their floors are in doubt.
- That with no bypass, swaps among the boards in reach stop no board that's at home beside an opening.
- That with too many boards, one wrong memory is served only if a shaft with none gives the same count.
  Every case of four floors, with one or two unlisted landings, is tried.
- That in a short count, one wrong memory misleads a board only if a shaft with none gives the same count.
  Every case of six floors on a closed loop is tried.
- That a new board in a running shaft does come to take its floor among moved and second-hand ones, and
  once a misplaced known neighbor is wiped, replaced or put back.
- All that's printed, but for the first word of a pair's line. Generated shafts compare each pair's line
  with the table. They also compare the swapped and misplaced boards, the stretch to inspect and the
  unreachable row with where the boards and the breaks really are. They read the site log's lines back into
  floors, and compare those with the table.
- That `--log` changes nothing else in the output, nor the exit code.
- The scenario reader and the refusal of damaged frames. Frames carry a 32-bit checksum and signatures are
  64-bit digests, so both guard against accidents and not against attackers.

The proofs cover calls that return. Indexes and arithmetic that the compiler can't prove safe are checked
at run time, and so are that a loop has one controller, that its skips are in order and that a board is in
its own count.
