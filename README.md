# Landing boards that count themselves

Each floor of an elevator shaft has a small board for its call buttons. The boards are wired in a loop, which
goes up from the elevator's controller and comes back down by a return cable. A new board should work out its
own floor, and it should wait if it can't be sure.

This program simulates such a shaft. You give it a scenario, which says what breaks and what a mechanic does.
The boards then count each other, through noise and reboots. The program prints which floor each board serves,
which boards are swapped, and which stretch of cable to inspect.

## Run it
In this scenario, two boards have been swapped, a third is new, and a cable is cut.

    stet build
    printf 'floors G 1 2 3 4\nnoise 20\nswap G 2\nreplace 1\ncut above 3\n' | tmp/main

```
Report 1, at tick 115
Floor  Board  State
4      #5     in service
              -- break --
3      #4     in service
2      #1     out of service: remembers floor G
1      #6     in service
G      #3     out of service: remembers floor 2
Swapped: boards #3 and #1, which belong on floors 2 and G.
Inspect the cable between floor 3 and floor 4.
```

The new board, #6, has learned floor 1. The two swapped boards serve no floor until they're put back or wiped.
One break leaves every board in reach, since the count can go the other way round the loop.

If the table leaves either board's floor in doubt, the line says "Possibly swapped". One of the two may then be
on its own floor, so check which floor each is on before you move either.

The scenario can also be a file, and `tmp/main examples/tour.txt` shows each kind of trouble in turn. `--seed N`
chooses other noise, and `--log` adds lines for the site log to each report. They can be given in any order.

| Exit code | Meaning |
|-|-|
| 0 | The last report finds the shaft sound |
| 1 | The shaft needs a mechanic |
| 2 | The scenario or an option is wrong |
| 3 | Output was lost |
| 141 | The reader of the output closed the pipe |

## Writing a scenario
A scenario has one step on each line. Time passes only in `wait`, `flicker` and `report`. A `#` starts a comment
wherever a word could start, and one that's inside a word or at its end is refused.

| Step | What happens |
|-|-|
| `floors B G 1 2` | This comes first. It's the floor list from the bottom up, and each floor starts with a board that remembers it |
| `replace 1 2`, `replace *` | New boards are fitted on these landings, or on all |
| `spare 1 from 2` | A second-hand board that remembers floor 2 is fitted on floor 1 |
| `swap G 2` | Two landings' boards change places |
| `wipe 1`, `reboot 1` | A board restarts, without or with its memory |
| `kill 1` | A board dies, and passes nothing on until it's replaced |
| `bypass 1` | A board is taken out, and its two cables are joined |
| `unlisted M above G` | A landing that isn't in the floor list is wired in, with a new board. `below` works too |
| `cut above 1`, `mend below 2` | A cable breaks or is mended. The one above the top floor is the return cable |
| `skip 1 3`, `unskip 1 3` | The controller is told that no board answers from these floors, or that's taken back. Either restarts it |
| `noise 20` | From now on, this percentage of the boards' messages, or frames, is lost or damaged |
| `wait 10` | Ten ticks pass. A frame crosses one cable in a tick |
| `flicker 100` | A hundred ticks pass on bad power, with boards and the controller rebooting at random |
| `report` | The count runs until it settles, and is printed. A scenario always ends with one |

A shaft of 163 floors settles in a few seconds, and one of 400 new boards in about a minute. Twelve floors still
settle with 80% noise.

## Lines for the site log
With `--log`, each report whose count settled ends with two or three more lines. For the first example, they are:

```
Working (3): 1, 3, 4
Faulty (2): G, 2
```

A floor is working if the table shows it in service. It's faulty if its board is swapped, unassigned, taken out
or otherwise not in service. Skipped floors and unlisted landings are left out. The number says how many floors
the line has, and an empty one reads `Faulty (0): none`. Floors go from the bottom up, and three or more that
follow each other in the floor list are written as their ends, as in `G to 2, 5`.

**Unreachable floors get a third line,** since their condition is unknown. It has the floors of the table's
unreachable row, less any that are skipped, and isn't printed if that leaves none. A dead board looks like
a break on each side of it, so it's unreachable too. After `floors G 1 2 3` and `kill 1`, the log says:

```
Working (3): G, 2, 3
Faulty (0): none
Unreachable (1): 1
```

Each floor that isn't skipped is on exactly one line.

## Skipping a floor
A replacement beside a bypassed landing can't tell which of the two floors it's on. Skip the bypassed floor,
and the boards are judged as if the list didn't have it. A skip outlasts reboots, so unskip the floor when it
gets a board again. At least one floor has to be left. After `floors G 1 2`, `bypass 1`, `replace 2` and
`skip 1`, the shaft is sound:

```
Report 1, at tick 39
Floor  Board  State
2      #4     in service
1      -      skipped
G      #1     in service
The loop is closed, and every floor that isn't skipped is in service.
```

A board that remembers a skipped floor serves nothing, and every new board waits. Unskip that floor if the
board is on it, or else wipe the board.

**No count can catch every wrong skip.** After `bypass 1`, `replace 2` and `skip 2`, the new board on floor 2
learns floor 1, and the report finds the shaft sound. So check which landing is bypassed before you skip it.
To put it right, correct the skips first, with `unskip 2` and `skip 1`, and then `wipe 2`. Taking back the
skip isn't enough, since the board keeps the floor that it learned. If other boards were new, wipe each one
that the report then names.

## When sound boards stop
Stopping is safer than guessing, so two faults together can stop more than either would alone.
- **One break can hold up a replacement if a landing is bypassed.** After `floors G 1 2 3 4`, `bypass 1`,
  `replace 3` and `cut above 2`, the new board waits, and the one on 2 stops. The cure is `skip 1`.
- **One unlisted landing can stop most of the shaft if its board is second-hand.** After `floors G 1 2 3 4`,
  `unlisted M above G` and `spare M from 4`, only G works. The cure is `wipe M`.

If the boards beside a break are in doubt, every floor that may lie between them is called unreachable. So an
unreachable floor's board may be one that answers. In the first case above, floor 2 is called unreachable, in the
table and the log, though its board answers and has the row "1 or 2".

## When a button can call the wrong floor
It takes two of these three faults at the same time:
- A landing that isn't in the floor list is wired into the loop, or a board answers from a skipped floor.
  Both are called unlisted here.
- A landing that isn't skipped doesn't answer, because it's bypassed, its board is dead or it's between two
  breaks. Noise that silences a cable for 32 ticks counts as a break.
- A board remembers a floor that it isn't on, because it was moved or is second-hand.

Any one of them alone gives no wrong floor, and nor does a single break. A fault that you've repaired doesn't
combine with one that comes later, however soon. Two together can look like a milder fault, or like none, so
the report may show the wrong floor as in service. A new board that learns a wrong floor keeps it. Once every
landing answers or is skipped, and none is unlisted, the report names each board with a wrong floor, and you
can put it back or wipe it.

## What's proved
The proofs are about one *count*, which is the list of boards that answered, in order, with the floors that they
remember. They hold for a shaft of any size. A board is *at home* if it's on the floor that it remembers.

- A new board takes a floor only if the count leaves it exactly one, going by the boards above and below it and
  by the neighbors whose memories can be trusted. With more boards than floors, it takes none.
- No two boards are given the same floor, and no board is given a skipped one.
- If every landing that isn't skipped answers, and none is unlisted, no board is given a wrong floor, whatever
  the boards remember. Every board at home is in service, and the pairs that are found to be swapped are exactly
  the boards in each other's places. If no other board is out of place, every new board takes its floor.
- If every board with a memory is at home, and no landing is unlisted, no board is given a wrong floor, however
  many landings are missing. Every floor that's hidden between two breaks is then found to be unreachable.
- If every floor answers, and every board with a memory is at home, an unlisted landing with a new board takes
  none of those boards out of service.
- The floors that are found for a board's row never include one that another board serves.
- Each floor that isn't skipped is picked for exactly one line of the site log.
- Whatever a running board hears, its buttons only ask for the floor that it remembers. It only learns a floor
  from a count that it believes, and only a wipe changes a floor that it has learned.

The proofs don't rule out a crash. `stet prove` checks them, and `stet prove --list-claims` lists them all,
including some finer ones.

## What's only tested
- It's only tested that a count matches the real shaft, and that the boards and the report all go by the same
  count. The proofs take both for granted.
- So it's only tested that a wrong floor takes two faults at the same time in a running shaft. The tests draw
  faults, repairs, noise and reboots at random, and check every button on every tick.
- It's only tested that the boards come to agree, that a skip reaches them, and that a repaired shaft recovers.
- It's only tested that every break is inside the stretch to inspect, that bypassed floors are found, and that a
  swap is caught while a landing is missing or unlisted.
- The printed report and log are only tested, by comparing them with the simulated shaft. So are the reading of
  scenarios, the options and the exit codes.
- It's only tested that a damaged frame is refused. The checksums guard against accidents, not attackers.

`stet test --thorough --scripts` runs the tests.

## Finding your way in the code
NOTES.md has the rules that the spec left open. Each module's tests are beside it in src/.

| Files in src/ | What they do |
|-|-|
| relay, open_loop, frame | On every tick, each node tells its neighbors which nodes are behind it. A count is believed once every node in it has signed the same list. If the loop is open, they first watch that list for 32 ticks |
| board, placement, neighbors, skips | Each board works out its own floor from a count |
| diagnosis, board_rows, opening, floor_states, swaps | These work out what's wrong from the controller's count, and never from what the simulator knows |
| report | This puts a diagnosis into words |
| shaft, scenario, playback, main | These simulate the cables and the noise, and play a scenario on them |
| placement_lemmas, diagnosis_lemmas | These hold the proofs about a whole count |
| mechanic.tests | This describes the work that tests draw at random |
