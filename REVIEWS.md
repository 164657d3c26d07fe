# Reviews

## 2027-01-07, at caa5caf: one bug

### What was tried
- 90,000 drawn scenarios of up to 8 floors, through the built program. The tables, the stretches to inspect and the
  site log were compared with a separate model of the shaft. A third of them had noise, and made repairs in the
  middle of a count. That found the bug below. Nothing panicked, and the log always matched the table.
- 60,000 shafts with one swap among bypassed, skipped, dead and new boards, and up to two breaks. None served a
  wrong floor.
- Odd floor names, a byte order mark, CRLF, empty and non-UTF-8 input, extreme seeds, a folder as the scenario,
  a full disk, and the program piped into itself. Each was read or refused sensibly.
- 400 new boards with 20% noise (7 s), 163 with up to 70% (3 s at most), and 12 with 80% on 200 seeds. All settled.

### Bug: new boards learn wrong floors from two faults that were never there together
Mend one of two breaks, and then wire in an unlisted landing, with light noise. Run this with `--seed 40`:

    floors G 1 2 3 4
    replace *
    cut above 3
    cut above 4
    report
    noise 30
    mend above 4
    unlisted M above 1

**The right answer:** all six boards stay unassigned, with contradictory counts. For as long as M exists, there's
just one break, and every landing is in reach. README.md says that a wrong floor takes two faults "at the same
time", and that a single break isn't one. Rule 3 in NOTES.md holds "however noise, reboots and my repairs are
timed". Its limit for a landing that "only heavy noise has cut off" doesn't fit, as the same happens with 10% noise.

**What the program did:** three boards went into service on wrong floors. #11 is really on M, #8 on 2 and #9 on 3.

    Floor  Board  State
    ?      #10    unassigned: contradictory counts, 5 below and 0 above
                  -- break --
    4      #9     in service
    3      #8     in service
    2      #11    in service
    ?      #7     unassigned: contradictory counts, 1 below and 4 above
    ?      #6     unassigned: contradictory counts, 0 below and 5 above
    Contradictory counts: 6 boards answered for a list of 5 floors. Look for an unlisted landing.
    Inspect the cable between floor 4 and board #10.

It's rare, and needs the new landing to come right after the repair: 4 of the seeds 1 to 2,000 give #9 floor 4.
But the wrong floors are kept until the boards are wiped. Two smaller cases, with steps parted by `;`:
- `floors G 1; replace G; cut above G; cut above 1; report; noise 10; mend above 1; unlisted M below G`, with
  `--seed 14`. The board on M serves G, and the one on G learns floor 1. That takes 10 seeds in 2,000, or 41 with
  `noise 20`, and none without noise.
- `floors G 1; replace G; kill 1; report; noise 30; replace 1; unlisted M below G`, with `--seed 1661`. Here the
  repair is of a dead board, and no cable is ever cut. The board on M serves G, and the one on G serves 1.

### For the owner to decide
These follow from limits that README.md or NOTES.md names, so they aren't counted as bugs. Each was run.

**A button calls the wrong floor, and the log calls that floor working.**
1. `floors G 1 2 3; bypass 1; replace 2; skip 2`. One mistyped skip makes the board on 2 serve 1. The shaft is
   called sound, with exit code 0.
2. `floors G 1 2 3; replace 1; bypass 2; unlisted M above G`. The board on M serves 1, and the one on 1 serves 2.
   This is called sound too.
3. `floors G 1 2 3; bypass 2; spare 1 from 2`. Borrowing the board from the next landing is a likely repair. It
   serves 2 from floor 1, and the report says that floor 1 is the one with no board.
4. `floors G 1 2; unlisted M below G; swap M G`. The board on M serves G. The report does warn of an unlisted landing.
5. `floors G 1 2 3; replace *; unlisted M above G; cut above 3; noise 85; wait 5000`, with `--seed 2`. The board on M
   learns floor 1.

**A floor that's out of service is on neither line of the log.** NOTES.md asks about a third line for these.

6. `floors G 1 2 3; kill 1` logs `Faulty (0): none`, though a board is dead.
7. One break is enough, if a landing is bypassed. `floors G 1 2 3; bypass 1; cut above 1` logs `Faulty (0): none`,
   though the ticket has a board that's taken out go down as faulty. And `floors G 1 2 3; replace *; bypass G;
   cut above 2` leaves out floor 2, whose board is in reach and unassigned.

**The report misleads the mechanic, or sound boards stop.**

8. `floors G 1 2 3; unlisted M above G; kill 2`. The sound board on 1 is called misplaced and stops. The dead one
   isn't called unreachable, and the cable to inspect is the one above it.
9. `floors G 1 2 3; unlisted M above 3; kill M`. The dead board is shown as one break, in the return cable.
10. `floors G 1 2 3 4 5; replace 2; spare 1 from 2; bypass 5`. One second-hand board stops those at home on 3 and 4,
    so only G works.

## 2027-01-07, at 7bc163a: no new bug
The code is as it was for the review above, so its bug is still there.

### What was tried
All of it went through the built program, and drawn scenarios were compared with a separate model of the shaft.
- 60,000 faulty shafts, reported again after a reboot and after bad power. No report changed.
- 30,000 drawn histories, after which the wiring and the skips were put right and the report's advice was followed
  once. Each ended sound, with every board on its own floor. README.md's cure for a wrong skip works too.
- 30,000 with 78% to 97% noise. No settled report missed a real break, showed a board that was out of reach or still
  counting, or had a floor in service twice. Twelve floors with 80% noise settled on all of 25,000 runs.
- 60,000 with one swap while breaks came and went, and 10,000 with an unlisted landing and one break that kept moving,
  in up to 45 floors. None ended with a wrong floor in service.
- 400,000 in which one kind of fault was repaired just before another came. That found the bug above again.
- 163 floors that were reversed, half skipped, on bad power or under noise of up to 99% took 7 s at most. 400 new boards
  with no noise took 41 s. An idle `wait 100000` took 37 s for 163 floors, and was stopped after 150 s for 400.
- Wide characters, repeated options, odd numbers, a named pipe, a link, a scenario cut short and a closed output pipe.

### The bug above also comes with a wrong skip
It needs no new landing, and is likelier this way. Run this with `--seed 49`:

    floors G 1 2
    replace *
    cut above G
    cut above 1
    report
    noise 30
    mend above 1
    skip G

**The right answer:** all three boards stay unassigned, with contradictory counts. Every landing is in reach for as long
as G is skipped, so the wrong skip is the only one of README.md's three faults.

**What the program did:** board #4, on G, learned floor 1 and is in service, and the log says `Working (1): 1`. Of the
seeds 1 to 2,000, 65 miss the right answer, and none does without noise.

### For the owner to decide
These follow from rules or limits that README.md or NOTES.md gives, so they aren't counted as bugs. Each was run, and
they're numbered on from the list above.

**A button calls the wrong floor, and the log calls that floor working.**

11. `floors G 1 2 3; bypass 1; skip 1; replace 1; kill 2`. Forgetting to unskip a refitted landing is enough, once the
    next board dies. The board on 1 learns floor 2, and the log calls the dead landing working. With `bypass 2` in
    place of `kill 2`, the shaft is called sound, with exit code 0.
12. `floors G 1 2 3; skip 1; kill 3; report; wipe 1; wipe 2`. The report puts two boards that are at home one floor too
    high, and tells the mechanic to wipe the lower one unless it's on floor 1. Once both are wiped, they serve 2 and 3
    from 1 and 2. The report sends the mechanic to the return cable, and never mentions the dead board.
13. `floors G 1 2 3; swap G 1; bypass G`. Taking out one board of a swapped pair makes the other serve G from floor 1.

**A rule that must always hold gives way to one of the other rules in NOTES.md.**

14. Rule 15 says that one break mustn't hold up a replacement. After `floors G 1 2 3 4; bypass 1; replace 3`, the new
    board takes floor 3. Add `cut above 2`, and it's ambiguous until the cable is mended, and the sound board on 2 stops.
15. Rule 14 says that one unlisted landing mustn't stop the shaft. With a second-hand board on it, it does. After
    `floors G 1 2 3 4; unlisted M above G; spare M from 4`, only G works, though all five listed boards are at home.

**Floors are left out without warning.**

16. `floors G 1 2 3; replace *; unlisted M above G; cut above 1`. There's one break, and all five boards answer and are
    unassigned. Yet the whole shaft is called unreachable, so the log says `Working (0): none` and `Faulty (0): none`.
    This is like case 7, but needs no bypass.
17. `floors G 1 2 P#1 P#2`. A `#` starts a comment even inside a name, so this is read as four floors, ending with `P`,
    and called sound.
