// These tests run the real main on a simulated machine.
import server/scenarios { CommandResult, run_command, start_command }

const visit = """
  floors G 1 2
  noise 20
  replace 1
  bypass 2
  flicker 30
  report
  replace 2
  """

fn with_tool(scene: fn()) {
  scenarios.run(main, autostart: false, files: [("visit", visit)], scene)
}

// Plays a scenario, and expects exactly this output. Most of these shafts need a mechanic.
fn expect_report(steps: Str, report: Str, args: Str = "", exit_code: u8 = 1) {
  with_tool(() => {
    expect run_command(args, input: steps) == CommandResult { exit_code, stdout: report }
  })
}

// The tick in each heading depends on the noise.
fn without_headings(output: Str) -> Text {
  output.lines().filter(line => not line.starts_with("Report ")).join("\n")
}

fn refusal(message: Str) -> CommandResult {
  CommandResult { exit_code: 2, stderr: "landings: {message}\n" }
}

// ---- The command line and the exit codes

test "each report is printed, and the last one sets the exit code" with scenarios {
  with_tool(() => {
    result = run_command("visit --seed {each(1, 2, 3)}")
    expect result.exit_code == 0 and result.stderr == ""
    expect without_headings(result.stdout) == """
      Floor   Board  State
      1 or 2  #4     unassigned: its floor is ambiguous
      G       #1     in service
      Short count: 2 boards answered for a list of 3 floors.

      Floor  Board  State
      2      #5     in service
      1      #4     in service
      G      #1     in service
      The loop is closed, and every floor is in service.
      """
  })
}

test "a seed repeats its run" with scenarios {
  with_tool(() => {
    expect run_command("visit --seed 7") == run_command("--seed 7", input: visit)
    expect run_command("visit --seed 7") != run_command("visit --seed 8")
  })
}

test "a seed that isn't a number exits with 2" with scenarios {
  with_tool(() => {
    result = run_command("--seed many", input: "floors G 1\n")
    expect result.exit_code == 2 and result.stdout == "" and result.stderr.contains("--seed")
  })
}

test "the help gives `--log`, and its three lines" with scenarios {
  with_tool(() => {
    help = run_command("--help").stdout
    for word in ["--log", "working", "faulty", "unreachable"] { expect help.contains(word) }
  })
}

test "a shaft that needs a mechanic exits with 1" with scenarios {
  with_tool(() => {
    fault = each(
      "cut above 2",
      "swap G 2",
      "kill 1",
      "bypass 1",
      "unlisted M above G",
      "spare 1 from 2",
      "noise 100",
    )
    result = run_command("", input: "floors G 1 2\nreport\n{fault}")
    expect result.exit_code == 1 and result.stderr == ""
  })
}

test "repairs make a shaft sound again" with scenarios {
  with_tool(() => {
    work =
      "floors G 1\ncut below 1\nswap G 1\nreport\nmend above G\nwipe G\nwait 2\nwipe 1\nreboot G"
    expect run_command("", input: work).exit_code == 0
  })
}

test "a count that never settles confirms nothing" with scenarios {
  with_tool(() => {
    result = run_command("", input: "floors a b c d e f g h i j k l\nnoise 92")
    expect result.exit_code == 1
    expect without_headings(result.stdout)
      == "The count didn't settle, so no floor is confirmed. Inspect the whole loop for noise."
  })
}

test "a reader that goes away ends the tool with 141" with scenarios {
  with_tool(() => {
    process = start_command("visit")
    process.close_output()
    expect process.wait_for_exit(1m) == 141
  })
}

// ---- Reading a scenario

test "a wrong scenario exits with 2, and prints no report" with scenarios {
  with_tool(() => {
    expect run_command("x") == refusal("\"x\": no such file or folder")
    expect run_command("", input: "floors G\nreport\nswap G 9")
      == refusal("line 3: there's no floor called `9`")
    expect run_command("", input: "floors G\nreport\nbypass G\nreboot G")
      == refusal("line 4: that landing has no working board")
    expect run_command("--help").stdout.contains("usage")
  })
}

test "a `#` in a name is refused, and doesn't cut the floor list short" with scenarios {
  with_tool(() => {
    expect run_command("", input: "# The tower\nfloors G 1 2 P#1 P#2\n")
      == refusal("line 2: `P#1` has a `#` in it, but a comment can only start where a word could")
  })
}

test "skipping every floor is a wrong scenario" with scenarios {
  with_tool(() => {
    expect run_command("", input: "floors G 1\nskip G\nskip 1\n")
      == refusal("line 3: that would leave every floor skipped")
  })
}

test "a byte order mark, tabs, CRLF and blank lines are read" with scenarios {
  steps = "\u{feff}floors\tG  # one landing\r\n\r\nbypass G\r\nreport\r\n  replace G\r\nreport\r\nreboot G"
  report = """
    Report 1, at tick 34
    Floor  Board  State
    G      -      no board on the loop
    Short count: 0 boards answered for a list of 1 floor.

    Report 2, at tick 70
    Floor  Board  State
    G      #2     in service
    The loop is closed, and every floor is in service.

    Report 3, at tick 106
    Floor  Board  State
    G      #2     in service
    The loop is closed, and every floor is in service.

    """

  expect_report(steps, report, exit_code: 0)
}

test "a dead board can't be wiped" with scenarios {
  with_tool(() => {
    expect run_command("", input: "floors G 1\nreport\nkill 1\nwipe 1\n")
      == refusal("line 4: that landing has no working board")
  })
}

// ---- Breaks, and the rows of the table

test "a board's row doesn't offer the floors that others serve" with scenarios {
  steps = """
    floors G 1 2 3 4 5 6
    bypass G
    bypass 1
    replace 4
    spare 6 from 4
    cut above 4
    wait 300
    """

  report = """
    Report 1, at tick 333
    Floor  Board  State
    6      #9     out of service: remembers floor 4
    5      #6     in service
                  -- break --
    4      #8     unassigned: its count contradicts what others remember
    3      #4     in service
    2      #3     in service
    1      -      no board on the loop
    G      -      no board on the loop
    Short count: 5 boards answered for a list of 7 floors.
    Contradiction: the floors that other boards remember leave none for board #8.
    Misplaced: board #9 remembers floor 4, but the count puts it on 6.
    Inspect the cable between floor 4 and floor 5.
    Working (3): 2, 3, 5
    Faulty (4): G, 1, 4, 6

    """

  expect_report(steps, report, args: "--log")
}

test "the stretch to inspect follows the breaks at the controller" with scenarios {
  steps = """
    floors G 1 2
    cut above 2
    report
    cut below 2
    report
    cut below G
    report
    mend above 2
    mend below 2
    report
    mend below G
    """

  report = """
    Report 1, at tick 106
    Floor  Board  State
                  -- break --
    2      #3     in service
    1      #2     in service
    G      #1     in service
    Inspect the return cable, from floor 2 down.

    Report 2, at tick 207
    Floor  Board  State
    2      ?      unreachable, condition unknown
    1      #2     in service
    G      #1     in service
    Short count: 2 boards answered for a list of 3 floors.
    Inspect the cable above floor 1, and the return cable. It may have more than one break, or a dead board.

    Report 3, at tick 304
    Floor   Board  State
    G to 2  ?      unreachable, condition unknown
    Short count: 0 boards answered for a list of 3 floors.
    Inspect the whole loop, starting with both cables at the controller. It may have more than one break, or a dead board.

    Report 4, at tick 378
    Floor  Board  State
    2      #3     in service
    1      #2     in service
    G      #1     in service
                  -- break --
    Inspect the cable between the controller and floor G.

    Report 5, at tick 417
    Floor  Board  State
    2      #3     in service
    1      #2     in service
    G      #1     in service
    The loop is closed, and every floor is in service.

    """

  expect_report(steps, report, exit_code: 0)
}

test "floors with no board go in their places, whether or not they're skipped" with scenarios {
  steps = """
    floors B G 1 2 3 4 5 6 7
    bypass B
    bypass G
    bypass 2
    bypass 3
    bypass 4
    bypass 7
    replace 5
    skip B 3 7
    cut above 6
    """

  report = """
    Report 1, at tick 106
    Floor          Board  State
    5 to 7         ?      unreachable, condition unknown
    one of 4 to 6  #8     out of service: remembers floor 6
    3              -      skipped
    one of 2 to 5  #10    unassigned: its floor is ambiguous
    1              #3     in service
    G              -      no board on the loop
    B              -      skipped
    Short count: 3 boards answered for a list of 9 floors, with 3 skipped.
    Unconfirmed: board #8 remembers floor 6, but the boards in reach leave that in doubt.
    Inspect the cable above board #8, and the return cable. It may have more than one break, or a dead board.

    """

  expect_report(steps, report)
}

// ---- Swapped and second-hand boards

test "a second-hand board doesn't take a swapped one's place in the report" with scenarios {
  steps = "floors G 1 2 3 4\nswap 1 3\nspare G from 4\n"
  report = """
    Report 1, at tick 48
    Floor  Board  State
    4      #5     in service
    3      #2     out of service: remembers floor 1
    2      #3     in service
    1      #4     out of service: remembers floor 3
    G      #6     out of service: remembers floor 4
    Swapped: boards #4 and #2, which belong on floors 3 and 1.
    Misplaced: board #6 remembers floor 4, but the count puts it on G.

    """

  expect_report(steps, report)
}

test "two second-hand boards aren't called swapped with each other" with scenarios {
  steps = "floors G 1 2 3 4\nspare 2 from 4\nspare 3 from 1\n"
  report = """
    Report 1, at tick 48
    Floor  Board  State
    4      #5     in service
    3      #7     out of service: remembers floor 1
    2      #6     out of service: remembers floor 4
    1      #2     in service
    G      #1     in service
    Misplaced: board #6 remembers floor 4, but the count puts it on 2.
    Misplaced: board #7 remembers floor 1, but the count puts it on 3.

    """

  expect_report(steps, report)
}

test "a blank board among moved ones doesn't hide a swap" with scenarios {
  steps = "floors G 1 2 3 4\nswap G 3\nswap 2 4\nwipe G\n"
  report = """
    Report 1, at tick 48
    Floor  Board  State
    4      #3     out of service: remembers floor 2
    3      #1     out of service: remembers floor G
    2      #5     out of service: remembers floor 4
    1      #2     in service
    G      #4     unassigned: its count contradicts what others remember
    Swapped: boards #5 and #3, which belong on floors 4 and 2.
    Contradiction: the floors that other boards remember leave none for board #4.
    Misplaced: board #1 remembers floor G, but the count puts it on 3.

    """

  expect_report(steps, report)
}

test "a blank board among moved ones doesn't make up a swap" with scenarios {
  steps = "floors G 1 2\nreplace 2\nswap 2 1\nswap 2 G\n"
  report = """
    Report 1, at tick 42
    Floor  Board  State
    2      #1     out of service: remembers floor G
    1      #4     unassigned: its count contradicts what others remember
    G      #2     out of service: remembers floor 1
    Misplaced: board #2 remembers floor 1, but the count puts it on G.
    Contradiction: the floors that other boards remember leave none for board #4.
    Misplaced: board #1 remembers floor G, but the count puts it on 2.

    """

  expect_report(steps, report)
}

test "a swap is named beside a second-hand board, through noise and a break" with scenarios {
  steps = "floors G 1 2 3 4 5 6\nnoise 20\nswap 1 4\nspare 6 from 3\ncut above 1\n"
  report = """
    Report 1, at tick 123
    Floor  Board  State
    6      #8     out of service: remembers floor 3
    5      #6     in service
    4      #2     out of service: remembers floor 1
    3      #4     in service
    2      #3     in service
                  -- break --
    1      #5     out of service: remembers floor 4
    G      #1     in service
    Swapped: boards #5 and #2, which belong on floors 4 and 1.
    Misplaced: board #8 remembers floor 3, but the count puts it on 6.
    Inspect the cable between floor 1 and floor 2.

    """

  expect_report(steps, report)
}

test "two second-hand boards aren't called swapped in a short count" with scenarios {
  steps = "floors G 1 2 3 4 5 6\nspare 2 from 4\nspare 3 from 1\nbypass 6\n"
  report = """
    Report 1, at tick 51
    Floor  Board  State
    6      -      no board on the loop
    5      #6     in service
    4      #5     in service
    3      #9     out of service: remembers floor 1
    2      #8     out of service: remembers floor 4
    1      #2     in service
    G      #1     in service
    Short count: 6 boards answered for a list of 7 floors.
    Misplaced: board #8 remembers floor 4, but the count puts it on 2.
    Misplaced: board #9 remembers floor 1, but the count puts it on 3.

    """

  expect_report(steps, report)
}

test "a swap is named even if an unlisted landing leaves its floors unknown" with scenarios {
  steps = "floors G 1 2 3 4\nswap 1 3\nunlisted M above G\n"
  report = """
    Report 1, at tick 51
    Floor  Board  State
    4      #5     in service
    ?      #2     out of service: remembers floor 1
    2      #3     in service
    ?      #4     out of service: remembers floor 3
    ?      #6     unassigned: contradictory counts, 1 below and 4 above
    G      #1     in service
    Contradictory counts: 6 boards answered for a list of 5 floors. Look for an unlisted landing.
    Possibly swapped: boards #4 and #2 remember floors 3 and 1. Check which floor each is on before moving either.

    """

  expect_report(steps, report)
}

test "a board at home beside a dead one is only called possibly swapped" with scenarios {
  steps = "floors G 1 2 3 4\nswap 1 3\nkill 3\n"
  report = """
    Report 1, at tick 109
    Floor   Board  State
    4       #5     in service
    3       ?      unreachable, condition unknown
    2 or 3  #3     out of service: remembers floor 2
    1 or 2  #4     out of service: remembers floor 3
    G       #1     in service
    Short count: 4 boards answered for a list of 5 floors.
    Possibly swapped: boards #4 and #3 remember floors 3 and 2. Check which floor each is on before moving either.
    Inspect the cable between board #3 and floor 4. It may have more than one break, or a dead board.

    """

  expect_report(steps, report)
}

test "possible and sure swaps are listed together, from the bottom up" with scenarios {
  steps = "floors G 1 2 3 4 5 6 7\nswap 1 3\nbypass 2\nswap 5 6\n"
  report = """
    Report 1, at tick 54
    Floor   Board  State
    7       #8     in service
    6       #6     out of service: remembers floor 5
    5       #7     out of service: remembers floor 6
    4       #5     in service
    2 or 3  #2     out of service: remembers floor 1
    1 or 2  #4     out of service: remembers floor 3
    G       #1     in service
    Short count: 7 boards answered for a list of 8 floors.
    Possibly swapped: boards #4 and #2 remember floors 3 and 1. Check which floor each is on before moving either.
    Swapped: boards #7 and #6, which belong on floors 6 and 5.

    """

  expect_report(steps, report)
}

test "a swap is only possible if just one of its two floors is in doubt" with scenarios {
  steps = "floors G 1 2 3 4\nswap 1 4\nbypass 3\n"
  report = """
    Report 1, at tick 45
    Floor   Board  State
    3 or 4  #2     out of service: remembers floor 1
    2       #3     in service
    1       #5     out of service: remembers floor 4
    G       #1     in service
    Short count: 4 boards answered for a list of 5 floors.
    Possibly swapped: boards #5 and #2 remember floors 4 and 1. Check which floor each is on before moving either.

    """

  expect_report(steps, report)
}

test "narrower rows can show a swapped pair, though one is a known neighbor" with scenarios {
  steps = """
    floors G 1 2 3 4 5
    swap 1 2
    swap G 3
    replace G #3 failed, see job#12
    bypass 5
    wait 300
    """

  report = """
    Report 1, at tick 333
    Floor  Board  State
    5      -      no board on the loop
    4      #5     in service
    3      #1     out of service: remembers floor G
    2      #2     out of service: remembers floor 1
    1      #3     out of service: remembers floor 2
    G      #7     unassigned: its count contradicts what others remember
    Short count: 5 boards answered for a list of 6 floors.
    Swapped: boards #3 and #2, which belong on floors 2 and 1.
    Contradiction: the floors that other boards remember leave none for board #7.
    Misplaced: board #1 remembers floor G, but the count puts it on 3.

    """

  expect_report(steps, report)
}

// ---- Known neighbors

test "a misplaced known neighbor holds back the new boards on both sides of it" with scenarios {
  steps = "floors G 1 2 3 4\nunlisted M above G\nreplace 2\nbypass 3\n"
  report = """
    Report 1, at tick 48
    Floor  Board  State
    4      #5     in service
    3      #7     unassigned: its count contradicts what others remember
    2      #2     out of service: remembers floor 1
    1      #6     unassigned: its count contradicts what others remember
    G      #1     in service
    Contradiction: the floors that other boards remember leave none for board #6.
    Misplaced: board #2 remembers floor 1, but the count puts it on 2.
    Contradiction: the floors that other boards remember leave none for board #7.

    """

  expect_report(steps, report)
}

test "new boards take their floors once the misplaced known neighbor is wiped" with scenarios {
  steps = "floors G 1 2 3 4\nswap 1 2\nreplace 1 3\nreport\nwipe 2\n"
  report = """
    Report 1, at tick 48
    Floor  Board  State
    4      #5     in service
    3      #7     unassigned: its count contradicts what others remember
    2      #2     out of service: remembers floor 1
    1      #6     unassigned: its count contradicts what others remember
    G      #1     in service
    Contradiction: the floors that other boards remember leave none for board #6.
    Misplaced: board #2 remembers floor 1, but the count puts it on 2.
    Contradiction: the floors that other boards remember leave none for board #7.

    Report 2, at tick 96
    Floor  Board  State
    4      #5     in service
    3      #7     in service
    2      #2     in service
    1      #6     in service
    G      #1     in service
    The loop is closed, and every floor is in service.

    """

  expect_report(steps, report, exit_code: 0)
}

test "a misplaced known neighbor holds back every new board in a short count too" with scenarios {
  steps = "floors G 1 2 3 4 5 6 7\nreplace 1 2 5\nspare 3 from 1\nbypass 7\n"
  report = """
    Report 1, at tick 54
    Floor  Board  State
    7      -      no board on the loop
    6      #7     in service
    5      #11    unassigned: its count contradicts what others remember
    4      #5     in service
    3      #12    out of service: remembers floor 1
    2      #10    unassigned: its count contradicts what others remember
    1      #9     unassigned: its count contradicts what others remember
    G      #1     in service
    Short count: 7 boards answered for a list of 8 floors.
    Contradiction: the floors that other boards remember leave none for board #9.
    Contradiction: the floors that other boards remember leave none for board #10.
    Misplaced: board #12 remembers floor 1, but the count puts it on 3.
    Contradiction: the floors that other boards remember leave none for board #11.

    """

  expect_report(steps, report)
}

test "a misplaced board that isn't a known neighbor only holds back the board on its floor"
    with scenarios {
  steps = "floors G 1 2 3 4 5\nswap 1 3\nreplace 3 5\n"
  report = """
    Report 1, at tick 51
    Floor  Board  State
    5      #8     in service
    4      #5     in service
    3      #7     unassigned: its count contradicts what others remember
    2      #3     in service
    1      #4     out of service: remembers floor 3
    G      #1     in service
    Misplaced: board #4 remembers floor 3, but the count puts it on 1.
    Contradiction: the floors that other boards remember leave none for board #7.

    """

  expect_report(steps, report)
}

test "a spare on an unlisted landing stops the boards above it until it's wiped" with scenarios {
  steps = "floors G 1 2 3 4\nunlisted M above G\nspare M from 4\nreport\nwipe M\n"
  report = """
    Report 1, at tick 51
    Floor  Board  State
    ?      #5     out of service: remembers floor 4
    ?      #4     out of service: remembers floor 3
    ?      #3     out of service: remembers floor 2
    ?      #2     out of service: remembers floor 1
    ?      #7     out of service: remembers floor 4
    G      #1     in service
    Contradictory counts: 6 boards answered for a list of 5 floors. Look for an unlisted landing.
    Unconfirmed: board #7 remembers floor 4, but the boards in reach leave that in doubt.
    Unconfirmed: board #2 remembers floor 1, but the boards in reach leave that in doubt.
    Unconfirmed: board #3 remembers floor 2, but the boards in reach leave that in doubt.
    Unconfirmed: board #4 remembers floor 3, but the boards in reach leave that in doubt.
    Unconfirmed: board #5 remembers floor 4, but the boards in reach leave that in doubt.

    Report 2, at tick 102
    Floor  Board  State
    4      #5     in service
    3      #4     in service
    2      #3     in service
    1      #2     in service
    ?      #7     unassigned: contradictory counts, 1 below and 4 above
    G      #1     in service
    Contradictory counts: 6 boards answered for a list of 5 floors. Look for an unlisted landing.

    """

  expect_report(steps, report)
}

// ---- Skipped floors

test "a replacement beside a bypass learns its floor once that's skipped" with scenarios {
  steps = "floors G 1 2 3 4\nbypass 1\nreplace 2\nreport\nskip 1\n"
  report = """
    Report 1, at tick 45
    Floor   Board  State
    4       #5     in service
    3       #4     in service
    1 or 2  #6     unassigned: its floor is ambiguous
    G       #1     in service
    Short count: 4 boards answered for a list of 5 floors.

    Report 2, at tick 90
    Floor  Board  State
    4      #5     in service
    3      #4     in service
    2      #6     in service
    1      -      skipped
    G      #1     in service
    The loop is closed, and every floor that isn't skipped is in service.

    """

  expect_report(steps, report, exit_code: 0)
}

test "a shaft of new boards counts itself past two skipped floors" with scenarios {
  steps = "floors G 1 2 3 4 5\nreplace *\nbypass G\nbypass 3\nskip G 3\n"
  report = """
    Report 1, at tick 45
    Floor  Board  State
    5      #12    in service
    4      #11    in service
    3      -      skipped
    2      #9     in service
    1      #8     in service
    G      -      skipped
    The loop is closed, and every floor that isn't skipped is in service.

    """

  expect_report(steps, report, exit_code: 0)
}

test "a board from a skipped floor holds back a new one until it's wiped" with scenarios {
  steps = "floors G 1 2 3 4 5\nkill 1\nswap 1 4\nbypass 4\nskip 4\nreplace 5\nreport\nwipe 1\n"
  report = """
    Report 1, at tick 48
    Floor  Board  State
    5      #7     unassigned: its count contradicts what others remember
    4      -      skipped
    3      #4     in service
    2      #3     in service
    1      #5     out of service: remembers floor 4, which is skipped
    G      #1     in service
    Skipped floor: board #5 remembers floor 4. Unskip that floor if the board is on it, or else wipe the board.
    Contradiction: the floors that other boards remember leave none for board #7.

    Report 2, at tick 96
    Floor  Board  State
    5      #7     in service
    4      -      skipped
    3      #4     in service
    2      #3     in service
    1      #5     in service
    G      #1     in service
    The loop is closed, and every floor that isn't skipped is in service.

    """

  expect_report(steps, report, exit_code: 0)
}

test "a board on a skipped floor is one too many until the skip is taken back" with scenarios {
  steps = "floors G 1 2 3\nbypass 1\nskip 1\nreport\nreplace 1\nreport\nunskip 1\n"
  report = """
    Report 1, at tick 42
    Floor  Board  State
    3      #4     in service
    2      #3     in service
    1      -      skipped
    G      #1     in service
    The loop is closed, and every floor that isn't skipped is in service.

    Report 2, at tick 87
    Floor  Board  State
    3      #4     in service
    2      #3     in service
    1      -      skipped
    ?      #5     unassigned: contradictory counts, 1 below and 2 above
    G      #1     in service
    Contradictory counts: 4 boards answered for a list of 4 floors, with 1 skipped. Look for an unlisted landing, or a board on a skipped floor.

    Report 3, at tick 132
    Floor  Board  State
    3      #4     in service
    2      #3     in service
    1      #5     in service
    G      #1     in service
    The loop is closed, and every floor is in service.

    """

  expect_report(steps, report, exit_code: 0)
}

test "a board's row leaves out a skipped floor" with scenarios {
  steps = "floors G 1 2 3 4\nbypass 2\nskip 2\nbypass 3\nreplace 1\n"
  report = """
    Report 1, at tick 42
    Floor   Board  State
    4       #5     in service
    2       -      skipped
    1 or 3  #6     unassigned: its floor is ambiguous
    G       #1     in service
    Short count: 3 boards answered for a list of 5 floors, with 1 skipped.

    """

  expect_report(steps, report)
}

test "a skipped floor with a dead board is called unreachable" with scenarios {
  steps = "floors G 1 2 3 4\nkill 1\nreplace 2\nskip 1\n"
  report = """
    Report 1, at tick 109
    Floor  Board  State
    4      #5     in service
    3      #4     in service
    2      #6     in service
    1      ?      unreachable, condition unknown
    G      #1     in service
    Inspect the cable between floor G and floor 2. It may have more than one break, or a dead board.

    """

  expect_report(steps, report)
}

test "a swap with a board that remembers a skipped floor is noticed" with scenarios {
  steps = "floors G 1 2 3\nswap 1 2\nskip 2\n"
  report = """
    Report 1, at tick 45
    Floor  Board  State
    3      #4     in service
    2      -      skipped
    ?      #2     out of service: remembers floor 1
    ?      #3     out of service: remembers floor 2, which is skipped
    G      #1     in service
    Contradictory counts: 4 boards answered for a list of 4 floors, with 1 skipped. Look for an unlisted landing, or a board on a skipped floor.
    Possibly swapped: boards #3 and #2 remember floors 2 and 1. Check which floor each is on before moving either.

    """

  expect_report(steps, report)
}

test "a skip outlasts bad power, through noise and a break" with scenarios {
  steps = "floors G 1 2 3 4\nreplace *\nbypass 2\nskip 2\nnoise 40\nflicker 150\ncut below 4\n"
  report = """
    Report 1, at tick 264
    Floor  Board  State
    4      #10    in service
                  -- break --
    3      #9     in service
    2      -      skipped
    1      #7     in service
    G      #6     in service
    Inspect the cable between floor 3 and floor 4.
    Working (4): G, 1, 3, 4
    Faulty (0): none

    """

  expect_report(steps, report, args: "--seed 5 --log")
}

test "a step that changes no skip still restarts the controller" with scenarios {
  with_tool(() => {
    idle = run_command("", input: "floors G 1 2\nreport\nwait 0")
    restarted = run_command("", input: "floors G 1 2\nreport\nunskip 1")
    expect without_headings(restarted.stdout) == without_headings(idle.stdout)
    expect restarted.stdout != idle.stdout  // Its second report takes more ticks.
  })
}

test "a break and a bypass hold up a replacement until the floor is skipped" with scenarios {
  steps = "floors G 1 2 3 4\nbypass 1\nreplace 3\ncut above 2\nreport\nskip 1\n"
  report = """
    Report 1, at tick 109
    Floor   Board  State
    4       #5     in service
    2 or 3  #6     unassigned: its floor is ambiguous
    2       ?      unreachable, condition unknown
    1 or 2  #3     out of service: remembers floor 2
    G       #1     in service
    Short count: 4 boards answered for a list of 5 floors.
    Unconfirmed: board #3 remembers floor 2, but the boards in reach leave that in doubt.
    Inspect the cable between board #3 and board #6. It may have more than one break, or a dead board.

    Report 2, at tick 186
    Floor  Board  State
    4      #5     in service
    3      #6     in service
                  -- break --
    2      #3     in service
    1      -      skipped
    G      #1     in service
    Inspect the cable between floor 2 and floor 3.

    """

  expect_report(steps, report)
}

// ---- Faults that follow a repair

test "new boards learn no floor from a wrong skip that comes just after a repair" with scenarios {
  steps =
    "floors G 1 2\nreplace *\ncut above G\ncut above 1\nreport\nnoise 30\nmend above 1\nskip G"
  with_tool(() => {
    result = run_command("--seed 49", input: steps)
    expect result.exit_code == 1 and not result.stdout.contains("in service")
    expect result.stdout.count("unassigned: contradictory counts") == 3
  })
}

test "a mended break doesn't combine with a later skip" with scenarios {
  steps = """
    floors G 1 2
    replace *
    cut above G
    cut above 1
    wait 100
    noise 30
    mend above 1
    skip G
    wait 300
    noise 0
    wait 300
    """

  report = """
    Report 1, at tick 733
    Floor   Board  State
    ?       #6     unassigned: contradictory counts, 2 below and 0 above
    ?       #5     unassigned: contradictory counts, 1 below and 1 above
    G to 2  ?      unreachable, condition unknown
    ?       #4     unassigned: contradictory counts, 0 below and 2 above
    Contradictory counts: 3 boards answered for a list of 3 floors, with 1 skipped. Look for an unlisted landing, or a board on a skipped floor.
    Inspect the cable between board #4 and board #5. It may have more than one break, or a dead board.

    """

  expect_report(steps, report, args: "--seed 22")
}

test "a mended break doesn't combine with a later unlisted landing" with scenarios {
  steps = """
    floors G 1 2 3 4
    replace *
    cut above 3
    cut above 4
    wait 100
    noise 30
    mend above 4
    unlisted M above 1
    wait 300
    noise 0
    wait 300
    """

  report = """
    Report 1, at tick 733
    Floor   Board  State
    ?       #10    unassigned: contradictory counts, 5 below and 0 above
    G to 4  ?      unreachable, condition unknown
    ?       #9     unassigned: contradictory counts, 4 below and 1 above
    ?       #8     unassigned: contradictory counts, 3 below and 2 above
    ?       #11    unassigned: contradictory counts, 2 below and 3 above
    ?       #7     unassigned: contradictory counts, 1 below and 4 above
    ?       #6     unassigned: contradictory counts, 0 below and 5 above
    Contradictory counts: 6 boards answered for a list of 5 floors. Look for an unlisted landing.
    Inspect the cable between board #9 and board #10. It may have more than one break, or a dead board.

    """

  expect_report(steps, report, args: "--seed 979")
}

test "a dead board that was replaced doesn't combine with a later unlisted landing" with scenarios {
  steps = """
    floors G 1
    replace G
    kill 1
    wait 100
    noise 30
    replace 1
    unlisted M below G
    wait 300
    noise 0
    wait 300
    """

  report = """
    Report 1, at tick 733
    Floor  Board  State
    ?      #4     unassigned: contradictory counts, 2 below and 0 above
    ?      #3     unassigned: contradictory counts, 1 below and 1 above
    ?      #5     unassigned: contradictory counts, 0 below and 2 above
    Contradictory counts: 3 boards answered for a list of 2 floors. Look for an unlisted landing.

    """

  expect_report(steps, report, args: "--seed 323")
}

// ---- The site log

test "a sound shaft gets the lines for the log too" with scenarios {
  steps = "floors G 1 2 3\nreplace 2\n"
  report = """
    Report 1, at tick 45
    Floor  Board  State
    3      #4     in service
    2      #5     in service
    1      #2     in service
    G      #1     in service
    The loop is closed, and every floor is in service.
    Working (4): G to 3
    Faulty (0): none

    """

  expect_report(steps, report, args: "--log", exit_code: 0)
}

test "the log calls swapped boards' floors faulty" with scenarios {
  steps = "floors B G 1 2 3 4 5\nswap 2 4\ncut above G\n"
  report = """
    Report 1, at tick 118
    Floor  Board  State
    5      #7     in service
    4      #4     out of service: remembers floor 2
    3      #5     in service
    2      #6     out of service: remembers floor 4
    1      #3     in service
                  -- break --
    G      #2     in service
    B      #1     in service
    Swapped: boards #6 and #4, which belong on floors 4 and 2.
    Inspect the cable between floor G and floor 1.
    Working (5): B to 1, 3, 5
    Faulty (2): 2, 4

    """

  expect_report(steps, report, args: "--log")
}

test "each report gets its own log, which leaves out a skipped floor" with scenarios {
  steps = "floors G 1 2 3 4 5\nbypass 1\nreplace 2\nreport\nskip 1\n"
  report = """
    Report 1, at tick 48
    Floor   Board  State
    5       #6     in service
    4       #5     in service
    3       #4     in service
    1 or 2  #7     unassigned: its floor is ambiguous
    G       #1     in service
    Short count: 5 boards answered for a list of 6 floors.
    Working (4): G, 3 to 5
    Faulty (2): 1, 2

    Report 2, at tick 96
    Floor  Board  State
    5      #6     in service
    4      #5     in service
    3      #4     in service
    2      #7     in service
    1      -      skipped
    G      #1     in service
    The loop is closed, and every floor that isn't skipped is in service.
    Working (5): G, 2 to 5
    Faulty (0): none

    """

  expect_report(steps, report, args: "--log", exit_code: 0)
}

test "a skipped floor ends a run in the log" with scenarios {
  steps = "floors G 1 2 3 4 5 6\nreplace *\nbypass 3\nskip 3\nbypass 6\n"
  report = """
    Report 1, at tick 48
    Floor   Board  State
    5 or 6  #13    unassigned: its floor is ambiguous
    4 or 5  #12    unassigned: its floor is ambiguous
    3       -      skipped
    2 or 4  #10    unassigned: its floor is ambiguous
    1 or 2  #9     unassigned: its floor is ambiguous
    G or 1  #8     unassigned: its floor is ambiguous
    Short count: 5 boards answered for a list of 7 floors, with 1 skipped.
    Working (0): none
    Faulty (6): G to 2, 4 to 6

    """

  expect_report(steps, report, args: "--log")
}

test "the log leaves out an unlisted landing" with scenarios {
  steps = "floors G 1 2 3\nunlisted M above G\nreport\nreplace 2\n"
  report = """
    Report 1, at tick 48
    Floor  Board  State
    3      #4     in service
    2      #3     in service
    1      #2     in service
    ?      #5     unassigned: contradictory counts, 1 below and 3 above
    G      #1     in service
    Contradictory counts: 5 boards answered for a list of 4 floors. Look for an unlisted landing.
    Working (4): G to 3
    Faulty (0): none

    Report 2, at tick 96
    Floor  Board  State
    3      #4     in service
    ?      #6     unassigned: contradictory counts, 3 below and 1 above
    1      #2     in service
    ?      #5     unassigned: contradictory counts, 1 below and 3 above
    G      #1     in service
    Contradictory counts: 5 boards answered for a list of 4 floors. Look for an unlisted landing.
    Working (3): G, 1, 3
    Faulty (1): 2

    """

  expect_report(steps, report, args: "--log")
}

test "the log follows a visit from a file, with a seed" with scenarios {
  report = """
    Report 1, at tick 48
    Floor  Board  State
    5      -      skipped
    4      #5     in service
    3      #4     in service
    2      #3     in service
    1      #7     out of service: remembers floor 5, which is skipped
    G      #1     in service
    Skipped floor: board #7 remembers floor 5. Unskip that floor if the board is on it, or else wipe the board.
    Working (4): G, 2 to 4
    Faulty (1): 1

    Report 2, at tick 96
    Floor  Board  State
    5      -      skipped
    4      #5     in service
    3      #4     in service
    2      #3     in service
    1      #7     in service
    G      #1     in service
    The loop is closed, and every floor that isn't skipped is in service.
    Working (5): G to 4
    Faulty (0): none

    Report 3, at tick 138
    Floor  Board  State
    5      -      skipped
    4      #5     in service
    3      -      no board on the loop
    2      #3     in service
    1      #7     in service
    G      #1     in service
    Short count: 4 boards answered for a list of 6 floors, with 1 skipped.
    Working (4): G to 2, 4
    Faulty (1): 3

    """

  steps = "floors G 1 2 3 4 5\nbypass 5\nskip 5\nspare 1 from 5\nreport\nwipe 1\nreport\nbypass 3\n"
  scenarios.run(main, autostart: false, files: [("visit.txt", steps)], () => {
    args = each("visit.txt --log --seed 7", "--log visit.txt --seed 7", "--seed 7 --log visit.txt")
    expect run_command(args) == CommandResult { exit_code: 1, stdout: report }
  })
}

test "a count that didn't settle gets no log" with scenarios {
  steps = "floors G 1 2 3 4 5 6 7 8 9 10 11\nnoise 90\n"
  report = """
    Report 1, at tick 1760
    The count didn't settle, so no floor is confirmed. Inspect the whole loop for noise.

    """

  expect_report(steps, report, args: "--seed 1 --log")
}

test "the log calls the floors between two breaks neither working nor faulty" with scenarios {
  steps = "floors G 1 2 3 4\ncut above G\ncut below 4\n"
  report = """
    Report 1, at tick 103
    Floor   Board  State
    4       #5     in service
    1 to 3  ?      unreachable, condition unknown
    G       #1     in service
    Short count: 2 boards answered for a list of 5 floors.
    Inspect the cable between floor G and floor 4. It may have more than one break, or a dead board.
    Working (2): G, 4
    Faulty (0): none
    Unreachable (3): 1 to 3

    """

  expect_report(steps, report, args: "--log")
}

test "a dead board's floor is logged as unreachable, until it's skipped" with scenarios {
  steps = """
    floors G 1 2 3
    kill 1
    wait 300
    report
    skip 1
    wait 300
    """

  report = """
    Report 1, at tick 333
    Floor  Board  State
    3      #4     in service
    2      #3     in service
    1      ?      unreachable, condition unknown
    G      #1     in service
    Short count: 3 boards answered for a list of 4 floors.
    Inspect the cable between floor G and floor 2. It may have more than one break, or a dead board.
    Working (3): G, 2, 3
    Faulty (0): none
    Unreachable (1): 1

    Report 2, at tick 666
    Floor  Board  State
    3      #4     in service
    2      #3     in service
    1      ?      unreachable, condition unknown
    G      #1     in service
    Inspect the cable between floor G and floor 2. It may have more than one break, or a dead board.
    Working (3): G, 2, 3
    Faulty (0): none

    """

  expect_report(steps, report, args: "--log")
}

test "the log's unreachable line leaves out a skipped floor between two breaks" with scenarios {
  steps = """
    floors G 1 2 3 4 5 6 7 8
    bypass 2
    skip 2
    swap 7 8
    cut above G
    cut above 5
    wait 300
    report
    mend above 5
    wait 300
    """

  report = """
    Report 1, at tick 333
    Floor   Board  State
    8       #8     out of service: remembers floor 7
    7       #9     out of service: remembers floor 8
    6       #7     in service
    1 to 5  ?      unreachable, condition unknown
    G       #1     in service
    Short count: 4 boards answered for a list of 9 floors, with 1 skipped.
    Swapped: boards #9 and #8, which belong on floors 8 and 7.
    Inspect the cable between floor G and floor 6. It may have more than one break, or a dead board.
    Working (2): G, 6
    Faulty (2): 7, 8
    Unreachable (4): 1, 3 to 5

    Report 2, at tick 666
    Floor  Board  State
    8      #8     out of service: remembers floor 7
    7      #9     out of service: remembers floor 8
    6      #7     in service
    5      #6     in service
    4      #5     in service
    3      #4     in service
    2      -      skipped
    1      #2     in service
                  -- break --
    G      #1     in service
    Swapped: boards #9 and #8, which belong on floors 8 and 7.
    Inspect the cable between floor G and floor 1.
    Working (6): G, 1, 3 to 6
    Faulty (2): 7, 8

    """

  expect_report(steps, report, args: "--log")
}

fn is_log_line(line: Str) -> Bool {
  ["Working", "Faulty", "Unreachable"].any(label => line.starts_with("{label} ("))
}

test "`--log` changes nothing else that's printed, nor the exit code" with scenarios {
  with_tool(() => {
    fault = each("wait 1", "swap G 2", "kill 1", "skip 1", "noise 100", "bypass G\nreboot G")
    steps = "{visit}\nreport\n{fault}"
    seed = each(1, 2)
    logged = run_command("--log --seed {seed}", input: steps)
    rest = logged.stdout.split('\n').filter(line => not is_log_line(line)).join("\n")
    expect CommandResult { ..logged, stdout: rest } == run_command("--seed {seed}", input: steps)
  })
}
