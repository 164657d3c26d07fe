// These tests run the real main on a simulated machine.
import server/scenarios { CommandResult, run_command, start_command }

const visit = """
  floors G 1 2
  noise 20
  replace 1
  bypass 2
  flicker 30
  report
  replace 2
  """

fn with_tool(scene: fn()) {
  scenarios.run(main, autostart: false, files: [("visit", visit)], scene)
}

// The tick in each heading depends on the noise.
fn without_headings(output: Str) -> Text {
  output.lines().filter(line => not line.starts_with("Report ")).join("\n")
}

test "each report is printed, and the last one sets the exit code" with scenarios {
  with_tool(() => {
    result = run_command("visit --seed {each(1, 2, 3)}")
    expect result.exit_code == 0 and result.stderr == ""
    expect without_headings(result.stdout) == """
      Floor   Board  State
      1 or 2  #4     unassigned: its floor is ambiguous
      G       #1     in service
      Short count: 2 boards answered for a list of 3 floors.

      Floor  Board  State
      2      #5     in service
      1      #4     in service
      G      #1     in service
      The loop is closed, and every floor is in service.
      """
  })
}

test "a seed repeats its run" with scenarios {
  with_tool(() => {
    expect run_command("visit --seed 7") == run_command("--seed 7", input: visit)
    expect run_command("visit --seed 7") != run_command("visit --seed 8")
  })
}

test "a shaft that needs a mechanic exits with 1" with scenarios {
  with_tool(() => {
    fault = each(
      "cut above 2",
      "swap G 2",
      "kill 1",
      "bypass 1",
      "unlisted M above G",
      "spare 1 from 2",
      "noise 100",
    )
    result = run_command("", input: "floors G 1 2\nreport\n{fault}")
    expect result.exit_code == 1 and result.stderr == ""
  })
}

test "repairs make a shaft sound again" with scenarios {
  with_tool(() => {
    work =
      "floors G 1\ncut below 1\nswap G 1\nreport\nmend above G\nwipe G\nwait 2\nwipe 1\nreboot G"
    expect run_command("", input: work).exit_code == 0
  })
}

test "a count that never settles confirms nothing" with scenarios {
  with_tool(() => {
    result = run_command("", input: "floors a b c d e f g h i j k l\nnoise 92")
    expect result.exit_code == 1
    expect without_headings(result.stdout)
      == "The count didn't settle, so no floor is confirmed. Inspect the whole loop for noise."
  })
}

fn refusal(message: Str) -> CommandResult {
  CommandResult { exit_code: 2, stderr: "landings: {message}\n" }
}

test "a wrong scenario exits with 2, and prints no report" with scenarios {
  with_tool(() => {
    expect run_command("x") == refusal("\"x\": no such file or folder")
    expect run_command("", input: "floors G\nreport\nswap G 9")
      == refusal("line 3: there's no floor called `9`")
    expect run_command("", input: "floors G\nreport\nbypass G\nreboot G")
      == refusal("line 4: that landing has no working board")
    expect run_command("--help").stdout.contains("usage")
  })
}

test "a reader that goes away ends the tool with 141" with scenarios {
  with_tool(() => {
    process = start_command("visit")
    process.close_output()
    expect process.wait_for_exit(1m) == 141
  })
}
