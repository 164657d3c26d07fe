// landings [SCENARIO] [--seed N] [--log]
//
// Exits with 0 if the last report finds the shaft sound, 1 if it needs a mechanic, 2 if the
// scenario or the command line is wrong, and 3 if output was lost.
import cli
import io
import system
import ./playback
import ./scenario

// Plays a scenario on a simulated elevator shaft, and prints what its landing boards work out.
data Options {
  scenario: cli.File?,  // standard input is read if there's none
  seed: Int = 1,        // chooses the noise and the random reboots
  log: Bool,            // ends each report with a site log: working, faulty and unreachable floors
}

Options is cli.Cli { scenario as "SCENARIO", seed as "--seed N" }

fn read_input(file: cli.File?) -> List<u8> {
  reader = io.reader_or_stdin(file?.path())
  reader.read_all()
}

// Prints the message on standard error, with any control characters escaped, and returns the code.
fn report_error(exit_code: u8, message: Str) -> u8 {
  io.report(exit_code, "landings: {system.unquoted_line(message)}")
}

fn main() -> u8 {
  options = cli.read<Options>("landings") catch e { return cli.report(e) }
  input = read_input(options.scenario) catch e { return report_error(2, "{e}") }
  text = input.utf8() else return report_error(2, "the scenario isn't UTF-8")
  outcome = playback.play(scenario.parse(text), options.seed) catch mistake {
    return report_error(2, "line {mistake.line_number}: {mistake.message}")
  }

  io.with_stdout(print => print(outcome.printout(options.log))) catch e {
    return report_error(3, "the output is incomplete: {e.text()}")
  }

  if outcome.is_sound { 0 } else { 1 }
}
