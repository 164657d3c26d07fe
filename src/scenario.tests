fn steps_of(text: Str) -> List<Step> { parse("floors B G 1\n{text}").lines.map(line => line.step) }

fn mistake_in(text: Str) -> Text {
  _ = parse(text) catch mistake { return "{mistake.line_number}: {mistake.message}" }
  "none"
}

test "each step is read, and a report is added if the last step isn't one" {
  expect steps_of("") == [:report]
  expect steps_of("report # once\n\n") == [:report]
  expect steps_of("replace 1 B") == [:fit(2, none), :fit(0, none), :report]
  expect steps_of("replace *") == [:fit(0, none), :fit(1, none), :fit(2, none), :report]
  expect steps_of("spare G from 1\nswap B 1") == [:fit(1, 2), :swap(0, 2), :report]
  expect steps_of("wipe B\nbypass G\nkill 1\nreboot B")
    == [:wipe(0), :bypass(1), :kill(2), :reboot(0), :report]
  expect steps_of("cut below B\ncut above 1\nmend above B") == [:cut(0), :cut(3), :mend(1), :report]
  expect steps_of("noise 100\nwait 0\nflicker 9") == [:noise(100), :wait(0), :flicker(9), :report]
}

test "an unlisted landing moves the places above it, but not the floors" {
  expect steps_of("unlisted M above G\nspare 1 from 1\ncut below M")
    == [:splice(2), :fit(3, 2), :cut(2), :report]
}

test "skips add up until they're taken back, and a step that changes nothing is still taken" {
  skipped: List<List<Size>> = [[2], [0, 2], [0, 2], [0], [0], []]
  expect steps_of("skip 1\nskip B B\nskip 1\nunskip 1 G\nunskip 1\nunskip B")
    == skipped.map(floors => Step.set_skips(Skips.of(floors))) + [:report]
  expect steps_of("unlisted M above G\nskip 1") == [:splice(2), :set_skips(Skips.of([2])), :report]
}

test mistake_in {
  ""                                       => "1: a scenario begins with its floor list, as in `floors G 1 2`"
  "# G\nfloors"                            => "2: a scenario begins with its floor list, as in `floors G 1 2`"
  "floors G G"                             => "1: there's already a floor called `G`"
  "floors G *"                             => "1: `*` can't be a floor's name"
  "floors G\nfloors 1"                     => "2: there's already a floor list"
  "floors G\nreplace 1"                    => "2: there's no floor called `1`"
  "floors G\nswap G"                       => "2: expected `swap FLOOR FLOOR`"
  "floors G\ncut near G"                   => "2: expected `above` or `below`, but found `near`"
  "floors G\nnoise 101"                    => "2: expected a percentage from 0 to 100, but found `101`"
  "floors G\nwait -1"                      => "2: expected a number of ticks, but found `-1`"
  "floors G\njump"                         => "2: there's no step called `jump`"
  "floors G\nunlisted M above G\nspare G from M" => "3: `M` isn't in the floor list"
  "floors G 1\nskip"                       => "2: expected `skip FLOOR...`"
  "floors G 1\nunskip"                     => "2: expected `unskip FLOOR...`"
  "floors G 1\nskip *"                     => "2: `*` isn't in the floor list"
  "floors G 1\nunskip G 2"                 => "2: `2` isn't in the floor list"
  "floors G 1\nskip 1 G"                   => "2: that would leave every floor skipped"
  "floors G 1\nunlisted M above G\nskip M" => "3: `M` isn't in the floor list"
}

// Returns a scenario that has every kind of word, with this for one of its lines.
fn scenario_with(at: Int, line: Str) -> Text {
  var lines = sample_lines
  lines[at] = line
  lines.join("\n") + "\n"
}

const sample_lines: List<Text> = [
  "floors G 10 P1 P2",
  " unlisted M2\tabove 10 ",
  "replace *",
  "",
  "spare M2 from P2",
  "skip 10 P1",
  "wait 100",
]

// Returns the scenario, or the number of the line that's refused.
fn reading_of(text: Str) -> (Scenario?, Size?) {
  scenario = parse(text) catch mistake { return (none, mistake.line_number) }
  (scenario, none)
}

test "a `#` anywhere starts a comment if a word could start there, and is refused if not" {
  at = each(0..sample_lines.size)
  line = sample_lines[at]
  column = each(0..=line.size)
  marked = scenario_with(at, line[..column] + each("#", "##", "#x#y #") + line[column..])
  if column == 0 or line[column - 1].is_space() {
    expect reading_of(marked) == reading_of(scenario_with(at, line[..column]))
  } else {
    expect reading_of(marked) == (none, Size(at + 1))
  }
}
