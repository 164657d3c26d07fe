// Reads a scenario: a building's floor list, and then what happens to its shaft, a step on each
// line.
import ./shaft { Percent }
import ./skips { Skips }

// Places and cables are numbered as the shaft will have them when the step runs.
pub type Step =
  | fit(place: Size, memory: Size?)
  | swap(Size, Size)
  | wipe(Size)
  | bypass(Size)
  | kill(Size)
  | reboot(Size)
  | splice(Size)
  | cut(Size)
  | mend(Size)
  | set_skips(Skips)  // All the floors that are skipped from now on.
  | noise(Percent)
  | wait(Size)
  | flicker(Size)
  | report

pub data Line { number: Size, step: Step }

// The last step is always a report.
pub data Scenario { floors: List<Text>, lines: List<Line> }

pub data Mistake { line_number: Size, message: Text }

type Refusal { message: Text }

// `landings` has the listed floors and the unlisted ones, from the bottom up.
type Building { floors: List<Text> = [], landings: List<Text> = [], skips: Skips = Skips {} }

pub fn parse(text: Str) -> Scenario {
  var building = Building {}, lines = List<Line>(), number = 0
  for line in text.lines() {
    number += 1
    steps = building.read(words_before_comment(line)) catch refusal {
      fail Mistake { line_number: number, message: refusal.message }
    }

    for step in steps { lines.push(Line { number, step }) }
  }

  if building.floors.is_empty() { fail Mistake { line_number: 1, message: no_floors } }
  if lines.last()?.step != Step.report { lines.push(Line { number, step: :report }) }
  Scenario { floors: building.floors, lines }
}

const no_floors = "a scenario begins with its floor list, as in `floors G 1 2`"

fn words_before_comment(line: Str) -> List<Str> {
  var words = List<Str>()
  for word in line.words() {
    if word.starts_with("#") { break }
    if word.has('#') {
      fail Refusal {
        message: "`{word}` has a `#` in it, but a comment can only start where a word could",
      }
    }

    words.push(word)
  }

  words
}

fn Building.read(edit self, words: [Str]) -> List<Step> {
  if words.is_empty() { return [] }
  if @floors.is_empty() {
    if words[0] != "floors" or words.size == 1 { fail Refusal { message: no_floors } }
    for name in words[1..] { @add_landing(@landings.size, name) }
    @floors = @landings
    return []
  }

  match words {
    ["replace", "*"] => List.filled_by(@landings.size, place => Step.fit(place, none))
    ["replace", _, ..] => words[1..].map(name => Step.fit(@place(name), none))
    ["spare", name, "from", floor] => [:fit(@place(name), @floor(floor))]
    ["swap", first, second] => [:swap(@place(first), @place(second))]
    ["wipe", name] => [:wipe(@place(name))]
    ["bypass", name] => [:bypass(@place(name))]
    ["kill", name] => [:kill(@place(name))]
    ["reboot", name] => [:reboot(@place(name))]
    ["cut", side, name] => [:cut(@cable(side, name))]
    ["mend", side, name] => [:mend(@cable(side, name))]
    ["unlisted", new_name, side, name] => {
      place = @cable(side, name)
      @add_landing(place, new_name)
      [:splice(place)]
    }
    ["skip", _, ..] => {
      @skips = Skips.of(@skips.floors + words[1..].map(name => @floor(name)))
      if @skips.floors.size == @floors.size {
        fail Refusal { message: "that would leave every floor skipped" }
      }

      [:set_skips(@skips)]
    }
    ["unskip", _, ..] => {
      named = words[1..].map(name => @floor(name))
      @skips = Skips.of(@skips.floors.filter(floor => not named.has(floor)))
      [:set_skips(@skips)]
    }
    ["noise", percent] => [:noise(read_percent(percent))]
    ["wait", ticks] => [:wait(read_ticks(ticks))]
    ["flicker", ticks] => [:flicker(read_ticks(ticks))]
    ["report"] => [:report]
    else => fail Refusal { message: advice(words[0]) }
  }
}

fn advice(command: Str) -> Text {
  match command {
    "floors" => "there's already a floor list"
    "replace" => "expected `replace FLOOR...` or `replace *`"
    "spare" => "expected `spare FLOOR from FLOOR`"
    "swap" => "expected `swap FLOOR FLOOR`"
    "wipe" | "bypass" | "kill" | "reboot" => "expected `{command} FLOOR`"
    "cut" | "mend" => "expected `{command} above FLOOR` or `{command} below FLOOR`"
    "unlisted" => "expected `unlisted NAME above FLOOR` or `unlisted NAME below FLOOR`"
    "skip" | "unskip" => "expected `{command} FLOOR...`"
    "noise" => "expected `noise PERCENT`"
    "wait" | "flicker" => "expected `{command} TICKS`"
    "report" => "expected `report` alone"
    else => "there's no step called `{command}`"
  }
}

fn Building.add_landing(edit self, place: Size, name: Str) {
  if name == "*" or name.char_list().any(char => char.is_unsafe_to_print()) {
    fail Refusal { message: "`{name}` can't be a floor's name" }
  }

  if @landings.has(name) {
    fail Refusal { message: "there's already a floor called `{name}`" }
  }

  @landings.insert(place, name)
}

fn Building.place(self, name: Str) -> Size {
  @landings.find(name) else fail Refusal { message: "there's no floor called `{name}`" }
}

fn Building.floor(self, name: Str) -> Size {
  @floors.find(name) else fail Refusal { message: "`{name}` isn't in the floor list" }
}

fn Building.cable(self, side: Str, name: Str) -> Size {
  match side {
    "below" => @place(name)
    "above" => @place(name) + 1
    else => fail Refusal { message: "expected `above` or `below`, but found `{side}`" }
  }
}

fn read_percent(word: Str) -> Percent {
  if word.to_int() is some(number) and Percent.of(number) is some(percent) { return percent }
  fail Refusal { message: "expected a percentage from 0 to 100, but found `{word}`" }
}

fn read_ticks(word: Str) -> Size {
  if word.to_int() is some(number) and Size.of(number) is some(ticks) { return ticks }
  fail Refusal { message: "expected a number of ticks, but found `{word}`" }
}
