// Plays a scenario on a simulated shaft.
import ./diagnosis
import ./report
import ./scenario { Mistake, Scenario, Step }
import ./shaft { Shaft }

// `site_log` is empty if the count didn't settle. It's made whether or not it will be printed, so
// that asking for it can't change how a scenario plays.
pub data Report { text: Text, site_log: Text }

// `is_sound` is what the last report found.
pub data Outcome { reports: List<Report> = [], is_sound: Bool = false }

pub fn Outcome.printout(self, with_log: Bool) -> Text {
  @reports.map(page => if with_log { page.text + page.site_log } else { page.text }).join("\n")
}

pub fn play(scenario: Scenario, seed: Int) -> Outcome {
  var shaft = Shaft.new(scenario.floors.size, seed), outcome = Outcome {}
  for line in scenario.lines {
    take_step(edit shaft, line.step, scenario.floors, edit outcome) catch _ {
      fail Mistake { line_number: line.number, message: "that landing has no working board" }
    }
  }

  outcome
}

fn take_step(edit shaft: Shaft, step: Step, floors: [Text], edit outcome: Outcome) {
  match step {
    :fit(place, memory) => shaft.fit(place, memory)
    :swap(first, second) => shaft.swap(first, second)
    :wipe(place) => shaft.wipe(place)
    :bypass(place) => shaft.bypass(place)
    :kill(place) => shaft.kill(place)
    :reboot(place) => shaft.reboot(place)
    :splice(place) => shaft.splice(place)
    :cut(cable) => shaft.set_cut(cable, true)
    :mend(cable) => shaft.set_cut(cable, false)
    :set_skips(skips) => shaft.set_skips(skips)
    :noise(percent) => shaft.noise = percent
    :wait(ticks) => for _ in 0..ticks { _ = shaft.tick() }
    :flicker(ticks) => for _ in 0..ticks { shaft.flicker() }
    :report => add_report(edit shaft, floors, edit outcome)
  }
}

fn add_report(edit shaft: Shaft, floors: [Text], edit outcome: Outcome) {
  settled = shaft.settle()
  body: Text = match settled {
    some(census) => report.text(census, floors)
    none => "The count didn't settle, so no floor is confirmed. Inspect the whole loop for noise.\n"
  }

  outcome.reports.push(Report {
    text: "Report {outcome.reports.size + 1}, at tick {shaft.ticks}\n{body}",
    site_log: if settled is some(census) { report.site_log(census, floors) } else { "" },
  })

  outcome.is_sound = settled is some(census) and diagnosis.is_sound(census)
}
