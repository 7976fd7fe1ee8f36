// What the tests share: ways to play a story and read its report, and to set up data and names.
import ./budget { search_work }
import ./merge/change { Action }
import ./merge/replica { Replica }
import ./merge/store { Store }
import ./merge/value { Place }
import ./play { play }
import ./report { Report }
import ./syntax/expressions { Scope }
import ./syntax/parser { parse }

// Ends a program with a story of these steps, named "s".
pub fn with_story(declarations: Str, steps: Str) -> Text {
  "{declarations}\nstory \"s\" \{ {steps} }"
}

// Plays a program's last story.
pub fn report_of(source: Str, work: Int = search_work) -> Report {
  program = parse(source)
  play(program, program.stories[program.stories.size - 1], work)
}

pub type Ending = ok | went_wrong

// All that a program's last story prints, and how it went.
pub fn played(source: Str, work: Int = search_work) -> (Text, Ending) {
  report = report_of(source, work)
  (report.text.trim_end(), if report.has_problems() { :went_wrong } else { :ok })
}

// Plays steps at the sites a, b and c.
pub fn report_at_abc(declarations: Str, steps: Str) -> Report {
  report_of(with_story("sites a, b, c {declarations}", steps))
}

// The same, where every `expect` has to hold and no operation may be refused. Returns the report.
pub fn played_smoothly(declarations: Str, steps: Str) -> Text {
  report = report_at_abc(declarations, steps).text
  expect report.lines().filter(line => line.contains("FAILED") or line.contains("refused")) == []
  report
}

// Just the explanations that these steps get at the sites a, b and c.
pub fn explained(declarations: Str, steps: Str) -> Text {
  report = report_at_abc(declarations, steps).text
  var kept = List<Str>(), is_inside = false
  for line in report.lines() {
    is_inside = line.starts_with("    merge: ") or (is_inside and line.starts_with("      "))
    if is_inside { kept.push(line[4..].trim_prefix("merge: ")) }
  }

  kept.join("\n")
}

// The names that a condition could use, given these records and this state.
pub fn scope_of(declarations: Str) -> Scope {
  :record(state) =
    parse(with_story("sites shore {declarations}", "")).state else panic("the state is a record")
  Scope { state }
}

// Merges changes that each come from a different site, none of which saw another.
pub fn merged(changes: [(Place, Action)]) -> Store {
  var together = Replica.new()
  for site, (place, action) in changes {
    var draft = Replica.new().draft(site, site, "")
    draft.make(place, action)
    together.receive(Frozen.of(draft.update))
  }

  together.store
}
