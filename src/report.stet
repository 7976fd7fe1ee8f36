// What a story prints, and whether it went well.
import ./merge/value { Value }

pub table Cause | heading: Str               | verdict: Str {
  merging       | "BROKEN BY MERGING"        | "broke by merging"
  operation     | "BROKEN BY THIS OPERATION" | "broke without any merge"
  start         | "BROKEN FROM THE START"    | "was broken from the start, and still is"
}

// A broken case's two names: its condition's, which a story's result gives, and its own in full.
pub data CaseNames { condition: Str, full: Text }

pub type Report {
  pub readonly text: Text = "",
  breaches: Set<(Text, Cause)> = Set(),
  // The conditions that arrived already broken at a site where they had held.
  spread: Set<Text> = Set(),
  failed_steps: Int = 0,
  // The conditions that a search found a way to break.
  breakable: Set<Text> = Set(),
}
  claim @failed_steps >= 0
  // A problem is never forgotten, and nothing that was reported is taken back.
  claim every method {
    (@has_problems() or not (old self).has_problems()) and @text.starts_with(old @text)
  }

pub spec fn Report.has_the_breaches_of(self, other: Report) -> Bool {
  identical(@breaches, other.breaches) and identical(@spread, other.spread)
}

pub fn Report.new() -> Report { Report {} }

pub fn Report.add(edit self, indent: Size, line: Str) { @text.add("{"  ".repeat(indent)}{line}\n") }

// An expectation wasn't met, or a step couldn't be played.
pub fn Report.add_failure(edit self, reason: Str) {
  claim @has_problems()

  @add(2, "FAILED: {reason}")
  @failed_steps += 1
}

pub fn Report.add_breach(edit self, cause: Cause, case: CaseNames) {
  claim @has_problems()

  @add(2, "{cause.heading}: {case.full}")
  @breaches.add((case.condition, cause))
}

pub fn Report.add_spread(edit self, sites: Str, case: CaseNames) {
  claim @has_problems()

  @add(2, "arrives already broken at {sites}: {case.full}")
  @spread.add(case.condition)
}

pub fn Report.add_breakable(edit self, condition: Str) {
  claim @has_problems()

  @add(2, "{Value.text(condition)} can break:")
  @breakable.add(condition)
}

fn Report.has_breach_of(self, condition: Str) -> Bool {
  @breaches.any(breach => breach.0 == condition)
}

pub fn Report.has_problems(self) -> Bool {
  @failed_steps > 0
    or not @breaches.is_empty()
    or not @spread.is_empty()
    or not @breakable.is_empty()
}

pub fn Report.add_verdict(edit self) {
  var problems = @breaches.map(((condition, cause)) => "{Value.text(condition)} {cause.verdict}")

  // If no operation or merge broke it, then what spread was false from the start.
  for condition in @spread.keys().filter(name => not @has_breach_of(name)) {
    problems.push(
      "{Value.text(condition)} was broken from the start, and spread to a site where it had held"
    )
  }

  if @failed_steps > 0 { problems.push("{@failed_steps.with_noun("step")} failed") }
  for condition in @breakable { problems.push("{Value.text(condition)} can break") }
  @add(1, "result: {if @has_problems() { problems.join("; ") } else { "ok" }}")
}
