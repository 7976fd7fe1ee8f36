// Reports the conditions that an operation or a merge broke or mended.
import ./causes { Causes }
import ./condition {
  Case, Diagnosis, broken_by_merging, broken_cases, is_broken, mended, newly_broken,
}
import ./evaluate { Reader }
import ./meeting { Meeting }
import ./merge/change { Version }
import ./merge/replica { Replica }
import ./merge/store { Store }
import ./merge/value { Place }
import ./program { Program }
import ./report { CaseNames, Report }
import ./view
import ./wording { calls, listed, reading, summary }

pub fn broken_in(program: Program, data: Store) -> Set<Case> {
  var reader = Reader { data, state: program.state }
  broken_cases(program.conditions, edit reader)
}

// Says what's broken in any of a story's copies. It remembers what was broken after the last
// operation, which is the answer for each copy that has just the same updates.
pub type Checker { program: read Program, last: (Version, Set<Case>)? = none }

pub fn Checker.new(program: Program) -> Checker { Checker { program } }

pub fn Checker.remember(edit self, replica: Replica, take broken: Set<Case>) {
  @last = (replica.inbox.version, broken)
}

pub fn Checker.broken_in(self, replica: Replica) -> Set<Case> {
  if @last is some((version, broken)) and version == replica.inbox.version { return broken }
  broken_in(@program, replica.store)
}

fn names_of(program: Program, case: Case) -> CaseNames {
  from program

  CaseNames {
    condition: program.conditions[case.condition].name,
    full: case.name(program.conditions),
  }
}

// Every case that's broken in a copy after a step had already failed there before it.
spec fn nothing_broke(before: Set<Case>, after: Set<Case>) -> Bool {
  every case in after { is_broken(case, before) }
}

// No merge is needed for these. They usually mean that the operation lacks a `require`. Returns
// what's broken now.
pub fn report_operation(
  edit report: Report,
  program: Program,
  before: Set<Case>,
  data: Store,
) -> Set<Case> {
  claim report.has_problems() or nothing_broke(before, broken_in(program, data))
  claim result == broken_in(program, data)

  after = broken_in(program, data)
  var reader = Reader { data, state: program.state }, readings = Map<Place, Text>()
  for case in newly_broken(before, after) {
    Diagnosis { problem, places, .. } = case.diagnose(program.conditions, edit reader)
    report.add_breach(:operation, names_of(program, case))
    report.add(3, "now {problem}")
    for place in places {
      report.add(3, readings.get_or_insert_by(place, () => reading(program, data, place)))
    }
  }

  for case in mended(before, after) { report.add(2, "mended: {case.name(program.conditions)}") }
  after
}

spec fn is_to_blame(program: Program, meeting: Meeting, case: Case) -> Bool {
  broken_in(program, meeting.merged).has(case)
    and every side in meeting.sides { not is_broken(case, broken_in(program, side.data)) }
}

// `receivers` has the name of each network that got the merged data, and what was broken there.
pub fn report_meeting(
  edit report: Report,
  program: Program,
  meeting: Meeting,
  receivers: [(Text, Set<Case>)],
) {
  // The merge is blamed for just the cases that fail after it, and held on each of its sides.
  claim before report_culprit(_, _, _, case, _) { is_to_blame(program, meeting, case) }
  claim every case in broken_in(program, meeting.merged) {
    if is_to_blame(program, meeting, case) { report_culprit(case: case) called }
  }

  // Whoever is to blame, the story has gone wrong if a case held at a receiver and now fails there.
  claim report.has_problems() or every receiver in receivers {
    nothing_broke(receiver.1, broken_in(program, meeting.merged))
  }

  after = broken_in(program, meeting.merged)
  culprits = broken_by_merging(meeting.sides.map(side => broken_in(program, side.data)), after)
  if not culprits.is_empty() {
    var evidence = Evidence {
      reader: Reader { data: meeting.merged, state: program.state },
      causes: Causes(program.state, meeting),
    }

    for case in culprits {
      report_culprit(edit report, program, meeting, case, edit evidence)
    }
  }

  inherited = after.difference(Set.of(culprits))
  for (name, before) in receivers {
    invariant culprits.is_empty() or report.has_problems()

    report_spread(edit report, program, name, before, inherited)
    for case in mended(before, after) {
      report.add(2, "mended at {name}: {case.name(program.conditions)}")
    }
  }
}

// `inherited` has the cases that some side had already broken.
fn report_spread(
  edit report: Report,
  program: Program,
  sites: Str,
  before: Set<Case>,
  inherited: Set<Case>,
) {
  claim report.has_problems()
    or (not (old report).has_problems() and nothing_broke(before, inherited))

  for case in newly_broken(before, inherited) { report.add_spread(sites, names_of(program, case)) }
}

// A condition may be false of empty data, but no story ends well with one broken at any site.
// `unmended` has the cases that have been broken at each site all along.
pub fn report_leftovers(edit report: Report, program: Program, unmended: [Set<Case>]) {
  var leftovers = Set<Case>()
  for cases in unmended { leftovers.add_all(cases) }
  for case in leftovers { report.add_breach(:start, names_of(program, case)) }
}

// What the cases that one merge broke may have in common, so that it's only worked out once.
type Evidence { reader: Reader, causes: Causes, comparisons: Map<Place, List<Text>> = Map() }

fn report_culprit(
  edit report: Report,
  program: Program,
  meeting: Meeting,
  case: Case,
  edit evidence: Evidence,
) {
  claim report.has_problems()

  Diagnosis { problem, places, sources, lookups } =
    case.diagnose(program.conditions, edit evidence.reader)
  report.add_breach(:merging, names_of(program, case))
  report.add(3, "it held {listed(meeting.sides.map(side => "at {side.name}"))}, but now {problem}")
  for place in places {
    lines = evidence.comparisons.get_or_insert_by(place, () => comparison(program, meeting, place))
    for line in lines { report.add(3, line) }
  }

  for (place, member) in sources {
    for side in meeting.sides {
      if view.of(side.data, program.state, place).has(member) { continue }
      report.add(3, "{member} wasn't in {program.state.name_of(place)} at {side.name}")
    }
  }

  report.add(3, "caused by {calls(program, evidence.causes.behind(lookups))}")
}

// What a place holds after a merge, and under that, what it held on each side if any differed.
fn comparison(program: Program, meeting: Meeting, place: Place) -> List<Text> {
  var lines: List<Text> = [reading(program, meeting.merged, place)]
  merged = summary(program, meeting.merged, place)
  if meeting.sides.all(side => summary(program, side.data, place) == merged) { return lines }
  for side in meeting.sides {
    lines.push("  was {summary(program, side.data, place)} at {side.name}")
  }

  lines
}
