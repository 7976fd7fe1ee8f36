// Business conditions: where they fail, and whether a merge is to blame.
import ./evaluate { Reader }
import ./expression { Expression }
import ./merge/store { Store }
import ./merge/value { Place, Value }
import ./shape { Shape }

pub data Condition { name: Text, test: Expression }

// A condition that begins with `all` has a case for each member, so that one activity that's
// already overbooked doesn't hide the next. `condition` is its position in the program.
pub data Case { condition: Size, members: List<Value> }

pub fn broken_cases(conditions: [Condition], state: Shape, data: Store) -> Set<Case> {
  var broken = Set<Case>()
  for index, condition in conditions {
    add_broken(edit broken, Case { condition: index, members: [] }, condition.test, state, data)
  }

  broken
}

fn add_broken(
  edit broken: Set<Case>,
  take case: Case,
  test: Expression,
  state: Shape,
  data: Store,
) {
  var reader = Reader { data, state, locals: case.members }
  :quantified(:all, _, collection, body) = test else {
    if reader.problem_with(test) is not none { broken.add(case) }
    return
  }

  members = reader.members(collection) catch _ {
    broken.add(case)
    return
  }

  for member in members {
    add_broken(
      edit broken,
      Case { ..case, members: copy case.members + [member] },
      body,
      state,
      data,
    )
  }
}

// A case also fails if an `all` that it's inside has no answer.
pub spec fn is_broken(case: Case, broken: Set<Case>) -> Bool {
  any size in 0..=case.members.size {
    broken.has(Case { condition: case.condition, members: case.members[..size] })
  }
}

pub fn Case.fails_among(self, broken: Set<Case>) -> Bool {
  claim result == is_broken(self, broken)

  for size in 0..@members.size + 1 {
    if broken.has(Case { condition: @condition, members: copy @members[..size] }) { return true }
  }

  false
}

pub fn newly_broken(before: Set<Case>, after: Set<Case>) -> List<Case> {
  after.keys().filter(case => not case.fails_among(before))
}

// An `all` that gains an answer isn't mended if a case inside it is broken.
pub fn mended(before: Set<Case>, after: Set<Case>) -> List<Case> {
  before.keys().filter(case => {
    not case.fails_among(after)
      and not after.any(
        other => other.condition == case.condition and other.members.starts_with(case.members)
      )
  })
}

// The cases that held on every side of a merge, and don't hold after it.
pub fn broken_by_merging(sides: [Set<Case>], merged: Set<Case>) -> List<Case> {
  claim every case: Case {
    result.has(case) == (merged.has(case) and every side in sides { not is_broken(case, side) })
  }

  merged.keys().filter(case => not sides.any(side => case.fails_among(side)))
}

// Returns the names that a case's members go by, and the test that's applied to them.
fn Case.parts(self, conditions: [Condition]) -> (List<Text>, read Expression) {
  from conditions

  var names = List<Text>(), test: read Expression = conditions[@condition].test
  for _ in @members {
    :quantified(_, name, _, body) = test else panic("each member comes from an `all`")
    names.push(name)
    test = body
  }

  (names, test)
}

// As in `"no overbooking" for name = "Yoga"`.
pub fn Case.name(self, conditions: [Condition]) -> Text {
  (names, _) = @parts(conditions)
  title = "{Value.text(conditions[@condition].name)}"
  bindings = List.filled_by(names.size, at => "{names[at]} = {@members[at]}")
  if bindings.is_empty() { title } else { "{title} for {bindings.join(", ")}" }
}

// Returns why a case fails in this data, and the places that it read on the way.
pub fn Case.diagnose(
  self,
  conditions: [Condition],
  state: Shape,
  data: Store,
) -> (Text, List<Place>) {
  var reader = Reader { data, state, locals: @members, reads: Set() }
  problem = reader.problem_with(@parts(conditions).1) else panic("this case is broken")
  (problem, reader.places_read())
}
