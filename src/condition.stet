// Business conditions: where they fail, and whether a merge is to blame.
import ./budget { Budget, entry_weight, weight }
import ./evaluate { Lookup, Reader }
import ./expression { Collection, Expression }
import ./merge/value { Place, Value }

pub data Condition { name: Text, test: Expression }

// A condition that begins with `all` has a case for each member, so that one activity that's
// already overbooked doesn't hide the next. `condition` is its position in the program.
pub data Case { condition: Size, members: List<Value> }

pub fn broken_cases(conditions: [Condition], edit reader: Reader) -> Set<Case> {
  var broken = Set<Case>()
  for index, condition in conditions { add_broken(edit broken, index, condition.test, edit reader) }
  broken
}

// Returns the collection and the body of an `all` that has a case for each member. One over a
// written list that reads data is judged as a whole, since its members change with the data, and so
// don't say which case in one copy is which in another.
fn by_member(test: Expression) -> (read Collection, read Expression)? {
  :quantified(:all, _, collection, body) = test else return none
  if collection is :listed(_, _) and collection.reads_data() { none } else { (collection, body) }
}

// The reader's variables are the members of the case that `test` is for.
fn add_broken(edit broken: Set<Case>, condition: Size, test: Expression, edit reader: Reader) {
  (collection, body) = by_member(test) else {
    if reader.problem_with(test) is not none { add_case(edit broken, condition, edit reader) }
    return
  }

  members = reader.items(collection) catch _ {
    return add_case(edit broken, condition, edit reader)
  }

  for member in members.value {
    reader.locals.push(member)
    add_broken(edit broken, condition, body, edit reader)
    _ = reader.locals.pop()
  }
}

fn add_case(edit broken: Set<Case>, condition: Size, edit reader: Reader) {
  reader.budget.record(entry_weight + weight(reader.locals))
  broken.add(Case { condition, members: reader.locals })
}

// A case fails if it's broken itself, if an `all` that it's inside has no answer, or if it's an
// `all` with a broken case inside it.
pub spec fn is_broken(case: Case, broken: Set<Case>) -> Bool {
  any other in broken {
    other.condition == case.condition
      and every at in 0..min(case.members.size, other.members.size) {
        case.members[at] == other.members[at]
      }
  }
}

spec fn Case.is_inside(self, outer: Case) -> Bool {
  @condition == outer.condition
    and outer.members.size < @members.size
    and @members.starts_with(outer.members)
}

// The cases of the `all`s that this one is inside.
fn Case.outer_cases(self) -> List<Case> {
  claim every outer: Case { result.has(outer) == @is_inside(outer) }

  List.filled_by(@members.size, depth => Case { ..self, members: copy @members[..depth] })
}

// Broken cases, and those that they're inside, so that asking about one doesn't go through them
// all.
type Failures { broken: read Set<Case>, around: Set<Case> }
  claim every outer: Case {
    @around.has(outer) == any case in @broken { case.is_inside(outer) }
  }

fn Failures.new(broken: Set<Case>) -> Failures {
  claim identical(result.broken, broken)

  var around = Set<Case>()
  for case in broken { around.extend(case.outer_cases()) }
  Failures { broken, around }
}

fn Failures.has(self, case: Case) -> Bool {
  claim result == is_broken(case, @broken)

  @broken.has(case) or @around.has(case) or case.outer_cases().any(outer => @broken.has(outer))
}

pub fn newly_broken(before: Set<Case>, after: Set<Case>) -> List<Case> {
  claim every case: Case {
    result.has(case) == (after.has(case) and not is_broken(case, before))
  }

  var budget = Budget.unlimited()
  newly_broken_within(before, after, edit budget)
}

// The same, with a unit of work recorded for each case that it goes through.
pub fn newly_broken_within(before: Set<Case>, after: Set<Case>, edit budget: Budget) -> List<Case> {
  claim every case: Case {
    result.has(case) == (after.has(case) and not is_broken(case, before))
  }

  // Most steps break nothing, and a search asks this of every one.
  budget.record(after.size)
  if before.has_all(after) { return [] }

  budget.record(before.size)
  failures = Failures(before)
  after.keys().filter(case => not failures.has(case))
}

pub fn mended(before: Set<Case>, after: Set<Case>) -> List<Case> {
  claim every case: Case {
    result.has(case) == (before.has(case) and not is_broken(case, after))
  }

  newly_broken(after, before)
}

pub fn still_broken(before: Set<Case>, after: Set<Case>) -> Set<Case> {
  claim every case: Case {
    result.has(case) == (after.has(case) and is_broken(case, before))
  }

  failures = Failures(before)
  Set.of(after.keys().filter(case => failures.has(case)))
}

// The cases that held on every side of a merge, and don't hold after it.
pub fn broken_by_merging(sides: [Set<Case>], merged: Set<Case>) -> List<Case> {
  claim every case: Case {
    result.has(case) == (merged.has(case) and every side in sides { not is_broken(case, side) })
  }

  failures = sides.map(side => Failures(side))
  merged.keys().filter(case => not failures.any(side => side.has(case)))
}

// Returns the variable and the collection that each member comes from, and the test inside them.
fn Case.parts(self, conditions: [Condition]) -> (List<(Str, read Collection)>, read Expression) {
  from conditions

  var alls = List<(Str, read Collection)>(), test: read Expression = conditions[@condition].test
  for _ in @members {
    :quantified(_, binding, collection, body) = test else panic("each member comes from an `all`")
    alls.push((binding.variable, collection))
    test = body
  }

  (alls, test)
}

// As in `"no overbooking" for name = "Yoga"`.
pub fn Case.name(self, conditions: [Condition]) -> Text {
  (alls, _) = @parts(conditions)
  title = "{Value.text(conditions[@condition].name)}"
  bindings = List.filled_by(alls.size, at => "{alls[at].0} = {@members[at]}")
  if bindings.is_empty() { title } else { "{title} for {bindings.join(", ")}" }
}

// `places` are those that were read to find the members and to run the test, and `sources` has the
// stored collection that each member was found in. `lookups` has what was asked of them all.
pub data Diagnosis {
  problem: Text,
  places: List<Place>,
  sources: List<(Place, Value)>,
  lookups: List<Lookup>,
}

// The case has to be broken in the reader's data. One reader can serve for many cases.
pub fn Case.diagnose(self, conditions: [Condition], edit reader: Reader) -> Diagnosis {
  (alls, test) = @parts(conditions)
  var sources = List<(Place, Value)>()
  reader.locals = []
  reader.start_keeping_reads()
  for at, (_, collection) in alls {
    if collection is :stored(address) {
      place = reader.place(address) catch _ { panic("the member was found here") }
      sources.push((place, @members[at]))
    }

    reader.locals.push(@members[at])
  }

  problem = reader.problem_with(test) else panic("this case is broken")

  // A case also holds in a copy that doesn't have its member, so its failure rests on that too.
  lookups = reader.lookups() + sources.map(((place, member)) => Lookup { place, member })
  Diagnosis { problem, places: reader.places_read(), sources, lookups }
}
