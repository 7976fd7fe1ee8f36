// Random conditions, and the cases of them that a copy breaks.
import random
import ./data { Data, total_of }
import ./schema { Kind, Route, Schema }

pub type Term = constant(Int) | variable(Int) | register(List<Term>)

pub type Members = stored(List<Term>) | listed(List<Term>)

pub type Test =
  | all(Members, Test)
  | any(Members, Test)
  | either(Test, Test)
  | total_at_most(List<Term>, Int)
  | size_at_most(List<Term>, Int)
  | lacks(List<Term>, Term)
  | differs(Term, Term)

fn random_term(edit rng: random.Rng, schema: Schema, variables: Int) -> Term {
  if variables > 0 and rng.chance(0.4) { return :variable(rng.below(variables)) }
  if rng.chance(0.4) { :register([:constant(0)]) } else { :constant(schema.random_value(edit rng)) }
}

fn quantified(edit rng: random.Rng, members: Members, body: Test) -> Test {
  if rng.chance(0.75) { :all(members, body) } else { :any(members, body) }
}

// Makes up a test of something in the part at `address`.
pub fn random_test(
  edit rng: random.Rng,
  schema: Schema,
  kind: Kind,
  address: List<Term>,
  variables: Int,
) -> Test {
  term = random_term(edit rng, schema, variables)
  variable: Term = :variable(variables)
  match (kind, rng.below(8)) {
    (:counter, _) => :total_at_most(address, 1 + rng.below(2))
    (:record(_), 0) => {
      first = random_test(edit rng, schema, kind, address, variables)
      :either(first, random_test(edit rng, schema, kind, address, variables))
    }
    (:record(_), 1) => quantified(
      edit rng,
      :listed([term, random_term(edit rng, schema, variables)]),
      random_test(edit rng, schema, kind, address, variables + 1),
    )
    (:record(fields), _) => {
      at = rng.below(fields.size)
      random_test(edit rng, schema, fields[at], copy address + [:constant(at)], variables)
    }
    (:map(entry, _), 0..=3) => quantified(
      edit rng,
      :stored(address),
      random_test(edit rng, schema, entry, copy address + [variable], variables + 1),
    )
    (:map(entry, _), 4 | 5) =>
      random_test(edit rng, schema, entry, copy address + [term], variables)
    (:register(_), 0 | 1) => quantified(
      edit rng,
      :listed(if rng.chance(0.5) { [:register(address)] } else { [term, :register(address)] }),
      random_test(edit rng, schema, schema.state, [], variables + 1),
    )
    (:register(_) | :set(_), 2..=4) =>
      quantified(edit rng, :stored(address), :differs(variable, term))
    (_, 6) => :lacks(address, term)
    else => :size_at_most(address, 1)
  }
}

fn address_source(schema: Schema, address: [Term]) -> Text {
  var text = "", kind: Kind? = schema.state
  for term in address {
    if kind is some(:record(_)) and term is :constant(at) {
      text.add(if text.is_empty() { "f{at}" } else { ".f{at}" })
      kind = kind?.part(at)
    } else {
      text.add("[{term.source(schema)}]")
      kind = kind?.part(0)
    }
  }

  text
}

fn Term.source(self, schema: Schema) -> Text {
  match self {
    :constant(value) => schema.literals[value]
    :variable(at) => "v{at}"
    :register(address) => address_source(schema, address)
  }
}

pub fn Test.source(self, schema: Schema, variables: Int = 0) -> Text {
  match self {
    :all(members, body) | :any(members, body) => {
      collection = match members {
        :stored(address) => address_source(schema, address)
        :listed(terms) => "\{{terms.map(term => term.source(schema)).join(", ")}}"
      }

      word = if self is :all(_, _) { "all" } else { "any" }
      "{word}(v{variables} in {collection}: {body.source(schema, variables + 1)})"
    }
    :either(first, second) =>
      "({first.source(schema, variables)} or {second.source(schema, variables)})"
    :total_at_most(address, limit) => "{address_source(schema, address)} <= {limit}"
    :size_at_most(address, limit) => "size({address_source(schema, address)}) <= {limit}"
    :lacks(address, term) => "{term.source(schema)} not in {address_source(schema, address)}"
    :differs(left, right) => "{left.source(schema)} != {right.source(schema)}"
  }
}

// The smallest thing that a test can ask: a counter's total, or whether a collection has a member.
pub data Question { route: Route, member: Int? }

// One case of a condition. `reads` has all that was read to reach it and to test it, `sources` has
// the stored collections that its members came from, and `asked` has all that its failure rests on.
pub data Trial {
  condition: Int,
  members: List<Int> = [],
  reads: Set<Route> = Set(),
  sources: List<(Route, Int)> = [],
  asked: List<Question> = [],
}

// The functions below return none if there's no answer.
fn Trial.route(edit self, data: Data, address: [Term]) -> Route? {
  var route = Route()
  for term in address { route.push(try @value(data, term)) }
  route
}

fn Trial.read(edit self, data: Data, address: [Term]) -> Route? {
  route = try @route(data, address)
  @reads.add(route)
  route
}

// To list a collection is to ask about every value that there is.
fn Trial.list(edit self, data: Data, address: [Term]) -> List<Int>? {
  route = try @read(data, address)
  for member in 0..data.schema.literals.size { @asked.push(Question { route, member }) }
  data.members(route)
}

fn Trial.value(edit self, data: Data, term: Term) -> Int? {
  match term {
    :constant(value) => value
    :variable(at) => @members[at]
    :register(address) => if (try @list(data, address)) is [value] { value } else { none }
  }
}

// The members of a written list, in order and without repeats.
fn Trial.values(edit self, data: Data, terms: [Term]) -> List<Int>? {
  var found = Set<Int>()
  for term in terms { found.add(try @value(data, term)) }
  found.keys().sorted()
}

fn Trial.holds(edit self, data: Data, test: Test) -> Bool? {
  match test {
    :all(members, body) | :any(members, body) => {
      values = match members {
        :stored(address) => try @list(data, address)
        :listed(terms) => try @values(data, terms)
      }

      // One member that passes settles an `any`, and one that fails settles an `all`.
      settling = test is :any(_, _)
      var answers = List<Bool?>()
      for value in values {
        @members.push(value)
        answers.push(@holds(data, body))
        _ = @members.pop()
        if answers.has(settling) { return settling }
      }

      if answers.has(none) { none } else { not settling }
    }
    :either(first, second) => (try @holds(data, first)) or (try @holds(data, second))
    :total_at_most(address, limit) => {
      route = try @read(data, address)
      @asked.push(Question { route, member: none })
      total_of(data.under(route)) <= limit
    }
    :size_at_most(address, limit) => (try @list(data, address)).size <= limit
    :lacks(address, term) => {
      value = try @value(data, term)
      route = try @read(data, address)
      @asked.push(Question { route, member: value })
      not data.members(route).has(value)
    }
    :differs(left, right) => (try @value(data, left)) != (try @value(data, right))
  }
}

pub fn Test.answer(self, data: Data) -> Bool? {
  var trial = Trial { condition: 0 }
  trial.holds(data, self)
}

fn broken_in(take trial: Trial, data: Data, test: Test) -> List<Trial> {
  match test {
    :all(:listed(terms), body) if not terms.any(term => term is :register(_)) => {
      values = trial.values(data, terms) else panic("only a register can lack an answer")
      values.flat_map(value => {
        var inner = copy trial
        inner.members.push(value)
        broken_in(inner, data, body)
      })
    }
    :all(:stored(address), body) => {
      route = trial.route(data, address) else return [trial]
      data.members(route).flat_map(member => {
        var inner = copy trial
        inner.members.push(member)
        inner.sources.push((route, member))
        inner.asked.push(Question { route, member })
        broken_in(inner, data, body)
      })
    }
    else => if trial.holds(data, test) == true { [] } else { [trial] }
  }
}

// Returns whether a copy passes `test` for the members that this case names, or doesn't store one
// of them. A written list that lacks the member is no excuse. This compares no cases.
pub fn Trial.is_true_in(self, data: Data, test: Test, depth: Int = 0) -> Bool {
  var outer = Trial { condition: @condition, members: copy @members[..depth] }
  if depth == @members.size { return outer.holds(data, test) == true }
  :all(members, body) = test else panic("each member comes from an `all`")
  found = match members {
    :stored(address) => outer.list(data, address)
    :listed(terms) => outer.values(data, terms)
  }

  values = found else return false
  if not values.has(@members[depth]) { return members is :stored(_) }
  @is_true_in(data, body, depth + 1)
}

pub fn broken(conditions: [Test], data: Data) -> List<Trial> {
  List
    .filled_by(conditions.size, at => broken_in(Trial { condition: at }, data, conditions[at]))
    .flatten()
}

// Returns whether this case held in a copy that breaks those ones.
pub fn Trial.held(self, failures: [Trial]) -> Bool {
  not failures.any(other => {
    other.condition == @condition
      and (other.members.starts_with(@members) or @members.starts_with(other.members))
  })
}

pub fn Trial.name(self, schema: Schema) -> Text {
  bindings = List.filled_by(@members.size, at => "v{at} = {schema.literals[@members[at]]}")
  "\"c{@condition}\"{if bindings.is_empty() { "" } else { " for " }}{bindings.join(", ")}"
}
