// Random conditions, and the cases of them that a copy breaks.
import random
import ./data { Data, total_of }
import ./schema { Kind, Route, Schema }

pub type Term = constant(Int) | variable(Int) | register(List<Term>)

pub type Members = stored(List<Term>) | just(Term)

pub type Test =
  | all(Members, Test)
  | any(Members, Test)
  | either(Test, Test)
  | total_at_most(List<Term>, Int)
  | size_at_most(List<Term>, Int)
  | lacks(List<Term>, Term)
  | differs(Term, Term)

fn random_term(edit rng: random.Rng, schema: Schema, variables: Int) -> Term {
  if variables > 0 and rng.chance(0.4) { return :variable(rng.below(variables)) }
  if rng.chance(0.4) { :register([:constant(0)]) } else { :constant(schema.random_value(edit rng)) }
}

fn quantified(edit rng: random.Rng, members: Members, body: Test) -> Test {
  if rng.chance(0.75) { :all(members, body) } else { :any(members, body) }
}

// Makes up a test of something in the part at `address`.
pub fn random_test(
  edit rng: random.Rng,
  schema: Schema,
  kind: Kind,
  address: List<Term>,
  variables: Int,
) -> Test {
  term = random_term(edit rng, schema, variables)
  variable: Term = :variable(variables)
  match (kind, rng.below(8)) {
    (:counter, _) => :total_at_most(address, 1 + rng.below(2))
    (:record(_), 0) => {
      first = random_test(edit rng, schema, kind, address, variables)
      :either(first, random_test(edit rng, schema, kind, address, variables))
    }
    (:record(fields), _) => {
      at = rng.below(fields.size)
      random_test(edit rng, schema, fields[at], copy address + [:constant(at)], variables)
    }
    (:map(entry, _), 0..=3) => quantified(
      edit rng,
      :stored(address),
      random_test(edit rng, schema, entry, copy address + [variable], variables + 1),
    )
    (:map(entry, _), 4 | 5) =>
      random_test(edit rng, schema, entry, copy address + [term], variables)
    (:register(_), 0 | 1) => quantified(
      edit rng,
      :just(:register(address)),
      random_test(edit rng, schema, schema.state, [], variables + 1),
    )
    (:register(_) | :set(_), 2..=4) =>
      quantified(edit rng, :stored(address), :differs(variable, term))
    (_, 6) => :lacks(address, term)
    else => :size_at_most(address, 1)
  }
}

fn address_source(schema: Schema, address: [Term]) -> Text {
  var text = "", kind: Kind? = schema.state
  for term in address {
    if kind is some(:record(_)) and term is :constant(at) {
      text.add(if text.is_empty() { "f{at}" } else { ".f{at}" })
      kind = kind?.part(at)
    } else {
      text.add("[{term.source(schema)}]")
      kind = kind?.part(0)
    }
  }

  text
}

fn Term.source(self, schema: Schema) -> Text {
  match self {
    :constant(value) => schema.literals[value]
    :variable(at) => "v{at}"
    :register(address) => address_source(schema, address)
  }
}

pub fn Test.source(self, schema: Schema, variables: Int = 0) -> Text {
  match self {
    :all(members, body) | :any(members, body) => {
      collection = match members {
        :stored(address) => address_source(schema, address)
        :just(term) => "\{{term.source(schema)}}"
      }

      word = if self is :all(_, _) { "all" } else { "any" }
      "{word}(v{variables} in {collection}: {body.source(schema, variables + 1)})"
    }
    :either(first, second) =>
      "({first.source(schema, variables)} or {second.source(schema, variables)})"
    :total_at_most(address, limit) => "{address_source(schema, address)} <= {limit}"
    :size_at_most(address, limit) => "size({address_source(schema, address)}) <= {limit}"
    :lacks(address, term) => "{term.source(schema)} not in {address_source(schema, address)}"
    :differs(left, right) => "{left.source(schema)} != {right.source(schema)}"
  }
}

// The smallest thing that a test can ask: a counter's total, or whether a collection has a member.
pub data Question { route: Route, member: Int? }

// One case of a condition. `reads` has all that was read to reach it and to test it, `sources` has
// the stored collections that its members came from, and `asked` has all that its failure rests on.
pub data Trial {
  condition: Int,
  members: List<Int> = [],
  reads: Set<Route> = Set(),
  sources: List<(Route, Int)> = [],
  asked: List<Question> = [],
}

// The functions below return none if there's no answer.
fn Trial.route(edit self, data: Data, address: [Term]) -> Route? {
  var route = Route()
  for term in address { route.push(try @value(data, term)) }
  route
}

fn Trial.read(edit self, data: Data, address: [Term]) -> Route? {
  route = try @route(data, address)
  @reads.add(route)
  route
}

// To list a collection is to ask about every value that there is.
fn Trial.list(edit self, data: Data, address: [Term]) -> List<Int>? {
  route = try @read(data, address)
  for member in 0..data.schema.literals.size { @asked.push(Question { route, member }) }
  data.members(route)
}

fn Trial.value(edit self, data: Data, term: Term) -> Int? {
  match term {
    :constant(value) => value
    :variable(at) => @members[at]
    :register(address) => if (try @list(data, address)) is [value] { value } else { none }
  }
}

fn Trial.holds(edit self, data: Data, test: Test) -> Bool? {
  match test {
    :all(members, body) | :any(members, body) => {
      values = match members {
        :stored(address) => try @list(data, address)
        :just(term) => [try @value(data, term)]
      }

      // One member that passes settles an `any`, and one that fails settles an `all`.
      settling = test is :any(_, _)
      var answers = List<Bool?>()
      for value in values {
        @members.push(value)
        answers.push(@holds(data, body))
        _ = @members.pop()
        if answers.has(settling) { return settling }
      }

      if answers.has(none) { none } else { not settling }
    }
    :either(first, second) => (try @holds(data, first)) or (try @holds(data, second))
    :total_at_most(address, limit) => {
      route = try @read(data, address)
      @asked.push(Question { route, member: none })
      total_of(data.under(route)) <= limit
    }
    :size_at_most(address, limit) => (try @list(data, address)).size <= limit
    :lacks(address, term) => {
      value = try @value(data, term)
      route = try @read(data, address)
      @asked.push(Question { route, member: value })
      not data.members(route).has(value)
    }
    :differs(left, right) => (try @value(data, left)) != (try @value(data, right))
  }
}

pub fn Test.answer(self, data: Data) -> Bool? {
  var trial = Trial { condition: 0 }
  trial.holds(data, self)
}

fn broken_in(take trial: Trial, data: Data, test: Test) -> List<Trial> {
  :all(members, body) = test else return if trial.holds(data, test) == true { [] } else { [trial] }
  match members {
    :just(term) => {
      value = trial.value(data, term) else return [trial]
      trial.members.push(value)
      broken_in(trial, data, body)
    }
    :stored(address) => {
      route = trial.route(data, address) else return [trial]
      data.members(route).flat_map(member => {
        var inner = copy trial
        inner.members.push(member)
        inner.sources.push((route, member))
        inner.asked.push(Question { route, member })
        broken_in(inner, data, body)
      })
    }
  }
}

pub fn broken(conditions: [Test], data: Data) -> List<Trial> {
  List
    .filled_by(conditions.size, at => broken_in(Trial { condition: at }, data, conditions[at]))
    .flatten()
}

// Returns whether this case held in a copy that breaks those ones.
pub fn Trial.held(self, failures: [Trial]) -> Bool {
  not failures.any(other => {
    other.condition == @condition
      and (other.members.starts_with(@members) or @members.starts_with(other.members))
  })
}

pub fn Trial.name(self, schema: Schema) -> Text {
  bindings = List.filled_by(@members.size, at => "v{at} = {schema.literals[@members[at]]}")
  "\"c{@condition}\"{if bindings.is_empty() { "" } else { " for " }}{bindings.join(", ")}"
}
