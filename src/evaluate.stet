// Works out expressions against one copy's data.
import ./budget { Budget, Spender }
import ./expression { Binding, Collection, Expression, NoAnswer, Operator, Quantifier }
import ./memo { Answer, Memo, Question }
import ./merge/store { Store }
import ./merge/value { Place, Value, as_set, set_text }
import ./shape { Shape }
import ./view

// A place that was read. With a `member`, all that was asked is whether that one is in it.
pub data Lookup { place: Place, member: Value? = none }

// If `reads` is a Set, every lookup is added to it. Once the budget has run out, nothing has an
// answer, so whoever gave it one has to check it before trusting what was read.
pub data Reader {
  data: read Store,
  state: read Shape,
  locals: List<Value> = [],
  here: Str = "",
  reads: Set<Lookup>? = none,
  budget: Budget = Budget.unlimited(),
  memo: Memo = Memo(),
}

pub Reader is Spender {
  fn swap_budget(edit self, edit other: Budget) { swap(edit @budget, edit other) }
}

pub fn Reader.value(edit self, expression: Expression) -> Value {
  @budget.spend(1) catch _ { fail NoAnswer { reason: "it takes too much work" } }
  match expression {
    :literal(value) => value
    :local(index) => @locals[index]
    :here => :text(@here)
    :stored(address) => @stored_value(@place(address))
    :inverse(test) => :bool(not @holds(test))
    :chain(first, rest) => @chain(first, rest)
    :has(collection, member) => :bool(@has(collection, @value(member)))
    :size(collection) => :int(@items(collection).size)
    :same(left, right) => @are_same(left, right)
    :quantified(quantifier, binding, collection, body) =>
      @quantified(quantifier, binding, collection, body)
  }
}

fn Reader.holds(edit self, test: Expression) -> Bool {
  :bool(holds) = @value(test) else panic("the parser checked that this is a bool")
  holds
}

// Returns why `test` doesn't hold, or none if it does. One that has no answer doesn't hold.
pub fn Reader.problem_with(edit self, test: Expression) -> Text? {
  holds = @holds(test) catch e { return e.reason }
  if holds { none } else { "it's false" }
}

// From here on, `lookups` has all that's read, and nothing that was read before.
pub fn Reader.start_keeping_reads(edit self) {
  @reads = Set()
  @memo.forget_answers()
}

pub fn Reader.lookups(self) -> List<Lookup> {
  (@reads else panic("this Reader has started keeping its reads")).keys()
}

pub fn Reader.places_read(self) -> List<Place> {
  Set.of(@lookups().map(lookup => lookup.place)).keys()
}

pub fn as_number(value: Value) -> Int {
  :int(number) = value else panic("the parser checked that this is an int")
  number
}

pub fn Reader.place(edit self, address: [Expression]) -> Place {
  address.map(key => @value(key).key())
}

// A collection's items, in order of value.
pub fn Reader.items(edit self, collection: Collection) -> Frozen<List<Value>> {
  match collection {
    :stored(address) => @stored_members(@place(address))
    :listed(expressions, repeats) => {
      values = expressions.map(expression => @value(expression))
      Frozen.of(match repeats {
        :kept => values.sorted_by(value => value.key())
        :dropped => as_set(values)
      })
    }
  }
}

fn Reader.stored_members(edit self, place: Place) -> Frozen<List<Value>> {
  @note_read(place)
  @memo.members_at(@data, @state, place, edit @budget)
}

fn Reader.stored_total(edit self, place: Place) -> i128 {
  @note_read(place)
  @memo.total_at(@data, @state, place, edit @budget)
}

fn Reader.are_same(edit self, left: Collection, right: Collection) -> Value {
  :stored(left_address) = left else return :bool(@items(left) == @items(right))
  :stored(right_address) = right else return :bool(@items(left) == @items(right))
  left_place = @place(left_address)
  left_members = @stored_members(left_place)
  right_place = @place(right_address)
  right_members = @stored_members(right_place)
  @recall(:same(left_place, right_place), (edit reader) => {
    reader.budget.record(min(left_members.size, right_members.size))
    :bool(left_members == right_members)
  })
}

// Works out the answer to `question`, unless it's already known.
fn Reader.recall(
  edit self,
  question: Question,
  work_out: fn(edit Reader) -> Value fails NoAnswer,
) -> Value {
  if @memo.answer_to(question) is some(known) { return known.value() }
  before = @budget
  answer = Answer.given(work_out(edit self)) catch e { Answer.lacking(e) }
  @memo.offer(question, answer, @budget.spent_since(before), @data)
  answer.value()
}

fn Reader.has(edit self, collection: Collection, member: Value) -> Bool {
  :stored(address) = collection else return @items(collection).has(member)
  place = @place(address)
  @note_read(place, member)
  view.of(@data, @state, place).has(member)
}

fn Reader.note_read(edit self, place: Place, member: Value? = none) {
  if edit @reads is some(reads) { reads.add(Lookup { place, member }) }
}

fn Reader.stored_value(edit self, place: Place) -> Value {
  if @state.at(place) is :counter {
    total = Int.of(@stored_total(place))
      else fail NoAnswer { reason: "{@state.name_of(place)} doesn't fit in 64 bits" }
    return :int(total)
  }

  match @stored_members(place).value {
    [value] => value
    [] => fail NoAnswer { reason: "{@state.name_of(place)} has no value" }
    values => fail NoAnswer {
      reason: "{@state.name_of(place)} has the competing values {set_text(values)}",
    }
  }
}

fn Reader.chain(edit self, first: Expression, rest: [(Operator, Expression)]) -> Value {
  var left = @value(first)
  for (operator, operand) in rest {
    if (operator, left) is (:either, :bool(true)) | (:both, :bool(false)) { break }
    left = operate(left, operator, @value(operand))
  }

  left
}

// For `and` and `or`, the left side has already failed to settle the answer.
fn operate(left: Value, operator: Operator, right: Value) -> Value {
  number = match operator {
    :either | :both => return right
    :equal => return :bool(left == right)
    :unequal => return :bool(left != right)
    :less => return :bool(left.key() < right.key())
    :at_most => return :bool(left.key() <= right.key())
    :greater => return :bool(left.key() > right.key())
    :at_least => return :bool(left.key() >= right.key())
    :plus => as_number(left).checked_add(as_number(right))
    :minus => as_number(left).checked_sub(as_number(right))
    :times => as_number(left).checked_mul(as_number(right))
    :divided => as_number(left).checked_div(as_number(right))
  }

  if number is some(exact) { return :int(exact) }
  problem = if right is :int(0) { "divides by zero" } else { "doesn't fit in 64 bits" }
  fail NoAnswer { reason: "{left} {operator.symbol} {right} {problem}" }
}

fn Reader.quantified(
  edit self,
  quantifier: Quantifier,
  binding: Binding,
  collection: Collection,
  body: Expression,
) -> Value {
  :stored(address) = collection else return @quantify(quantifier, @items(collection).value, body)
  place = @place(address)
  members = @stored_members(place)
  question: Question = :quantified(binding.id, place, binding.uses.map(index => @locals[index]))
  @recall(question, (edit reader) => reader.quantify(quantifier, members.value, body))
}

fn Reader.quantify(edit self, quantifier: Quantifier, members: [Value], body: Expression) -> Value {
  match quantifier {
    :all => :bool(not @some_member_gives(false, members, body))
    :any => :bool(@some_member_gives(true, members, body))
    :count => :int(members.count(member => @value_for(member, body) is :bool(true)))
    :sum => {
      var total: i128 = 0
      for member in members { total += as_number(@value_for(member, body)) }
      :int(Int.of(total) else fail NoAnswer { reason: "the sum {total} doesn't fit in 64 bits" })
    }
  }
}

// A member with no answer only matters if no other gives `wanted`. Then the first one's is the
// reason.
fn Reader.some_member_gives(edit self, wanted: Bool, members: [Value], test: Expression) -> Bool {
  var unanswered: NoAnswer? = none
  for member in members {
    value = @value_for(member, test) catch e {
      if unanswered is none { unanswered = e }
      continue
    }

    if value == :bool(wanted) { return true }
  }

  if unanswered is some(first) { fail first }
  false
}

// The variable goes even if there's no answer, since the next member may still be tried.
fn Reader.value_for(edit self, member: Value, body: Expression) -> Value {
  @locals.push(member)
  value = @value(body) catch e {
    _ = @locals.pop()
    fail e
  }

  _ = @locals.pop()
  value
}
