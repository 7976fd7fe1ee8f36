// Works out expressions against one copy's data.
import ./budget { Budget }
import ./expression { Collection, Expression, NoAnswer, Operator, Quantifier }
import ./memo { Answer, Memo, Question }
import ./merge/store { Store }
import ./merge/value { Place, Value, as_set, set_text }
import ./shape { Shape }
import ./view

// A place that was read. With a `member`, all that was asked is whether that one is in it.
pub data Lookup { place: Place, member: Value? = none }

// If `reads` is a Set, every lookup is added to it. Once the budget has run out, nothing has an
// answer, so whoever gave it one has to check it before trusting what was read.
pub data Reader {
  data: read Store,
  state: read Shape,
  locals: List<Value> = [],
  here: Str = "",
  reads: Set<Lookup>? = none,
  budget: Budget = Budget.unlimited(),
  memo: Memo = Memo(),
}

pub fn Reader.value(edit self, expression: Expression) -> Value {
  @budget.spend(1) catch _ { fail NoAnswer { reason: "it takes too much work" } }
  match expression {
    :literal(value) => value
    :local(index) => @locals[index]
    :here => :text(@here)
    :stored(address) => @stored_value(@place(address))
    :inverse(test) => :bool(not @holds(test))
    :chain(first, rest) => @chain(first, rest)
    :has(collection, member) => :bool(@has(collection, @value(member)))
    :size(collection) => :int(@listing(collection).items.size)
    :same(left, right) => @are_same(@listing(left), @listing(right))
    :quantified(quantifier, around, collection, body) => {
      listing = @listing(collection)
      place = listing.place else return @quantify(quantifier, listing, body)
      question: Question = :quantified(around.id, place, around.uses.map(index => @locals[index]))
      @recall(question, (edit reader) => reader.quantify(quantifier, listing, body))
    }
  }
}

fn Reader.holds(edit self, test: Expression) -> Bool {
  :bool(holds) = @value(test) else panic("the parser checked that this is a bool")
  holds
}

// Returns why `test` doesn't hold, or none if it does. One that has no answer doesn't hold.
pub fn Reader.problem_with(edit self, test: Expression) -> Text? {
  holds = @holds(test) catch e { return e.reason }
  if holds { none } else { "it's false" }
}

// From here on, `lookups` has all that's read, and nothing that was read before.
pub fn Reader.start_keeping_reads(edit self) {
  @reads = Set()
  @memo.forget_answers()
}

pub fn Reader.lookups(self) -> List<Lookup> {
  (@reads else panic("this Reader has started keeping its reads")).keys()
}

pub fn Reader.places_read(self) -> List<Place> {
  Set.of(@lookups().map(lookup => lookup.place)).keys()
}

pub fn as_number(value: Value) -> Int {
  :int(number) = value else panic("the parser checked that this is an int")
  number
}

pub fn Reader.place(edit self, address: [Expression]) -> Place {
  address.map(key => @value(key).key())
}

// A collection's items, in order. `place` is none for a written list, which has every item that's
// written, equal or not.
pub data Listing { place: Place?, items: Frozen<List<Value>> }

// In order, and without repeats.
pub fn Listing.members(self) -> Frozen<List<Value>> {
  if @place is none { Frozen.of(as_set(@items.value)) } else { @items }
}

pub fn Reader.listing(edit self, collection: Collection) -> Listing {
  match collection {
    :listed(items) => Listing {
      place: none,
      items: Frozen.of(items.map(item => @value(item)).sorted_by(value => value.key())),
    }
    :stored(address) => {
      place = @place(address)
      items = @stored_members(place)
      Listing { place, items }
    }
  }
}

fn Reader.stored_members(edit self, place: Place) -> Frozen<List<Value>> {
  @note_read(place)
  @memo.members_at(@data, @state, place, edit @budget)
}

fn Reader.stored_total(edit self, place: Place) -> i128 {
  @note_read(place)
  @memo.total_at(@data, @state, place, edit @budget)
}

fn Reader.are_same(edit self, left: Listing, right: Listing) -> Value {
  (some(a), some(b)) =
    (left.place, right.place) else return :bool(left.members() == right.members())

  @recall(:same(a, b), (edit reader) => {
    reader.budget.record(min(left.items.size, right.items.size))
    :bool(left.items == right.items)
  })
}

// Works out the answer to `question`, unless it's already known.
fn Reader.recall(
  edit self,
  question: Question,
  work_out: fn(edit Reader) -> Value fails NoAnswer,
) -> Value {
  if @memo.answer_to(question) is some(known) { return known.value() }
  before = @budget
  answer = Answer.given(work_out(edit self)) catch e { Answer.lacking(e) }
  @memo.offer(question, answer, @budget.spent_since(before), @data)
  answer.value()
}

fn Reader.has(edit self, collection: Collection, member: Value) -> Bool {
  :stored(address) = collection else return @listing(collection).items.has(member)
  place = @place(address)
  @note_read(place, member)
  view.of(@data, @state, place).has(member)
}

fn Reader.note_read(edit self, place: Place, member: Value? = none) {
  if edit @reads is some(reads) { reads.add(Lookup { place, member }) }
}

fn Reader.stored_value(edit self, place: Place) -> Value {
  if @state.at(place) is :counter {
    total = Int.of(@stored_total(place))
      else fail NoAnswer { reason: "{@state.name_of(place)} doesn't fit in 64 bits" }
    return :int(total)
  }

  match @stored_members(place).value {
    [value] => value
    [] => fail NoAnswer { reason: "{@state.name_of(place)} has no value" }
    values => fail NoAnswer {
      reason: "{@state.name_of(place)} has the competing values {set_text(values)}",
    }
  }
}

fn Reader.chain(edit self, first: Expression, rest: [(Operator, Expression)]) -> Value {
  var left = @value(first)
  for (operator, operand) in rest {
    if (operator, left) is (:either, :bool(true)) | (:both, :bool(false)) { break }
    left = operate(left, operator, @value(operand))
  }

  left
}

// For `and` and `or`, the left side has already failed to settle the answer.
fn operate(left: Value, operator: Operator, right: Value) -> Value {
  number = match operator {
    :either | :both => return right
    :equal => return :bool(left == right)
    :unequal => return :bool(left != right)
    :less => return :bool(left.key() < right.key())
    :at_most => return :bool(left.key() <= right.key())
    :greater => return :bool(left.key() > right.key())
    :at_least => return :bool(left.key() >= right.key())
    :plus => as_number(left).checked_add(as_number(right))
    :minus => as_number(left).checked_sub(as_number(right))
    :times => as_number(left).checked_mul(as_number(right))
    :divided => as_number(left).checked_div(as_number(right))
  }

  if number is some(exact) { return :int(exact) }
  problem = if right is :int(0) { "divides by zero" } else { "doesn't fit in 64 bits" }
  fail NoAnswer { reason: "{left} {operator.symbol} {right} {problem}" }
}

fn Reader.quantify(edit self, quantifier: Quantifier, listing: Listing, body: Expression) -> Value {
  // A repeat can't change what `all` or `any` gives, so they needn't try it.
  members = (if quantifier is :all | :any { listing.members() } else { listing.items }).value
  match quantifier {
    :all => :bool(not @some_member_gives(false, members, body))
    :any => :bool(@some_member_gives(true, members, body))
    :count => :int(members.count(member => @value_for(member, body) is :bool(true)))
    :sum => {
      var total: i128 = 0
      for member in members { total += as_number(@value_for(member, body)) }
      :int(Int.of(total) else fail NoAnswer { reason: "the sum {total} doesn't fit in 64 bits" })
    }
  }
}

// A member with no answer only matters if no other gives `wanted`. Then the first one's is the
// reason.
fn Reader.some_member_gives(edit self, wanted: Bool, members: [Value], test: Expression) -> Bool {
  var unanswered: NoAnswer? = none
  for member in members {
    value = @value_for(member, test) catch e {
      if unanswered is none { unanswered = e }
      continue
    }

    if value == :bool(wanted) { return true }
  }

  if unanswered is some(first) { fail first }
  false
}

// The variable goes even if there's no answer, since the next member may still be tried.
fn Reader.value_for(edit self, member: Value, body: Expression) -> Value {
  @locals.push(member)
  value = @value(body) catch e {
    _ = @locals.pop()
    fail e
  }

  _ = @locals.pop()
  value
}
