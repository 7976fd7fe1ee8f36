// Runs an operation at one site, and turns what it does into an update.
import ./budget { Budget, Spender, edit_weight, work_to_apply }
import ./evaluate { Reader, as_number }
import ./expression { Address, Collection, Expression, NoAnswer }
import ./memo { Memo }
import ./merge/change { Action }
import ./merge/inbox { Update }
import ./merge/replica { Draft }
import ./merge/value { Place, Scalar, Value }
import ./shape { Shape }
import ./view { View }

pub data Operation { name: Text, parameters: List<(Text, Scalar)>, body: List<Statement> }

// The address in an `add` or a `remove` ends with the member or the key.
pub type Statement =
  | demand(Expression, reason: Text)
  | bind(Expression)
  | adjust(Address, Expression)
  | write(Address, Expression)
  | add(Address)
  | remove(Address)
  | clear(Address)
  | branch(Expression, List<Statement>, List<Statement>)
  | repeat(Collection, List<Statement>)

// As in `book("Yoga", 2)`.
pub fn Operation.call_text(self, arguments: [Value]) -> Text {
  "{@name}({arguments.map(argument => "{argument}").join(", ")})"
}

pub data Refusal { reason: Text }

type Run {
  draft: Draft,
  state: read Shape,
  here: Str,
  locals: List<Value>,
  budget: Budget = Budget.unlimited(),
  // What's been worked out from the draft's data as it now stands.
  memo: Memo = Memo(),
}
  claim @state.governs(@draft.update.changes)

Run is Spender {
  fn swap_budget(edit self, edit other: Budget) { swap(edit @budget, edit other) }
}

// Only the draft is changed, so a refusal can't leave part of an operation behind. One that
// outruns its budget is refused too.
pub fn Operation.run(
  self,
  arguments: [Value],
  take draft: Draft,
  state: Shape,
  here: Str,
  edit budget: Budget,
) -> Update {
  proved require draft.update.changes.is_empty()
  claim if succeeds { result.origin == (old draft).update.origin }
  claim if succeeds { state.governs(result.changes) }

  var run = Run { draft, state, here, locals: arguments }
  budget.lend(edit run, (edit lent) => lent.block(@body)) catch e {
    fail match e {
      NoAnswer(unanswered) => Refusal { reason: unanswered.reason }
      Refusal(refusal) => refusal
    }
  }

  run.draft.update
}

fn Run.read<T: Owned>(edit self, question: fn(edit Reader) -> T fails NoAnswer) -> T {
  var reader = Reader {
    data: @draft.store,
    state: @state,
    locals: copy @locals,
    here: @here,
    memo: replace(edit @memo, Memo()),
  }

  answer = @budget.lend(edit reader, question)
  @memo = take reader.memo
  answer
}

fn Run.value(edit self, expression: Expression) -> Value {
  @read((edit reader) => reader.value(expression))
}

fn Run.place(edit self, address: Address) -> Place { @read((edit reader) => reader.place(address)) }

fn Run.items(edit self, collection: Collection) -> Frozen<List<Value>> {
  @read((edit reader) => reader.items(collection))
}

fn Run.block(edit self, statements: [Statement]) {
  claim @draft.update.origin == old @draft.update.origin, identical(@state, old @state)
  claim @draft.update.changes.starts_with(old @draft.update.changes)

  outer_locals = @locals.size
  for statement in statements { @statement(statement) }
  @locals.truncate(outer_locals)
}

fn Run.statement(edit self, statement: Statement) {
  claim @draft.update.origin == old @draft.update.origin, identical(@state, old @state)
  claim @draft.update.changes.starts_with(old @draft.update.changes)

  match statement {
    :demand(test, reason) => if @value(test) is :bool(false) { fail Refusal { reason } }
    :bind(expression) => @locals.push(@value(expression))
    :adjust(address, amount) => @put(@place(address), :adjust(as_number(@value(amount))))
    :write(address, value) => @put(@place(address), :write(@value(value)))
    :add(address) => @put(@place(address), :add)
    :remove(address) => {
      place = @place(address)
      @make(place, :remove(@state.bias_for(place)))
    }
    :clear(address) => @clear(@place(address))
    :branch(test, then, otherwise) =>
      @block(if @value(test) is :bool(true) { then } else { otherwise })
    :repeat(collection, body) => for item in @items(collection).value {
      @locals.push(item)
      @block(body)
      _ = @locals.pop()
    }
  }
}

// First adds any map entries that `place` is in and that are missing, so that they stay when their
// contents are removed.
fn Run.put(edit self, place: Place, action: Action) {
  proved require action is not :remove(_)

  enclosing = if action is :add { place.size - 1 } else { place.size }
  for depth in 0..enclosing {
    entry = place[..=depth]
    if @state.at(place[..depth]) is :map(_, _, _)
        and view.under(@draft.store.standing, entry).is_empty() {
      @make(copy entry, :add)
    }
  }

  @make(place, action)
}

// Unlike `put`, this adds no missing entry.
fn Run.clear(edit self, place: Place) {
  // The operation now reads a counter here as 0, and a register as having no value.
  claim every shape: Shape {
    part = View { shape, changes: view.under(@draft.store.standing, place), depth: place.size }
    if shape is :register(_, _) { part.members().is_empty() } else { part.total() == 0 }
  }

  // Every part of the data that isn't inside this one, or around it, is just as it was.
  claim every other: Place {
    if not other.starts_with(place) and not place.starts_with(other) {
      view.under(@draft.store.standing, other) == view.under(old @draft.store.standing, other)
    }
  } by {
    if not other.starts_with(place) and not place.starts_with(other) {
      view.same_changes_same_part(@draft.store, old @draft.store, other)
    }
  }

  @make(place, :clear)
  prove every change in @draft.store.standing {
    not change.place.starts_with(place) or change.action is not :adjust(_) | :write(_)
  }
}

fn Run.make(edit self, place: Place, action: Action) {
  proved require if action is :remove(bias) { @state.declares(place, bias) }

  @budget.record(edit_weight(place, action) + work_to_apply(@draft.store))
  @memo.forget_edited(place, action)
  @draft.make(place, action)
}
