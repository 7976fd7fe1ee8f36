// Runs an operation at one site, and turns what it does into an update.
import ./evaluate { NoAnswer, Reader, as_number }
import ./expression { Address, Collection, Expression }
import ./merge/change { Action }
import ./merge/inbox { Update }
import ./merge/replica { Draft }
import ./merge/value { Place, Scalar, Value }
import ./shape { Shape }
import ./view

pub data Operation { name: Text, parameters: List<(Text, Scalar)>, body: List<Statement> }

// The address in an `add` or a `remove` ends with the member or the key.
pub type Statement =
  | demand(Expression, reason: Text)
  | bind(Expression)
  | adjust(Address, Expression)
  | write(Address, Expression)
  | add(Address)
  | remove(Address)
  | branch(Expression, List<Statement>, List<Statement>)
  | repeat(Collection, List<Statement>)

// As in `book("Yoga", 2)`.
pub fn Operation.call_text(self, arguments: [Value]) -> Text {
  "{@name}({arguments.map(argument => "{argument}").join(", ")})"
}

pub data Refusal { reason: Text }

type Run { draft: Draft, state: read Shape, here: Str, locals: List<Value> }
  claim @state.governs(@draft.update.changes)

// Only the draft is changed, so a refusal can't leave part of an operation behind.
pub fn Operation.run(
  self,
  arguments: [Value],
  take draft: Draft,
  state: Shape,
  here: Str,
) -> Update {
  proved require draft.update.changes.is_empty()
  claim if succeeds { result.origin == (old draft).update.origin }
  claim if succeeds { state.governs(result.changes) }

  var run = Run { draft, state, here, locals: arguments }
  run.block(@body) catch NoAnswer(e) { fail Refusal { reason: e.reason } }
  run.draft.update
}

fn Run.reader(self) -> Reader {
  Reader { data: @draft.store, state: @state, locals: @locals, here: @here }
}

fn Run.value(self, expression: Expression) -> Value {
  var reader = @reader()
  reader.value(expression)
}

fn Run.place(self, address: Address) -> Place {
  var reader = @reader()
  reader.place(address)
}

fn Run.members(self, collection: Collection) -> List<Value> {
  var reader = @reader()
  reader.members(collection)
}

fn Run.block(edit self, statements: [Statement]) {
  claim @draft.update.origin == old @draft.update.origin, identical(@state, old @state)
  claim @draft.update.changes.starts_with(old @draft.update.changes)

  outer_locals = @locals.size
  for statement in statements { @statement(statement) }
  @locals.truncate(outer_locals)
}

fn Run.statement(edit self, statement: Statement) {
  claim @draft.update.origin == old @draft.update.origin, identical(@state, old @state)
  claim @draft.update.changes.starts_with(old @draft.update.changes)

  match statement {
    :demand(test, reason) => if @value(test) is :bool(false) { fail Refusal { reason } }
    :bind(expression) => @locals.push(@value(expression))
    :adjust(address, amount) => @put(@place(address), :adjust(as_number(@value(amount))))
    :write(address, value) => @put(@place(address), :write(@value(value)))
    :add(address) => @put(@place(address), :add)
    :remove(address) => {
      place = @place(address)
      @draft.make(place, :remove(@state.bias_for(place)))
    }
    :branch(test, then, otherwise) =>
      @block(if @value(test) is :bool(true) { then } else { otherwise })
    :repeat(collection, body) => for member in @members(collection) {
      @locals.push(member)
      @block(body)
      _ = @locals.pop()
    }
  }
}

// First adds any map entries that `place` is in and that are missing, so that they stay when their
// contents are removed.
fn Run.put(edit self, place: Place, action: Action) {
  proved require action is not :remove(_)

  enclosing = if action is :add { place.size - 1 } else { place.size }
  for depth in 0..enclosing {
    entry = place[..=depth]
    if @state.at(place[..depth]) is :map(_, _, _)
        and view.under(@draft.store.standing, entry).is_empty() {
      @draft.make(copy entry, :add)
    }
  }

  @draft.make(place, action)
}
