// What has been worked out from one copy's data, so that it needn't be worked out again for each
// member of a collection. This module alone decides what's kept, how much, and for how long.
import ./budget { Budget }
import ./expression { NoAnswer }
import ./merge/change { Action }
import ./merge/store { Store }
import ./merge/value { Place, Value }
import ./shape { Shape }
import ./view { View }

// What takes no more work than this is quicker to do again than to remember.
const little_work = 8

// All that the answer to part of an expression depends on, apart from the data.
pub type Question = same(Place, Place) | quantified(id: Size, Place, variables: List<Value>)

pub type Answer = given(Value) | lacking(NoAnswer)

pub fn Answer.value(self) -> Value {
  match self {
    :given(value) => value
    :lacking(why) => fail why
  }
}

pub type Memo {
  members: Map<Place, Frozen<List<Value>>> = Map(),
  totals: Map<Place, i128> = Map(),
  answers: Map<Question, Answer> = Map(),
}

pub fn Memo.new() -> Memo { Memo {} }

pub fn Memo.members_at(
  edit self,
  data: Store,
  state: Shape,
  place: Place,
  edit budget: Budget,
) -> Frozen<List<Value>> {
  read_through(edit @members, data, state, place, edit budget, part => Frozen.of(part.members()))
}

pub fn Memo.total_at(
  edit self,
  data: Store,
  state: Shape,
  place: Place,
  edit budget: Budget,
) -> i128 {
  read_through(edit @totals, data, state, place, edit budget, part => part.total())
}

// Returns what's known of a place, or else works it out from the changes there, and pays for that.
fn read_through<T: Owned + Copy>(
  edit known: Map<Place, T>,
  data: Store,
  state: Shape,
  place: Place,
  edit budget: Budget,
  work_out: fn(View) -> T,
) -> T {
  if known.get(place) is some(found) { return found }
  part = view.of(data, state, place)
  budget.record(part.changes.size)
  found = work_out(part)
  if part.changes.size > little_work { known[place] = found }
  found
}

pub fn Memo.answer_to(self, question: Question) -> read Answer? { @answers.get(question) }

// Keeps an answer that took `work` to get from `data`, if that's worthwhile.
pub fn Memo.offer(edit self, question: Question, answer: Answer, work: Int, data: Store) {
  if work <= little_work { return }

  // Nested loops can ask far more questions than there is data, so this bounds their memory.
  if @answers.size > data.standing.size { @forget_answers() }
  @answers[question] = answer
}

// Drops whatever an edit at `place` may have changed.
pub fn Memo.forget_edited(edit self, place: Place, action: Action) {
  // Only a removal changes the parts inside its place.
  if action is :remove(_) {
    self = Memo()
    return
  }

  for depth in 1..=place.size { _ = @members.swap_remove(place[..depth]) }
  _ = @totals.swap_remove(place)
  @forget_answers()
}

// An answer doesn't say which places it came from. So all of them have to go after any edit, and
// before anyone starts to list the places that an expression reads.
pub fn Memo.forget_answers(edit self) { @answers = Map() }
