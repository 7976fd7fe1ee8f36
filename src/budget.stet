// The work that a search may still do. A unit is about a byte that's kept, or a step of working
// something out, so that a budget bounds both memory and time without reading a clock.
import ./merge/change { Action }
import ./merge/store { Store }
import ./merge/value { Key, Value }

// What a search starts with. It comes to some hundreds of megabytes, or a few seconds.
pub const search_work = 500_000_000

// About how many bytes a small record takes in a Map, with the room that the Map has to spare.
pub const entry_weight = 160

pub type Budget { left: Int }

pub data OutOfWork {}

pub fn Budget.new(work: Int) -> Budget { Budget { left: work } }

// For a story's own steps, which never give up.
pub fn Budget.unlimited() -> Budget { Budget(Int.max_value()) }

// Counts work that has been done. If it was too much, the next `spend` fails.
pub fn Budget.record(edit self, work: Int) { @left -= work }

pub fn Budget.spend(edit self, work: Int) {
  @record(work)
  if @left < 0 { fail OutOfWork {} }
}

pub fn Budget.spent_since(self, earlier: Budget) -> Int { earlier.left - @left }

// Something that counts its work in a budget of its own, since a record can't edit another's.
pub trait Spender { swap_budget(edit self, edit other: Budget) }

// Has `spender` do a job out of this budget, which pays for the work even if the job fails.
pub inline fn Budget.lend<S: Spender, T: Owned, E>(
  edit self,
  edit spender: S,
  job: fn(edit S) -> T fails E,
) -> T {
  spender.swap_budget(edit self)
  done = job(edit spender) catch e {
    spender.swap_budget(edit self)
    fail e
  }

  spender.swap_budget(edit self)
  done
}

// About how many bytes a list of these takes.
pub fn weight(values: [Value]) -> Int {
  32 + values.sum(value => 32 + if value is :text(text) { text.size } else { 0 })
}

pub fn edit_weight(place: [Key], action: Action) -> Int {
  written = if action is :write(value) { weight([value]) } else { 0 }
  entry_weight + written + place.sum(key => 32 + key.text.size)
}

// Applying an edit moves others along in the store's sorted lists, many at a step.
pub fn work_to_apply(kept: Store) -> Int { kept.applied.size / 16 }
