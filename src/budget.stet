// The work that a search may still do. A unit is about a byte that's kept, or a step of working
// something out, so that a budget bounds both memory and time without reading a clock.
//
// The costs here are estimates, but changing one moves the point at which searches give up.
import ./merge/change { Action }
import ./merge/inbox { Update }
import ./merge/replica { Replica }
import ./merge/store { Store }
import ./merge/value { Key, Value }

// What a search starts with. It comes to some hundreds of megabytes, or a few seconds.
pub const search_work = 500_000_000

pub type Budget { left: Int }

pub data OutOfWork {}

pub fn Budget.new(work: Int) -> Budget { Budget { left: work } }

// For a story's own steps, which never give up.
pub fn Budget.unlimited() -> Budget { Budget(Int.max_value()) }

// Counts work that has been done. If it was too much, the next `spend` fails.
pub fn Budget.record(edit self, work: Int) { @left -= work }

pub fn Budget.spend(edit self, work: Int) {
  @record(work)
  if @left < 0 { fail OutOfWork {} }
}

pub fn Budget.spent_since(self, earlier: Budget) -> Int { earlier.left - @left }

// Something that counts its work in a budget of its own, since a record can't edit another's.
pub trait Spender { swap_budget(edit self, edit other: Budget) }

// Has `spender` do a job out of this budget, which pays for the work even if the job fails.
pub inline fn Budget.lend<S: Spender, T: Owned, E>(
  edit self,
  edit spender: S,
  job: fn(edit S) -> T fails E,
) -> T {
  spender.swap_budget(edit self)
  done = job(edit spender) catch e {
    spender.swap_budget(edit self)
    fail e
  }

  spender.swap_budget(edit self)
  done
}

// A weight is about how many bytes something takes. This one is for a small record in a Map, with
// the room that the Map has to spare.
pub const entry_weight = 160

// An Int in a list that doesn't grow.
const number_weight = 8

// A pointer in a list that grows by doubling.
const pointer_weight = 2 * number_weight

// A value, a key or a list, apart from its text or its items.
const item_weight = 32

pub fn weight(values: [Value]) -> Int {
  item_weight + values.sum(value => item_weight + if value is :text(text) { text.size } else { 0 })
}

pub fn edit_weight(place: [Key], action: Action) -> Int {
  written = if action is :write(value) { weight([value]) } else { 0 }
  entry_weight + written + place.sum(key => item_weight + key.text.size)
}

// Its edits have been paid for as they were made, which leaves a count for each site that it saw.
pub fn update_weight(update: Update) -> Int {
  entry_weight + number_weight * update.origin.seen.counts.size
}

// A copy that a search has reached by gaining `gains` updates. Copies share their updates, so only
// the lists of them count.
pub fn copy_weight(replica: Replica, gains: Int) -> Int {
  // Its inbox, its store, its broken cases and the search's entry for it.
  records = 4

  // A store may list an edit as applied, as standing, and as one that cancels others.
  lists_per_edit = 3

  // Each gain is kept with the copy, and again in the key that the copy is found by.
  gain_weight = 2 * item_weight

  inbox = replica.inbox
  listed = inbox.version.counts.size
    + inbox.applied.size
    + inbox.waiting.size
    + lists_per_edit * replica.store.applied.size
  records * entry_weight + pointer_weight * listed + gain_weight * gains
}

// A position in a search has the number of each network's copy.
pub fn position_weight(networks: Int) -> Int { entry_weight + number_weight * networks }

// A call that a search may make. It's kept in its line's list, and again in that of all calls.
pub fn call_weight(arguments: [Value]) -> Int {
  times_kept = 2
  entry_weight + times_kept * weight(arguments)
}

// A call's name, which the report may print. A report's text doubles its room as it grows, and is
// copied when it does.
pub fn name_weight(name: Str) -> Int {
  room_per_byte = 4
  room_per_byte * name.size
}

// Trying a step looks up its outcome, and copies the position, which has a part for each network.
pub fn work_to_try(networks: Int) -> Int {
  lookup_work = 8
  lookup_work + networks
}

// A draft starts with a copy of the store's lists.
pub fn work_to_draft(kept: Store) -> Int { kept.applied.size }

// Applying an edit moves others along in the store's sorted lists, many at a step.
pub fn work_to_apply(kept: Store) -> Int {
  moved_per_step = 16
  kept.applied.size / moved_per_step
}
