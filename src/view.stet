// Reads the changes that stand as counters, registers, sets, maps and records.
part proofs/view

import ./merge/change { Change }
import ./merge/store { Store, is_sorted_by_place }
import ./merge/value { Key, Value, as_set, set_text }
import ./shape { Shape, Winner }

// One part of one copy's data: the changes that stand at or under a place `depth` keys long.
pub data View { shape: Shape, changes: [Frozen<Change>], depth: Size }

// The changes at this part itself come before those inside it.
pub spec fn View.is_in_order(self) -> Bool {
  every j in 0..@changes.size {
    @changes[j].place.size >= @depth and every i in 0..j {
      @changes[i].place.size == @depth or @changes[j].place.size > @depth
    }
  }
}

pub fn of(kept: Store, state: Shape, place: [Key]) -> View {
  from kept
  claim result.is_in_order() and result.depth == place.size
  claim every change: Frozen<Change> {
    result.changes.has(change) == (kept.standing.has(change) and change.place.starts_with(place))
  }

  View { shape: state.at(place), changes: under(kept.standing, place), depth: place.size }
}

// `changes` has to be sorted by place.
pub fn under(changes: [Frozen<Change>], place: [Key]) -> [Frozen<Change>] {
  from changes
  claim if is_sorted_by_place(changes) {
    every change: Frozen<Change> {
      result.has(change) == (changes.has(change) and change.place.starts_with(place))
    }
  }

  rest = changes[changes.partition_point(change => change.place[..] < place)..]
  rest[..rest.partition_point(change => change.place.starts_with(place))]
}

// A counter's value. Sites that each stay within 64 bits can pass that together.
pub fn View.total(self) -> i128 {
  claim result == 0 or any change in @changes { change.action is :adjust(_) }

  @changes.sum(change => if change.action is :adjust(amount) { i128(amount) } else { i128(0) })
}

// A register's competing writes.
pub fn View.writes(self) -> List<Frozen<Change>> {
  claim every change: Frozen<Change> {
    result.has(change) == (@changes.has(change) and change.action is :write(_))
  }

  @changes.filter(change => change.action is :write(_))
}

pub fn written(change: Change) -> Value {
  :write(value) = change.action else panic("only a write has a value")
  value
}

// The order that "highest" and "lowest" go by. It's written apart from the keys that code sorts by.
pub spec fn is_below(low: Value, high: Value) -> Bool {
  match (low, high) {
    (:int(a), :int(b)) => a < b
    (:text(a), :text(b)) => a < b
    (:bool(a), :bool(b)) => not a and b
    else => false
  }
}

// The type declares that `write` wins over `other`.
pub spec fn beats(write: Change, other: Change, winner: Winner) -> Bool {
  match winner {
    :keep_all => false
    :latest => write.origin.time > other.origin.time
    :highest => write.action is :write(a) and other.action is :write(b) and is_below(b, a)
    :lowest => write.action is :write(a) and other.action is :write(b) and is_below(a, b)
    :site(site) => write.origin.id.site == site and other.origin.id.site != site
  }
}

// Returns the writes that count, out of a register's competing ones.
pub fn winners(writes: [Frozen<Change>], winner: Winner) -> List<Frozen<Change>> {
  // A write is only hidden if the type declares a winner, and then some other write is shown.
  claim if winner is :keep_all { result == writes }
  claim result.is_empty() == writes.is_empty()
  claim every write in result { writes.has(write) }
  claim if winner is :site(site) {
    if any write in writes { write.origin.id.site == site } {
      result.size == 1
    } else {
      result == writes
    }
  }

  claim if winner is :latest | :highest | :lowest { result.size <= 1 }

  // What's shown is never a write that the type says loses.
  claim every shown in result {
    every other in writes { not beats(other, shown, winner) }
  }

  best = match winner {
    :keep_all => none
    :latest => writes.max_by(write => write.origin.time)
    :highest => writes.max_by(write => written(write).key())
    :lowest => writes.min_by(write => written(write).key())
    :site(site) => writes.first_where(write => write.origin.id.site == site)
  }

  if best is some(write) { [write] } else { copy writes }
}

// A register's values, a set's members or a map's keys, in order.
pub fn View.members(self) -> List<Value> {
  // A register shows the values of just the writes that count.
  claim if @shape is :register(_, winner) {
    every value: Value {
      result.has(value) == any write in winners(@writes(), winner) { write.action == :write(value) }
    }
  }

  // A set or a map shows just the keys that some change stands at or under.
  claim if @shape is :set(scalar, _) | :map(scalar, _, _) and @is_in_order() {
    every member: Value {
      result.has(member) == any change in @changes {
        change.place.size > @depth and change.place[@depth].value(scalar) == member
      }
    }
  }

  match @shape {
    :register(_, winner) => as_set(winners(@writes(), winner).map(write => written(write)))
    :set(scalar, _) | :map(scalar, _, _) =>
      @entries().map(entry => entry[0].place[@depth].value(scalar))
    :counter | :record(_) => panic("counters and records have no members")
  }
}

// Gives the same answer as `members().has(member)`, without listing a large set or map.
pub fn View.has(self, member: Value) -> Bool {
  if @shape is :register(_, _) { return @members().has(member) }
  first = @changes.first() else return false
  not under(@changes, first.place[..@depth] + [member.key()]).is_empty()
}

// The changes under each key. If this part is itself a map's entry, its own addition has no key.
fn View.entries(self) -> List<[Frozen<Change>]> {
  claim if @is_in_order() {
    every change in @changes {
      change.place.size == @depth
        or any entry in result { entry[0].place[@depth] == change.place[@depth] }
    }
  }

  inside = @changes[@changes.partition_point(change => change.place.size == @depth)..]
  proof if @is_in_order() { every_key_has_a_run(inside, @depth) }
  inside.chunks_by(change => change.place[@depth])
}

// This part on one line. A map shows just its keys.
pub fn View.summary(self) -> Text {
  match @shape {
    :counter => "{@total()}"
    :register(_, _) => match @members() {
      [] => "no value"
      [value] => "{value}"
      values => "{set_text(values)} (competing)"
    }
    :set(_, _) | :map(_, _, _) => set_text(@members())
    :record(_) => "\{}"
  }
}

// All of a copy's data, as an indented outline.
pub fn outline(kept: Store, state: Shape) -> List<Text> {
  var lines = List<Text>()
  for (label, key) in of(kept, state, []).parts() {
    add_outline(edit lines, kept, state, [key], label)
  }

  lines
}

fn add_outline(edit lines: List<Text>, kept: Store, state: Shape, place: List<Key>, label: Str) {
  view = of(kept, state, place)
  parts = view.parts()
  heading = "{"  ".repeat(place.size - 1)}{label}:"
  lines.push(if parts.is_empty() { "{heading} {view.summary()}" } else { heading })
  for (name, key) in parts {
    add_outline(edit lines, kept, state, copy place + [key], name)
  }
}

// A record's fields or a map's entries, each with its label.
fn View.parts(self) -> List<(Text, Key)> {
  match @shape {
    :record(fields) => List.filled_by(fields.size, number => (fields[number].name, Key { number }))
    :map(_, _, _) => @members().map(member => ("{member}", member.key()))
    :counter | :register(_, _) | :set(_, _) => []
  }
}
