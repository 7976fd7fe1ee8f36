// The work that a search may still do. A unit is about a byte that's kept, or a step of working
// something out, so that a budget bounds both memory and time without reading a clock.
import ./merge/change { Change }
import ./merge/value { Value }

// What a search starts with. It comes to some hundreds of megabytes, or about ten seconds.
pub const search_work = 500_000_000

// About how many bytes a small record takes in a Map, with the room that the Map has to spare.
pub const entry_weight = 160

pub type Budget { left: Int }

pub data OutOfWork {}

pub fn Budget.new(work: Int) -> Budget { Budget { left: work } }

pub fn Budget.spend(edit self, work: Int) {
  @left -= work
  if @left < 0 { fail OutOfWork {} }
}

// About how many bytes a list of these takes.
pub fn weight(values: [Value]) -> Int {
  32 + values.sum(value => 32 + if value is :text(text) { text.size } else { 0 })
}

pub fn change_weight(change: Change) -> Int {
  written = if change.action is :write(value) { weight([value]) } else { 0 }
  entry_weight + written + change.place.sum(key => 32 + key.text.size)
}
