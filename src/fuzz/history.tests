// The updates that a random story has made, and how a report names them.
import ./data { Data, Edit }
import ./schema { Schema, site_names }

// `seen` has updates' numbers, which are their positions in the History.
pub data Made { site: Int, call: Text, seen: Set<Int>, edits: List<Edit> }

pub data History { schema: Schema, updates: List<Made> = [] }

pub fn History.data(self, updates: Set<Int>) -> Data {
  Data(@schema, updates.keys().sorted().flat_map(update => @updates[update].edits))
}

// The updates that don't have to wait for one that's missing.
pub fn History.applied(self, received: Set<Int>) -> Set<Int> {
  Set.of(received.keys().filter(update => received.has_all(@updates[update].seen)))
}

pub fn History.id(self, update: Int) -> (Int, Int) {
  site = @updates[update].site
  (site, @updates[..=update].count(other => other.site == site))
}

// As in "a#2 and b#1-3".
pub fn History.names(self, updates: Set<Int>) -> Text {
  ids = updates.keys().map(update => @id(update)).sorted()
  listed(ids.filter(((site, number)) => not ids.has((site, number - 1))).map(((site, first)) => {
    var last = first
    while ids.has((site, last + 1)) { last += 1 }
    "{site_names[site]}#{first}{if last > first { "-{last}" } else { "" }}"
  }))
}

pub fn History.name(self, update: Int) -> Text { @names(Set.of([update])) }

// As in "b#1 op3() and a#2 op4()".
pub fn History.calls(self, edits: [Edit]) -> Text {
  updates = Set.of(edits.map(item => item.update)).keys().sorted()
  listed(updates.map(update => "{@name(update)} {@updates[update].call}"))
}

// A copy that took part in a merge.
pub data Side { name: Text, updates: Set<Int>, data: Data }

pub fn History.side(self, name: Str, updates: Set<Int>) -> Side {
  Side { name, updates, data: @data(updates) }
}

pub fn Side.has(self, item: Edit) -> Bool { @updates.has(item.update) }

pub fn listed(items: [Text]) -> Text {
  var text = ""
  for at, item in items {
    text.add(if at == 0 { item } else if at == items.size - 1 { " and {item}" } else { ", {item}" })
  }

  text
}

pub fn sites_listed(sites: [Int]) -> Text { listed(sites.map(site => site_names[site])) }

// A line of a report, and those that are indented under it.
pub data Block { heading: Text, details: List<Text> = [] }
