// How a report names sites, updates and data.
import ./merge/change { Change, Site, UpdateId }
import ./merge/store { Store }
import ./merge/value { Place }
import ./program { Call, Program }
import ./view

// As in "a, b and c".
pub fn listed(items: [Text]) -> Text {
  if items.size <= 1 { return items.join("") }
  "{items[..items.size - 1].join(", ")} and {items[items.size - 1]}"
}

pub fn site_names(program: Program, sites: [Site]) -> Text {
  listed(sites.map(site => program.sites[site]))
}

// A network as one side of a merge, where "and" would be confusing, as in "shore+borealis".
pub fn network_name(program: Program, sites: [Site]) -> Text {
  sites.map(site => program.sites[site]).join("+")
}

// Sites and what they do, as in "shore receives" or "shore and aurora receive".
pub fn sites_that(program: Program, sites: [Site], singular: Str, plural: Str) -> Text {
  "{site_names(program, sites)} {if sites.size == 1 { singular } else { plural }}"
}

pub fn update_name(program: Program, id: UpdateId) -> Text {
  "{program.sites[id.site]}#{id.number}"
}

// As in `shore: book("Ann")`.
pub fn call_name(program: Program, call: Call) -> Text {
  "{program.sites[call.site]}: {program.operations[call.operation].call_text(call.arguments)}"
}

// As in "shore#2 and aurora#1-3".
pub fn update_names(program: Program, ids: [UpdateId]) -> Text {
  var runs = List<(UpdateId, Int)>()
  for id in Set.of(ids).keys().sorted() {
    if edit runs.last() is some(run) and run.0.site == id.site and run.1 + 1 == id.number {
      run.1 = id.number
    } else {
      runs.push((id, id.number))
    }
  }

  listed(runs.map(((first, last)) => {
    name = update_name(program, first)
    if last == first.number { name } else { "{name}-{last}" }
  }))
}

// The updates that these changes belong to, as in `shore#2 book("Ann") and aurora#1 book("Bo")`.
pub fn calls(program: Program, changes: [Frozen<Change>]) -> Text {
  var origins = changes.map(change => change.origin).sorted_by(origin => origin.time)
  origins.dedup_by(origin => origin.id)
  listed(origins.map(origin => "{update_name(program, origin.id)} {origin.call}"))
}

// What a place holds, on one line.
pub fn summary(program: Program, data: Store, place: Place) -> Text {
  view.of(data, program.state, place).summary()
}

pub fn reading(program: Program, data: Store, place: Place) -> Text {
  "{program.state.name_of(place)}: {summary(program, data, place)}"
}
