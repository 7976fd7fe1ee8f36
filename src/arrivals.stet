// Says which updates a transfer brought, and which of them have to wait.
import ./merge/change { Site, UpdateId }
import ./merge/inbox { Inbox }
import ./program { Program }
import ./wording { sites_that, update_name, update_names }

// `group` is the sites of one network, whose inbox has gone from `before` to `after`.
pub fn arrivals(program: Program, group: [Site], before: Inbox, after: Inbox) -> List<Text> {
  applied = after.applied[before.applied.size..].map(update => update.origin.id)
  was_waiting = waiting_ids(before)
  is_waiting = waiting_ids(after)
  held = after.waiting.filter(update => not was_waiting.has(update.origin.id))
  var lines = List<Text>()
  if not applied.is_empty() {
    lines.push("{sites_that(program, group, "applies", "apply")} {update_names(program, applied)}")
  }

  for update in held {
    missing =
      update.origin.seen.ids().filter(id => not after.version.covers(id) and not is_waiting.has(id))
    name = update_name(program, update.origin.id)
    lines.push(
      "{sites_that(program, group, "holds", "hold")} {name} back, waiting for {update_names(program, missing)}"
    )
  }

  if lines.is_empty() {
    lines.push("{sites_that(program, group, "gets", "get")} nothing new")
  }

  lines
}

// Asking an inbox about each id in turn would search all that's waiting each time.
fn waiting_ids(inbox: Inbox) -> Set<UpdateId> {
  Set.of(inbox.waiting.map(update => update.origin.id))
}
