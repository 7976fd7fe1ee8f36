// How a report should explain a merge: wherever edits come together that no side had all of.
import ./data { Data, Edit, total_of }
import ./history { Block, History, Side, listed }
import ./schema { Route, Rule, site_names }

data Merge { history: History, sides: List<Side>, merged: Data }

pub fn explanations(history: History, sides: [Side], merged: Data) -> List<Block> {
  merge = Merge { history, sides, merged }
  var blocks = List<Block>()
  for route in Set.of(merged.edits.map(item => item.route)) {
    contents = match history.schema.state.at(route) {
      some(:counter) => merge.counter(route)
      some(:register(rule)) => merge.register(route, rule)
      some(:record(_)) => merge.record(route)
      else => none
    }

    for explanation in [contents, merge.clear(route), merge.removal(route)] {
      if explanation is some(block) {
        blocks.push(Block {
          ..block,
          heading: "merge: {history.schema.name(route)} {block.heading}",
        })
      }
    }
  }

  blocks
}

fn Merge.first_meet(self, edits: [Edit]) -> Bool {
  @sides.all(side => edits.any(item => not side.has(item)))
}

fn Merge.counter(self, route: Route) -> Block? {
  adjustments = @merged.under(route).filter(item => item.deed is :adjust(_))
  if not @first_meet(adjustments) { return none }
  news = adjustments.filter(item => @sides.any(side => not side.has(item)))
  Block {
    heading: "is {total_of(adjustments)}, since a counter adds up every site's changes",
    details: news.group_by(item => item.site).values().map(edits => {
      names = @history.names(Set.of(edits.map(item => item.update)))
      "{if total_of(edits) >= 0 { "+" } else { "" }}{total_of(edits)} from {names}"
    }),
  }
}

fn Merge.register(self, route: Route, rule: Rule) -> Block? {
  writes = @merged.writes(route)
  do_agree = writes.all(((_, value)) => value == writes[0].1)
  if do_agree or not @first_meet(writes.map(((write, _)) => write)) { return none }
  reason = match rule {
    :keep_all => "the register keeps all competing values"
    :latest => "the latest value wins"
    :highest => "the highest value wins"
    :lowest => "the lowest value wins"
    :site(site) if writes.any(((write, _)) => write.site == site) => "{site_names[site]} wins"
    :site(site) => "only {site_names[site]} wins, and none of the values is its own"
  }

  Block {
    heading: "is {@merged.summary(route)}, since {reason}",
    details: writes.map(((write, value)) => {
      fate = if @merged.members(route).has(value) { "kept" } else { "lost" }
      "{fate} {@history.schema.literals[value]} from {@history.calls([write])}"
    }),
  }
}

fn Merge.record(self, route: Route) -> Block? {
  additions = @merged.live.filter(item => item.route == route)
  if not @first_meet(additions) { return none }
  Block {
    heading: "combines entries that were added separately under the same key",
    details: ["added by {@history.calls(additions)}"],
  }
}

// Neither author had seen the other's edit, and no side had both.
fn Merge.clash(self, a: Edit, b: Edit) -> Bool {
  not a.saw(b) and not b.saw(a) and @first_meet([a, b])
}

fn Merge.clear(self, route: Route) -> Block? {
  clears = @merged.edits.filter(item => item.route == route and item.deed is :clear)
  survivors = @merged.live.filter(item => {
    item.route == route and match item.deed {
      :adjust(_) => true
      :write(value) => @merged.members(route).has(value)
      :add | :remove | :clear => false
    }
  })

  var clearers = List<Edit>(), rivals = List<Edit>()
  for clear in clears {
    for rival in survivors.filter(item => @first_meet([clear, item])) {
      // Whatever the rule for rivals is, "meanwhile" has to be true.
      expect not clear.saw(rival) and not rival.saw(clear)
      clearers.push(clear)
      rivals.push(rival)
    }
  }

  if rivals.is_empty() { return none }
  Block {
    heading: "is {@merged.summary(route)}, since a clear takes only what it had seen",
    details: [
      "cleared by {@history.calls(clearers)}",
      "changed meanwhile by {@history.calls(rivals)}",
    ],
  }
}

fn Merge.removal(self, route: Route) -> Block? {
  schema = @history.schema
  removals = @merged.edits.filter(item => item.route == route and item.deed is :remove)
  stood = @sides.flat_map(side => side.data.under(route))
  standing = @merged.under(route)
  do_removals_win = schema.do_removals_win(route)
  candidates = if do_removals_win { stood.filter(item => not standing.has(item)) } else { standing }
  rivals = candidates.filter(item => removals.any(removal => @clash(removal, item)))
  if rivals.is_empty() { return none }

  removers = removals.filter(removal => rivals.any(rival => @clash(removal, rival)))
  var details: List<Text> = ["removed by {@history.calls(removers)}"]
  verb = if schema.state.at(route) is none { "added" } else { "changed" }
  if do_removals_win {
    details.push("discarded from {@history.calls(rivals)}")
    return Block {
      heading: "loses what was {verb} without seeing its removal, since removals win",
      details,
    }
  }

  details.push("{verb} meanwhile by {@history.calls(rivals)}")
  taken = stood.filter(item => {
    (item.route, item.deed) != (route, :add) and removals.any(removal => removal.saw(item))
  })

  parts = Set.of(taken.map(item => item.route)).keys().sorted().map(part => {
    inside = schema.name(part)[schema.name(route).size..].trim_prefix(".")
    if inside.is_empty() { "its value" } else { "{inside}" }
  })

  if not parts.is_empty() {
    details.push("the removal still took what it had seen of {listed(parts)}")
  }

  Block { heading: "survives its removal, since additions win", details }
}
