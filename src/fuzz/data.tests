// What a copy holds, worked out afresh from all its edits by README.md's table of types.
import ./schema { Kind, Route, Rule, Schema }

pub type Deed = adjust(Int) | write(Int) | add | remove | clear

// Edits and updates are both numbered in the order of the story. `seen` has edits' numbers.
pub data Edit { number: Int, update: Int, site: Int, route: Route, deed: Deed, seen: Set<Int> }

pub fn Edit.saw(self, other: Edit) -> Bool { @seen.has(other.number) }

pub type Data {
  pub readonly schema: Schema,
  pub readonly edits: List<Edit>,
  pub readonly live: List<Edit>,
}

pub fn Data.new(schema: Schema, edits: [Edit]) -> Data {
  Data { schema, edits, live: edits.filter(item => survives(schema, item, edits)) }
}

fn survives(schema: Schema, item: Edit, edits: [Edit]) -> Bool {
  if item.deed is :remove | :clear { return false }
  removals = edits.filter(other => other.deed is :remove and item.route.starts_with(other.route))
  is_replaced = edits.any(other => {
    other.route == item.route
      and other.saw(item)
      and (item.deed, other.deed) is (:write(_), :write(_) | :clear)
        | (:adjust(_), :clear)
        | (:add, :add)
  })

  not is_replaced and removals.all(removal => {
    if schema.do_removals_win(removal.route) { item.saw(removal) } else { not removal.saw(item) }
  })
}

pub fn Data.under(self, route: [Int]) -> List<Edit> {
  @live.filter(item => item.route.starts_with(route))
}

pub fn total_of(edits: [Edit]) -> Int {
  edits.sum(item => if item.deed is :adjust(amount) { amount } else { 0 })
}

pub fn Data.writes(self, route: [Int]) -> List<(Edit, Int)> {
  @under(route).filter_map(item => if item.deed is :write(value) { (item, value) } else { none })
}

fn shown(writes: [(Edit, Int)], rule: Rule) -> List<Int> {
  writes
    .filter(((write, value)) => writes.all(((rival, other)) => match rule {
      :keep_all => true
      :latest => write.number >= rival.number
      :highest => value >= other
      :lowest => value <= other
      :site(site) => write.site == site or rival.site != site
    }))
    .map(((_, value)) => value)
}

// A register's values, a set's members or a map's keys, in order.
pub fn Data.members(self, route: [Int]) -> List<Int> {
  found = if @schema.state.at(route) is some(:register(rule)) {
    shown(@writes(route), rule)
  } else {
    @under(route).filter_map(item => item.route.get(route.size))
  }

  Set.of(found).keys().sorted()
}

pub fn Data.summary(self, route: [Int]) -> Text {
  kind = @schema.state.at(route)
  if kind is some(:counter) { return "{total_of(@under(route))}" }
  members = @members(route).map(member => @schema.literals[member])
  all = "\{{members.join(", ")}}"
  if kind is not some(:register(_)) { return all }
  match members {
    [] => "no value"
    [member] => member
    else => "{all} (competing)"
  }
}

// The lines that `show` prints for all that's inside `route`.
pub fn Data.outline(self, route: Route) -> List<Text> {
  parts = match @schema.state.at(route) {
    some(:record(fields)) => List.filled_by(fields.size, at => (at, "f{at}"))
    some(:map(_, _)) => @members(route).map(key => (key, @schema.literals[key]))
    else => []
  }

  var lines = List<Text>()
  for (step, label) in parts {
    part = copy route + [step]
    inside = @outline(part)
    lines.push(if inside.is_empty() { "{label}: {@summary(part)}" } else { "{label}:" })
    lines.append(inside.map(line => "  {line}"))
  }

  lines
}
