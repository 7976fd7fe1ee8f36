// Random types for random programs. This folder's model calls nothing of the program's.
import random

pub type Rule = keep_all | latest | highest | lowest | site(Int)

pub type Kind =
  | counter
  | register(Rule)
  | set(do_removals_win: Bool)
  | map(Kind, do_removals_win: Bool)
  | record(List<Kind>)

// A value is its position in `literals`, which are in order. There are few, so that edits collide.
pub data Schema { sites: Size, scalar: Text, literals: List<Text>, state: Kind }

// The fields' positions and the keys that lead to one part of the data.
pub type Route = List<Int>

pub const site_names: List<Text> = ["a", "b", "c", "d", "e"]

// The state's first field is always a register, so that a condition can use it as a key.
pub fn random_schema(edit rng: random.Rng) -> Schema {
  sites = 2 + rng.below(4)
  (scalar, literals): (Text, List<Text>) = match rng.below(3) {
    0 => ("int", ["-1", "9", "10"])
    1 => ("text", [`"Z"`, `"a"`, `"a b"`])
    else => ("bool", ["false", "true"])
  }

  var fields: List<Kind> = [:register(random_rule(edit rng, sites))]
  for _ in 0..1 + rng.below(2) { fields.push(random_kind(edit rng, sites, 3)) }
  Schema { sites, scalar, literals, state: :record(fields) }
}

fn random_rule(edit rng: random.Rng, sites: Size) -> Rule {
  rules: List<Rule> = [:keep_all, :latest, :highest, :lowest, :site(rng.below(sites))]
  rules[rng.below(rules.size)]
}

fn random_kind(edit rng: random.Rng, sites: Size, depth: Int) -> Kind {
  match rng.below(if depth == 0 { 3 } else { 8 }) {
    0 => :counter
    1 => :register(random_rule(edit rng, sites))
    2 => :set(rng.chance(0.5))
    3 | 4 => :record(List.filled_by(2, _ => random_kind(edit rng, sites, depth - 1)))
    else => :map(random_kind(edit rng, sites, depth - 1), rng.chance(0.5))
  }
}

pub fn Schema.random_value(self, edit rng: random.Rng) -> Int { rng.below(@literals.size) }

// The sites, the records and the state, as a program writes them.
pub fn Schema.source(self) -> Text {
  :record(fields) = @state else panic("the state is a record")
  var records = List<Text>()
  state = @fields_source(fields, edit records)
  "sites {site_names[..@sites].join(", ")}\n{records.join("\n")}\nstate {state}"
}

fn Schema.fields_source(self, fields: [Kind], edit records: List<Text>) -> Text {
  var parts = List<Text>()
  for at, field in fields { parts.push("f{at}: {@kind_source(field, edit records)}") }
  "\{ {parts.join(", ")} }"
}

fn Schema.kind_source(self, kind: Kind, edit records: List<Text>) -> Text {
  match kind {
    :counter => "counter"
    :register(:keep_all) => "register<{@scalar}, keep all>"
    :register(:latest) => "register<{@scalar}, latest wins>"
    :register(:highest) => "register<{@scalar}, highest wins>"
    :register(:lowest) => "register<{@scalar}, lowest wins>"
    :register(:site(site)) => "register<{@scalar}, {site_names[site]} wins>"
    :set(bias) => "set<{@scalar}, {bias_source(bias)}>"
    :map(entry, bias) => "map<{@scalar}, {@kind_source(entry, edit records)}, {bias_source(bias)}>"
    :record(fields) => {
      body = @fields_source(fields, edit records)
      records.push("record R{records.size} {body}")
      "R{records.size - 1}"
    }
  }
}

fn bias_source(do_removals_win: Bool) -> Text {
  if do_removals_win { "remove wins" } else { "add wins" }
}

// Returns none for a member of a set.
pub fn Kind.part(self, step: Int) -> Kind? {
  match self {
    :record(fields) => fields[step]
    :map(entry, _) => entry
    :counter | :register(_) | :set(_) => none
  }
}

pub fn Kind.at(self, route: [Int]) -> Kind? {
  if route.is_empty() { self } else { (try @part(route[0])).at(route[1..]) }
}

// `route` ends with a member or a key.
pub fn Schema.do_removals_win(self, route: [Int]) -> Bool {
  @state.at(route[..route.size - 1]) is some(:set(true) | :map(_, true))
}

// As in `f1[9].f0`.
pub fn Schema.name(self, route: [Int]) -> Text {
  var name = "f{route[0]}"
  for at in 1..route.size {
    is_field = @state.at(route[..at]) is some(:record(_))
    name.add(if is_field { ".f{route[at]}" } else { "[{@literals[route[at]]}]" })
  }

  name
}
