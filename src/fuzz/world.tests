// Makes up a story, and works out what the report should say about each step.
import random
import ./data { Data, Deed, Edit }
import ./history { Block, History, Made, sites_listed }
import ./schema { Kind, Route, Schema, random_schema, site_names }

pub data Step { source: Text, blocks: List<Block> }

pub type World {
  history: History,
  received: List<Set<Int>>,
  networks: List<Int>,
  operations: List<Text> = [],
  pub readonly steps: List<Step> = [],
}

pub fn random_world(seed: u64) -> World {
  var rng = random.new(seed)
  schema = random_schema(edit rng)
  var world = World {
    history: History { schema },
    received: List.filled(schema.sites, Set<Int>()),
    networks: List.filled(schema.sites, 0),
  }

  for _ in 0..rng.below(5) { world.perform(edit rng) }
  for _ in 0..30 {
    world.take_step(edit rng)
    world.show()
  }

  world
}

pub fn World.source(self) -> Text {
  steps = @steps.map(step => step.source).join("\n")
  "{@history.schema.source()}\n{@operations.join("\n")}\nstory \"random\" \{\n{steps}\n}"
}

fn World.sites(self) -> List<Int> { List.filled_by(@networks.size, site => Int(site)) }

fn World.applied(self, site: Int) -> Set<Int> { @history.applied(@received[site]) }

// The networks of these sites, each as a list of its sites.
fn World.networks_of(self, sites: [Int]) -> List<List<Int>> {
  @sites()
    .group_by(site => @networks[site])
    .values()
    .filter(all => all.any(site => sites.has(site)))
}

fn World.take_step(edit self, edit rng: random.Rng) {
  var sites = @sites()
  rng.shuffle(edit sites)
  (from, to) = (sites[0], sites[1])
  sites.truncate(2 + rng.below(sites.size - 1))
  names = sites.map(site => site_names[site]).join(", ")
  shared = Set.of(sites.flat_map(site => @received[site].keys()))
  missing = List
    .filled_by(@history.updates.size, update => Int(update))
    .filter(update => not @received[to].has(update))
  match if @networks.all(network => network == @networks[0]) {
    rng.below(4)
  } else {
    rng.below(20)
  } {
    0 | 1 => {
      for site in sites { @networks[site] = (@networks.max() else 0) + 1 }
      @steps.push(Step { source: "disconnect {names}", blocks: [] })
    }
    4 => {
      @transfer("connect {names}", shared, sites)
      joined = (@networks.max() else 0) + 1
      for site in @networks_of(sites).flatten() { @networks[site] = joined }
    }
    5 | 6 => @transfer("exchange {names}", shared, sites)
    7 => @transfer("{site_names[from]} -> {site_names[to]}", @received[from], [to])
    8..=10 if missing.last() is some(newest) => {
      // The newest often has to wait, and any other is often a repeat.
      update = if rng.chance(0.6) { newest } else { rng.below(@history.updates.size) }
      @transfer("deliver {@history.name(update)} to {site_names[to]}", Set.of([update]), [to])
    }
    else => @perform(edit rng)
  }
}

// Chooses an edit inside the part at `route`.
fn random_edit(edit rng: random.Rng, schema: Schema, route: Route) -> (Route, Deed) {
  key = copy route + [schema.random_value(edit rng)]
  match schema.state.at(route) else panic("a set's member has no parts") {
    :counter => (route, :adjust(rng.below(4) - 1))
    :register(_) => (route, :write(schema.random_value(edit rng)))
    :set(_) => (key, if rng.chance(0.6) { :add } else { :remove })
    :map(_, _) if rng.chance(0.3) => (key, if rng.chance(0.3) { :add } else { :remove })
    :map(_, _) => random_edit(edit rng, schema, key)
    :record(fields) => random_edit(edit rng, schema, copy route + [rng.below(fields.size)])
  }
}

fn statement(schema: Schema, route: Route, deed: Deed) -> Text {
  (key, parent) = (route[route.size - 1], route[..route.size - 1])
  match deed {
    :adjust(amount) if amount < 0 => "{schema.name(route)} -= {-amount}"
    :adjust(amount) => "{schema.name(route)} += {amount}"
    :write(value) => "{schema.name(route)} = {schema.literals[value]}"
    :add => "add {schema.literals[key]} to {schema.name(parent)}"
    :remove => "remove {schema.literals[key]} from {schema.name(parent)}"
  }
}

// Adds an edit to those that `site` knows of, after any missing entries that it's inside.
fn World.make_edit(self, edit known: List<Edit>, site: Int, route: Route, deed: Deed) {
  schema = @history.schema
  parent = route[..route.size - 1]
  if deed is not :remove {
    for depth in 1..if deed is :add { parent.size } else { route.size } {
      if schema.state.at(route[..depth]) is some(:map(_, _))
          and Data(schema, known).under(route[..=depth]).is_empty() {
        @record_edit(edit known, site, copy route[..=depth], :add)
      }
    }
  }

  @record_edit(edit known, site, route, deed)
}

fn World.record_edit(self, edit known: List<Edit>, site: Int, route: Route, deed: Deed) {
  update = @history.updates.size
  number =
    @history.updates.sum(made => made.edits.size) + known.count(item => item.update == update)
  seen = Set.of(known.map(item => item.number))
  known.push(Edit { number, update, site, route, deed, seen })
}

// Makes up an operation, and runs it once. Some are refused after they have made their edits.
fn World.perform(edit self, edit rng: random.Rng) {
  schema = @history.schema
  site = rng.below(schema.sites)
  seen = @applied(site)
  before = @history.data(seen)
  var known = copy before.edits, statements = List<Text>()
  for _ in 0..if rng.chance(0.6) { 1 } else { 2 + rng.below(2) } {
    (route, deed) = random_edit(edit rng, schema, [])
    statements.push(statement(schema, route, deed))
    @make_edit(edit known, site, route, deed)
  }

  is_refused = rng.chance(0.1)
  if is_refused { statements.push(`require false else "no"`) }
  call = "op{@operations.size}()"
  @operations.push("operation {call} \{ {statements.join("  ")} }")
  source = "{site_names[site]}: {call}"
  if is_refused {
    return @steps.push(Step { source, blocks: [Block { heading: "refused: no" }] })
  }

  update = @history.updates.size
  @history.updates.push(Made { site, seen, edits: copy known[before.edits.size..] })
  network = @networks_of([site])[0]
  for other in network { @received[other].add(update) }
  others = network.filter(other => other != site)
  audience = if others.is_empty() {
    "stays at {site_names[site]}"
  } else {
    "reaches {sites_listed(others)}"
  }

  @steps.push(Step {
    source,
    blocks: [Block { heading: "makes {@history.name(update)}, which {audience}" }],
  })
}

fn World.transfer(edit self, source: Str, updates: Set<Int>, receivers: [Int]) {
  var blocks = List<Block>()
  for network in @networks_of(receivers) { blocks.append(@arrivals(network, updates)) }
  for site in @networks_of(receivers).flatten() { @received[site].add_all(updates) }
  @steps.push(Step { source, blocks })
}

// What the report says of a network that's about to receive these updates.
fn World.arrivals(self, network: [Int], updates: Set<Int>) -> List<Block> {
  had = @received[network[0]]
  has = had.union(updates)
  applied = @history.applied(has).difference(@history.applied(had))
  (who, is_one) = (sites_listed(network), network.size == 1)
  var lines = List<Text>()
  if not applied.is_empty() {
    lines.push("{who} {if is_one { "applies" } else { "apply" }} {@history.names(applied)}")
  }

  for update in updates.difference(had).difference(applied) {
    missing = @history.names(@history.updates[update].seen.difference(has))
    verb = if is_one { "holds" } else { "hold" }
    lines.push("{who} {verb} {@history.name(update)} back, waiting for {missing}")
  }

  if lines.is_empty() {
    lines.push("{who} {if is_one { "gets" } else { "get" }} nothing new")
  }

  lines.map(heading => Block { heading })
}

fn World.show(edit self) {
  made = Set.of(List.filled_by(@history.updates.size, update => Int(update)))
  blocks = @sites().group_by(site => @applied(site).keys().sorted()).values().map(sites => {
    applied = @applied(sites[0])
    lacking = made.difference(applied)
    progress = if lacking.is_empty() { "up to date" } else { "without {@history.names(lacking)}" }
    Block {
      heading: "at {sites_listed(sites)} ({progress})",
      details: @history.data(applied).outline([]),
    }
  })

  @steps.push(Step { source: "show", blocks })
}
