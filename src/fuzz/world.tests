// Makes up a story, and works out what the report should say about each step.
import random
import ./blame { after_merge, after_operation }
import ./data { Data, Deed, Edit }
import ./history { Block, History, Made, Side, sites_listed }
import ./reasons { explanations }
import ./rules { Test, Trial, broken, random_test }
import ./schema { Kind, Route, Schema, random_schema, site_names }

pub data Step { source: Text, blocks: List<Block> }

data Operation { edits: List<(Route, Deed)>, demands: List<Test> }

pub type World {
  pub readonly history: History,
  pub readonly conditions: List<Test>,
  pub readonly received: List<Set<Int>>,
  // Each link is here both ways round.
  links: Set<(Int, Int)> = Set(),
  // For each site, the cases that were broken there at the start, and then after each step.
  failures: List<List<List<Trial>>> = [],
  operations: List<Operation> = [],
  // Only some programs clear, since that leaves fewer competing edits to explain.
  has_clears: Bool,
  pub readonly steps: List<Step> = [],
  // Whether a `disconnect` has parted two sites that it didn't name.
  pub readonly has_broken_a_chain: Bool = false,
}

// A program whose story has no steps yet.
pub fn World.new(edit rng: random.Rng, has_clears: Bool) -> World {
  schema = random_schema(edit rng)
  var world = World {
    history: History { schema },
    conditions: List.filled_by(4, _ => random_test(edit rng, schema, schema.state, [], 0)),
    received: List.filled(schema.sites, Set<Int>()),
    has_clears,
  }

  world.link(world.sites())
  world
}

pub fn random_world(seed: u64, has_clears: Bool) -> World {
  var rng = random.new(seed), world = World(edit rng, has_clears)
  world.note_failures()
  for _ in 0..rng.below(5) {
    world.perform(edit rng)
    world.note_failures()
  }

  for _ in 0..36 {
    world.take_step(edit rng)
    world.note_failures()
    world.show()
  }

  world
}

pub fn World.source(self) -> Text { @source_with(@steps.map(step => step.source)) }

// The program, with a story of these steps.
pub fn World.source_with(self, steps: [Text]) -> Text {
  operations = List.filled_by(@operations.size, at => {
    "operation op{at}() \{ {@operations[at].source(@history.schema)} }"
  })

  declarations = operations + List.filled_by(@conditions.size, at => {
    "condition \"c{at}\" \{ {@conditions[at].source(@history.schema)} }"
  })

  "{@history.schema.source()}\n{declarations.join("\n")}\nstory \"random\" \{\n{steps.join("\n")}\n}"
}

pub fn World.sites(self) -> List<Int> { List.filled_by(@received.size, site => Int(site)) }

pub fn World.applied(self, site: Int) -> Set<Int> { @history.applied(@received[site]) }

fn World.link(edit self, sites: [Int]) {
  for a in sites { @links.extend(sites.map(b => (a, b))) }
}

// This site, and all that a chain of links joins it to, in order.
fn World.contacts(self, site: Int) -> List<Int> {
  var found: List<Int> = [site]
  for _ in @sites() {
    found = @sites().filter(b => found.any(a => a == b or @links.has((a, b))))
  }

  found
}

fn World.disconnect(edit self, sites: [Int]) {
  others = @sites().filter(site => not sites.has(site))
  before = others.map(site => @contacts(site).filter(other => others.has(other)))
  @links.retain(((a, b)) => others.has(a) and others.has(b))
  if others.map(site => @contacts(site)) != before { @has_broken_a_chain = true }
}

// The networks of these sites, each as a list of its sites.
pub fn World.networks_of(self, sites: [Int]) -> List<List<Int>> {
  @sites()
    .group_by(site => @contacts(site))
    .values()
    .filter(all => all.any(site => sites.has(site)))
}

pub fn World.take_step(edit self, edit rng: random.Rng) {
  var sites = @sites()
  rng.shuffle(edit sites)
  (from, to) = (sites[0], sites[1])
  sites.truncate(2 + rng.below(sites.size - 1))
  names = sites.map(site => site_names[site]).join(", ")
  shared = Set.of(sites.flat_map(site => @received[site].keys()))
  missing = List
    .filled_by(@history.updates.size, update => Int(update))
    .filter(update => not @received[to].has(update))
  match if @contacts(0) == @sites() { rng.below(4) } else { rng.below(24) } {
    0 | 1 => {
      @disconnect(sites)
      @steps.push(Step { source: "disconnect {names}", blocks: [] })
    }
    4 => {
      @transfer("connect {names}", shared, sites)
      @link(sites)
    }
    // Chains are made of single links, and are broken a site at a time.
    20 | 21 => {
      link = "connect {site_names[from]}, {site_names[to]}"
      @transfer(link, @received[from].union(@received[to]), [from, to])
      @link([from, to])
    }
    22 | 23 => {
      @disconnect([from])
      @steps.push(Step { source: "disconnect {site_names[from]}", blocks: [] })
    }
    5 | 6 => @transfer("exchange {names}", shared, sites)
    7 => @transfer("{site_names[from]} -> {site_names[to]}", @received[from], [to], senders: [from])
    8..=10 if missing.last() is some(newest) => {
      // The newest often has to wait, and any other is often a repeat.
      update = if rng.chance(0.6) { newest } else { rng.below(@history.updates.size) }
      @transfer("deliver {@history.name(update)} to {site_names[to]}", Set.of([update]), [to])
    }
    else => @perform(edit rng)
  }
}

// Chooses an edit inside the part at `route`.
fn random_edit(edit rng: random.Rng, schema: Schema, route: Route) -> (Route, Deed) {
  key = copy route + [schema.random_value(edit rng)]
  match schema.state.at(route) else panic("a set's member has no parts") {
    :counter => (route, :adjust(rng.below(4) - 1))
    :register(_) => (route, :write(schema.random_value(edit rng)))
    :set(_) => (key, if rng.chance(0.6) { :add } else { :remove })
    :map(_, _) if rng.chance(0.3) => (key, if rng.chance(0.3) { :add } else { :remove })
    :map(_, _) => random_edit(edit rng, schema, key)
    :record(fields) => random_edit(edit rng, schema, copy route + [rng.below(fields.size)])
  }
}

fn statement(schema: Schema, route: Route, deed: Deed) -> Text {
  (key, parent) = (route[route.size - 1], route[..route.size - 1])
  match deed {
    :adjust(amount) if amount < 0 => "{schema.name(route)} -= {-amount}"
    :adjust(amount) => "{schema.name(route)} += {amount}"
    :write(value) => "{schema.name(route)} = {schema.literals[value]}"
    :add => "add {schema.literals[key]} to {schema.name(parent)}"
    :remove => "remove {schema.literals[key]} from {schema.name(parent)}"
    :clear => "clear {schema.name(route)}"
  }
}

// Adds an edit to those that `site` knows of, after any missing entries that it's inside.
fn World.make_edit(self, edit known: List<Edit>, site: Int, route: Route, deed: Deed) {
  schema = @history.schema
  parent = route[..route.size - 1]
  if deed is not :remove | :clear {
    for depth in 1..if deed is :add { parent.size } else { route.size } {
      if schema.state.at(route[..depth]) is some(:map(_, _))
          and Data(schema, known).under(route[..=depth]).is_empty() {
        @record_edit(edit known, site, copy route[..=depth], :add)
      }
    }
  }

  @record_edit(edit known, site, route, deed)
}

fn World.record_edit(self, edit known: List<Edit>, site: Int, route: Route, deed: Deed) {
  update = @history.updates.size
  number =
    @history.updates.sum(made => made.edits.size) + known.count(item => item.update == update)
  seen = Set.of(known.map(item => item.number))
  known.push(Edit { number, update, site, route, deed, seen })
}

// Makes up an operation, and returns its number. It requires each condition with this chance.
pub fn World.invent(edit self, edit rng: random.Rng, caution: F64) -> Size {
  size = if rng.chance(0.6) { 1 } else { 2 + rng.below(2) }
  var edits = List.filled_by(size, _ => random_edit(edit rng, @history.schema, []))
  for edit item in edits {
    if @has_clears and item.1 is :adjust(_) | :write(_) and rng.chance(0.3) { item.1 = :clear }
  }

  @operations.push(Operation { edits, demands: @conditions.filter(_ => rng.chance(caution)) })
  @operations.size - 1
}

fn Operation.source(self, schema: Schema) -> Text {
  edits = @edits.map(((route, deed)) => statement(schema, route, deed))
  demands = @demands.map(demand => "require {demand.source(schema)} else \"no\"")
  (edits + demands).join("  ")
}

// Runs an operation, and returns the reason if it's refused. That's after it has made its edits.
pub fn World.attempt(edit self, site: Int, operation: Size) -> Text? {
  seen = @applied(site)
  var known = copy @history.data(seen).edits
  had = known.size
  for (route, deed) in @operations[operation].edits { @make_edit(edit known, site, route, deed) }

  after = Data(@history.schema, known)
  if @operations[operation].demands.first_where(demand => demand.answer(after) != true)
      is some(unmet) {
    return if unmet.answer(after) is none { "no answer" } else { "no" }
  }

  @history.updates.push(Made { site, call: "op{operation}()", seen, edits: copy known[had..] })
  @receive(site, @history.updates.size - 1)
  none
}

pub fn World.receive(edit self, site: Int, update: Int) {
  for other in @contacts(site) { @received[other].add(update) }
}

// Makes up an operation, and runs it once.
pub fn World.perform(edit self, edit rng: random.Rng) {
  site = rng.below(@history.schema.sites)
  operation = @invent(edit rng, 0.15)
  source = "{site_names[site]}: op{operation}()"
  before = @history.data(@applied(site))
  if @attempt(site, operation) is some(reason) {
    return @steps.push(Step { source, blocks: [Block { heading: "refused: {reason}" }] })
  }

  update = @history.updates.size - 1
  after = @history.data(@applied(site))
  network = @networks_of([site])[0]
  others = network.filter(other => other != site)
  audience = if others.is_empty() {
    "stays at {site_names[site]}"
  } else {
    "reaches {sites_listed(others)}"
  }

  made = Block { heading: "makes {@history.name(update)}, which {audience}" }
  @steps.push(Step {
    source,
    blocks: [made] + after_operation(@history, @conditions, before, after),
  })
}

fn World.transfer(
  edit self,
  source: Str,
  updates: Set<Int>,
  receivers: [Int],
  senders: [Int] = [],
) {
  networks = @networks_of(receivers)
  merged = @history.applied(@received[receivers[0]].union(updates))
  sides = @sides(networks + @networks_of(senders), merged)
  before = networks.map(network => (sites_listed(network), @history.data(@applied(network[0]))))
  var blocks = networks.flat_map(network => @arrivals(network, updates))
  blocks.append(explanations(@history, sides, @history.data(merged)))
  blocks.append(after_merge(@history, @conditions, sides, @history.data(merged), before))
  for site in networks.flatten() { @received[site].add_all(updates) }
  @steps.push(Step { source, blocks })
}

// The networks that meet, and the author of each update that none of them had applied, but not
// those that are merely behind another.
fn World.sides(self, networks: [List<Int>], merged: Set<Int>) -> List<Side> {
  var copies = networks.map(network => {
    (network.map(site => site_names[site]).join("+"), @applied(network[0]))
  })

  for update in merged.keys().filter(update => not copies.any(((_, had)) => had.has(update))) {
    Made { site, seen, .. } = @history.updates[update]
    copies.push(("{site_names[site]} as of {@history.name(update)}", seen.union(Set.of([update]))))
  }

  var sides = List<Side>()
  for (name, updates) in copies {
    is_behind = copies.any(((_, other)) => other != updates and other.has_all(updates))
    if not is_behind and not sides.any(side => side.updates == updates) {
      sides.push(@history.side(name, updates))
    }
  }

  sides
}

// What the report says of a network that's about to receive these updates.
fn World.arrivals(self, network: [Int], updates: Set<Int>) -> List<Block> {
  had = @received[network[0]]
  has = had.union(updates)
  applied = @history.applied(has).difference(@history.applied(had))
  (who, is_one) = (sites_listed(network), network.size == 1)
  var lines = List<Text>()
  if not applied.is_empty() {
    lines.push("{who} {if is_one { "applies" } else { "apply" }} {@history.names(applied)}")
  }

  for update in updates.difference(had).difference(applied) {
    missing = @history.names(@history.updates[update].seen.difference(has))
    verb = if is_one { "holds" } else { "hold" }
    lines.push("{who} {verb} {@history.name(update)} back, waiting for {missing}")
  }

  if lines.is_empty() {
    lines.push("{who} {if is_one { "gets" } else { "get" }} nothing new")
  }

  lines.map(heading => Block { heading })
}

fn World.show(edit self) {
  made = Set.of(List.filled_by(@history.updates.size, update => Int(update)))
  blocks = @sites().group_by(site => @applied(site).keys().sorted()).values().map(sites => {
    applied = @applied(sites[0])
    lacking = made.difference(applied)
    progress = if lacking.is_empty() { "up to date" } else { "without {@history.names(lacking)}" }
    data = @history.data(applied)
    breaks = broken(@conditions, data).map(trial => "! breaks {trial.name(@history.schema)}")
    Block { heading: "at {sites_listed(sites)} ({progress})", details: data.outline([]) + breaks }
  })

  @steps.push(Step { source: "show", blocks })
}

fn World.note_failures(edit self) {
  @failures.grow_to(@received.size, [])
  for site in @sites() {
    @failures[site].push(broken(@conditions, @history.data(@applied(site))))
  }
}

// At some site, a case stopped holding or ends broken. This doesn't look at who was blamed.
pub fn World.has_problems(self) -> Bool {
  @failures.any(steps => {
    for at in 1..steps.size {
      if steps[at].any(trial => trial.held(steps[at - 1])) { return true }
    }

    not steps[steps.size - 1].is_empty()
  })
}

// Returns whether this case, which is broken after the last of these steps, has been all along.
fn never_held(trial: Trial, steps: [List<Trial>]) -> Bool {
  earlier = steps[..steps.size - 1]
  before = earlier.last() else return true
  before.any(other => not trial.held([other]) and never_held(other, earlier))
}

// The name of each case that some site began with and never got rid of, in order.
pub fn World.leftovers(self) -> List<Text> {
  trials =
    @failures.flat_map(steps => steps[steps.size - 1].filter(trial => never_held(trial, steps)))
  Set.of(trials.map(trial => trial.name(@history.schema))).keys().sorted()
}
