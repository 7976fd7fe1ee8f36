// Plays random stories on one fixed program, and compares them with a small model of just that
// program. It shares nothing with the main model, which is the rest of this folder. It keeps plain
// sets of who has seen what, and calls nothing of the program's.
import random
import ../helpers { report_of, with_story }

const declarations = `
  sites a, b, c
  state {
    stock: counter
    kept: register<int, keep all>
    latest: register<int, latest wins>
    lenient: set<int, add wins>
    strict: set<int, remove wins>
    lenient_map: map<int, counter, add wins>
    strict_map: map<int, counter, remove wins>
  }
  operation give(n: int) { stock += n }
  operation spend(n: int) { stock -= n  require stock >= 0 }
  operation set(n: int) { kept = n  latest = n }
  operation put(n: int) { add n to lenient  add n to strict  lenient_map[n] += 1  strict_map[n] += 1 }
  operation drop(n: int) {
    remove n from lenient  remove n from strict  remove n from lenient_map  remove n from strict_map
  }
  condition "in stock" { stock >= 0 }
  `

const names: List<Text> = ["a", "b", "c"]

type Kind = give | spend | set | put | drop

// An event's number is its position in the World's list.
data Event { site: Int, kind: Kind, n: Int, seen: Set<Int> }

type World {
  events: List<Event> = [],
  received: List<Set<Int>> = [Set(), Set(), Set()],
  links: List<List<Int>> = [[0, 1], [0, 2], [1, 2]],
  story: List<Text> = [],
  // The position in the story of each merge that overdraws the stock.
  breaking_steps: List<Int> = [],
}

fn World.visible(self, site: Int) -> Set<Int> {
  Set.of(@received[site].keys().filter(id => @received[site].has_all(@events[id].seen)))
}

fn World.of_kind(self, ids: Set<Int>, kind: Kind) -> List<Int> {
  ids.keys().filter(id => @events[id].kind == kind)
}

fn World.stock(self, ids: Set<Int>) -> Int {
  @of_kind(ids, :give).sum(id => @events[id].n) - @of_kind(ids, :spend).sum(id => @events[id].n)
}

fn World.surviving_puts(self, ids: Set<Int>, n: Int, do_removals_win: Bool) -> Int {
  drops = @of_kind(ids, :drop).filter(id => @events[id].n == n)
  @of_kind(ids, :put).count(
    put => @events[put].n == n and drops.all(drop => {
      if do_removals_win { @events[put].seen.has(drop) } else { not @events[drop].seen.has(put) }
    })
  )
}

fn braces(numbers: [Int]) -> Text { "\{{numbers.map(n => "{n}").join(", ")}}" }

// All that a site should hold, as an expression.
fn World.expectation(self, site: Int) -> Text {
  ids = @visible(site)
  writes = @of_kind(ids, :set)
  unreplaced = writes.filter(id => not writes.any(other => @events[other].seen.has(id)))
  var parts: List<Text> = [
    "stock == {@stock(ids)}",
    "kept == {braces(unreplaced.map(id => @events[id].n))}",
    if writes.max() is some(id) { "latest == {@events[id].n}" } else { "size(latest) == 0" },
  ]

  for name in ["lenient", "strict"] {
    members = braces([1, 2, 3].filter(n => @surviving_puts(ids, n, name == "strict") > 0))
    parts.push("{name} == {members} and {name}_map == {members}")
    for n in 1..=3 {
      parts.push("{name}_map[{n}] == {@surviving_puts(ids, n, name == "strict")}")
    }
  }

  parts.join(" and ")
}

fn World.contacts(self, sites: [Int]) -> List<Int> {
  var found = Set.of(sites)
  while @links.first_where(link => link.count(site => found.has(site)) == 1) is some(link) {
    found.extend(link)
  }

  found.keys()
}

fn World.perform(edit self, site: Int, kind: Kind, n: Int) {
  @story.push("{names[site]}: {kind.name}({n})")
  seen = @visible(site)
  if kind is :spend and @stock(seen) < n { return }
  for other in @contacts([site]) { @received[other].add(@events.size) }
  @events.push(Event { site, kind, n, seen })
}

fn World.transfer(edit self, step: Str, ids: Set<Int>, receivers: [Int], senders: [Int]) {
  var copies = (receivers + senders).map(site => @visible(site))
  for other in @contacts(receivers) { @received[other].add_all(ids) }

  merged = @visible(receivers[0])
  for id in merged { copies.push(@events[id].seen.union(Set.of([id]))) }
  sides = copies.filter(side => not copies.any(other => other != side and other.has_all(side)))
  if @stock(merged) < 0 and sides.all(side => @stock(side) >= 0) {
    @breaking_steps.push(@story.size)
  }

  @story.push(step)
}

fn World.take_step(edit self, edit rng: random.Rng) {
  x = rng.below(3)
  y = (x + 1 + rng.below(2)) % 3
  both = @received[x].union(@received[y])
  match rng.below(16) {
    0..=2 => {
      @links.retain(link => not link.has(x))
      @story.push("disconnect {names[x]}")
    }
    3 => {
      @transfer("connect {names[x]}, {names[y]}", both, [x, y], [])
      @links.push([x, y])
    }
    4 => @transfer("exchange {names[x]}, {names[y]}", both, [x, y], [])
    5 => @transfer("{names[x]} -> {names[y]}", @received[x], [y], [x])
    6 | 7 | 10 if not @events.is_empty() => {
      // Half are any update, often a repeat. The rest are the newest that's missing, which often
      // waits.
      missing = List.filled_by(@events.size, id => id).filter(id => not @received[y].has(id)).max()
      id = if rng.chance(0.5) and missing is some(newest) {
        newest
      } else {
        rng.below(@events.size)
      }

      author = @events[id].site
      number = @events[..=id].count(event => event.site == author)
      @transfer("deliver {names[author]}#{number} to {names[y]}", Set.of([id]), [y], [])
    }
    8 | 9 => @perform(x, :spend, 1 + rng.below(3))
    else => @perform(x, Kind.all[rng.below(5)], 1 + rng.below(3))
  }

  for site in 0..3 { @story.push("expect {names[site]}: {@expectation(site)}") }
}

// The position in the story of each step under which the report blames a merge.
fn blamed_steps(report: Str) -> List<Int> {
  var blamed = List<Int>(), step = -1
  for line in report.lines()[1..] {
    if not line.starts_with("    ") { step += 1 }
    if line.contains("BROKEN BY MERGING") { blamed.push(step) }
  }

  blamed
}

fn check_story(seed: u64) -> World {
  var rng = random.new(seed), world = World {}
  for _ in 0..40 { world.take_step(edit rng) }
  report = report_of(with_story(declarations, world.story.join("\n"))).text
  expect report.lines().filter(line => line.contains("FAILED")) == []
  expect blamed_steps(report) == world.breaking_steps
  world
}

test "after every step, each site holds what the model says, and the same merges are blamed" (
  seed: u64,
) {
  set_time_limit(120s)
  _ = check_story(seed)
}

test "the random stories do break the condition, and do leave updates waiting" {
  worlds = List.filled_by(60, seed => check_story(u64(seed)))
  expect worlds.count(world => not world.breaking_steps.is_empty()) >= 5
  expect worlds.count(world => world.visible(0) != world.received[0]) >= 5
}

// The program with a short random story, which ends in its only `expect`.
pub fn short_program(edit rng: random.Rng) -> Text {
  var world = World {}
  for _ in 0..8 { world.take_step(edit rng) }
  steps =
    world.story.filter(step => not step.starts_with("expect")) + [world.story[world.story.size - 1]]
  with_story(declarations, steps.join("\n"))
}
