// Random programs seldom need many deliveries to break. These ones do, so they try a search's ties
// and its shortcuts. Each update adds one fact, and the sites are all apart. Sets are bit masks.
import random
import ../helpers { report_of }
import ./continuations { Continuation }
import ./schema { site_names }

const sites = 3
const facts = 5

// A site has all of the facts in `needs`, and none of those in `lacks`.
data Pattern { needs: Int, lacks: Int }

fn Pattern.fits(self, known: Int) -> Bool { (known & @needs) == @needs and (known & @lacks) == 0 }

fn Pattern.source(self) -> Text {
  var parts: List<Text> = ["true"]
  for fact in 0..facts {
    if (@needs & (1 << fact)) != 0 { parts.push("{fact} in facts") }
    if (@lacks & (1 << fact)) != 0 { parts.push("{fact} not in facts") }
  }

  parts.join(" and ")
}

fn random_pattern(edit rng: random.Rng, needed: Int) -> Pattern {
  var needs = 0
  for _ in 0..needed { needs |= 1 << rng.below(facts) }
  Pattern { needs, lacks: (1 << rng.below(facts)) & ~needs }
}

// Each fact has an operation that adds it, and only one site runs that.
data Puzzle { homes: List<Int>, guards: List<Pattern>, forbidden: List<Pattern> }

// `seen` and `applied` are sets of updates, by their positions in `updates`.
data Note { fact: Int, seen: Int }
data Board { updates: List<Note> = [], applied: List<Int> }

fn Board.known(self, site: Int) -> Int {
  var known = 0
  for at, note in @updates {
    if (@applied[site] & (1 << at)) != 0 { known |= 1 << note.fact }
  }

  known
}

fn Puzzle.call(self, fact: Int) -> Text { "{site_names[@homes[fact]]}: op{fact}()" }

fn Puzzle.after_call(self, board: Board, fact: Int) -> Board? {
  site = @homes[fact]
  if not @guards[fact].fits(board.known(site)) { return none }
  var next = copy board
  next.updates.push(Note { fact, seen: board.applied[site] })
  next.applied[site] |= 1 << board.updates.size
  next
}

// Every step from here, with the way that it makes and the board that it leaves.
fn Puzzle.steps(
  self,
  board: Board,
  way: Continuation,
  listed: [Int],
) -> List<(Continuation, Board)> {
  var steps = List<(Continuation, Board)>()
  for at, fact in listed {
    if way.calls < 3 and @after_call(board, fact) is some(next) {
      steps.push((way.then([0, at], @call(fact)), next))
    }
  }

  for at, note in board.updates {
    author = @homes[note.fact]
    number = board.updates[..=at].count(other => @homes[other.fact] == author)
    for site, applied in board.applied {
      if (applied & (1 << at)) != 0 or (applied & note.seen) != note.seen { continue }
      var next = copy board
      next.applied[site] |= 1 << at
      step = "deliver {site_names[author]}#{number} to {site_names[site]}"
      steps.push((way.then([1, author, number, site], step), next))
    }
  }

  steps
}

// The best way to reach each forbidden pattern, found a step at a time.
fn Puzzle.solve(self, start: Board, listed: [Int]) -> List<Continuation?> {
  var best = List<Continuation?>.filled(@forbidden.size, none)
  var ways = Map.of_pairs([(start, Continuation {})])
  while not ways.is_empty() {
    var longer = Map<Board, Continuation>()
    for board, shorter in ways {
      for (way, next) in @steps(board, shorter, listed) {
        if way.beats(longer.get(next)) { longer[next] = way }
        for at, pattern in @forbidden {
          for site in 0..sites {
            if pattern.fits(next.known(site))
                and not pattern.fits(board.known(site))
                and way.beats(best[at]) {
              best[at] = way
            }
          }
        }
      }
    }

    ways = longer
  }

  best
}

// Returns the steps of the story for each condition that can break.
fn check_puzzle(seed: u64) -> List<List<Text>> {
  var rng = random.new(seed), order = List.filled_by(facts, fact => Int(fact))
  puzzle = Puzzle {
    homes: List.filled_by(facts, _ => rng.below(sites)),
    guards: List.filled_by(facts, _ => random_pattern(edit rng, rng.below(2))),
    forbidden: List.filled_by(6, _ => random_pattern(edit rng, 2 + rng.below(5))),
  }

  rng.shuffle(edit order)
  (earlier, listed) = (order[..2], order[2..])
  var board = Board { applied: List.filled(sites, 0) }
  for fact in earlier { board = puzzle.after_call(board, fact) else board }

  var source = "sites a, b, c  state \{ facts: set<int, add wins> }"
  for fact, guard in puzzle.guards {
    source.add("\noperation op{fact}() \{ require {guard.source()}  add {fact} to facts }")
  }

  for at, pattern in puzzle.forbidden {
    source.add("\ncondition \"c{at}\" \{ not ({pattern.source()}) }")
  }

  source.add("\nstory \"s\" \{ disconnect all {earlier.map(fact => puzzle.call(fact)).join(" ")}")
  report =
    report_of("{source} search 3 \{ {listed.map(fact => puzzle.call(fact)).join(" ")} } }").text

  var expected: List<Text> = ["  search 3"]
  best = puzzle.solve(board, listed)
  for at, way in best {
    expected.push("    \"c{at}\" {if way is none { "has no new breach" } else { "can break:" }}")
    if way is some(found) { expected.append(found.steps.map(step => "      {step}")) }
  }

  printed = report.lines().filter(line => not line.starts_with("        ")).join("\n")
  expect printed.contains(expected.join("\n"))
  best.filter_map(way => way?.steps)
}

test "a search that needs many deliveries finds the first of the shortest stories" (seed: u64) {
  set_time_limit(120s)
  _ = check_puzzle(seed)
}

test "fixed puzzles agree too, and some take four deliveries" {
  set_time_limit(120s)
  stories = List.filled_by(300, seed => check_puzzle(u64(seed))).flatten()
  expect stories.count(steps => steps.count(step => step.starts_with("deliver")) >= 4) >= 10
}
