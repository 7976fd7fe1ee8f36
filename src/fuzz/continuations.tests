// What a search should find, by trying every continuation that README.md says it allows.
import ./rules { Trial, broken }
import ./schema { site_names }
import ./world { World }

pub data Call { site: Int, operation: Size }

pub fn Call.source(self) -> Text { "{site_names[@site]}: op{@operation}()" }

// Ties are settled by `ranks`, which has [0, position] for a call and [1, author, number, receiver]
// for a delivery.
pub data Continuation { calls: Int = 0, ranks: List<List<Int>> = [], steps: List<Text> = [] }

pub fn Continuation.then(self, rank: List<Int>, step: Text) -> Continuation {
  Continuation {
    calls: @calls + if rank[0] == 0 { 1 } else { 0 },
    ranks: copy @ranks + [rank],
    steps: copy @steps + [step],
  }
}

fn Continuation.order(self) -> (Int, Int, List<List<Int>>) {
  (@calls, @steps.size - @calls, @ranks)
}

pub fn Continuation.beats(self, other: read Continuation?) -> Bool {
  if other is some(rival) { @order() < rival.order() } else { true }
}

// Every update in the order that it was made, with what it had seen, and then who has which.
type Situation = (List<(Int, Text, List<Int>)>, List<List<Int>>)

pub type Survey {
  calls: List<Call>,
  max_calls: Int,
  // Each continuation that breaks a condition, with that condition's number.
  breaches: List<(Int, Continuation)> = [],
  pub readonly used: Set<Call> = Set(),
  // The best way found to each situation. All that follows a worse one would be worse too.
  ways: Map<Situation, Continuation> = Map(),
}

pub fn Survey.new(world: World, calls: [Call], max_calls: Int) -> Survey {
  var survey = Survey { calls, max_calls }
  survey.go_on(world, world.sites().map(site => failures(world, site)), Continuation {})
  survey
}

pub fn Survey.best(self, condition: Int) -> Continuation? {
  @breaches
    .filter_map(((broke, way)) => if broke == condition { way } else { none })
    .min_by(way => way.order())
}

fn failures(world: World, site: Int) -> List<Trial> {
  broken(world.conditions, world.history.data(world.applied(site)))
}

fn Survey.go_on(edit self, world: World, failing: [List<Trial>], way: Continuation) {
  situation = (
    world.history.updates.map(made => (made.site, made.call, made.seen.keys().sorted())),
    world.received.map(updates => updates.keys().sorted()),
  )
  if not way.beats(@ways.get(situation)) { return }
  @ways[situation] = way

  for at, call in copy @calls {
    if way.calls == @max_calls { break }
    var next = copy world
    if next.attempt(call.site, call.operation) is not none { continue }
    @used.add(call)
    @judge(world, failing, next, way.then([0, at], call.source()))
  }

  for update, made in world.history.updates {
    for site in world.sites() {
      if world.received[site].has(update) or not world.applied(site).has_all(made.seen) { continue }
      var next = copy world
      next.receive(site, update)
      (author, number) = world.history.id(update)
      step = "deliver {world.history.name(update)} to {site_names[site]}"
      @judge(world, failing, next, way.then([1, author, number, site], step))
    }
  }
}

// `failing` has the cases that each site broke before the last step of `way`.
fn Survey.judge(edit self, before: World, failing: [List<Trial>], after: World, way: Continuation) {
  var now = copy failing
  for site in after.sites().filter(site => after.received[site] != before.received[site]) {
    now[site] = failures(after, site)
    for trial in now[site] {
      if trial.held(failing[site]) { @breaches.push((trial.condition, way)) }
    }
  }

  @go_on(after, now, way)
}
