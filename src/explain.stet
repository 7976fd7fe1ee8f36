// Explains what a merge decided, wherever sites changed the same thing without seeing each other.
import ./meeting { Meeting }
import ./merge/change { Action, Change }
import ./merge/store { exactly_at }
import ./merge/value { Key, as_set }
import ./program { Program }
import ./shape { Winner }
import ./view { View, under, winners, written }
import ./wording { calls, listed, update_names }

pub data Explanation { headline: Text, details: List<Text> }

pub fn explain(program: Program, meeting: Meeting) -> List<Explanation> {
  var explanations = List<Explanation>()
  all_news = meeting.news()
  for news in all_news.chunks_by(change => change.place[..]) {
    spot = Spot { program, meeting, place: news[0].place, news }
    if spot.explain_winning_removal() is some(explanation) { explanations.push(explanation) }
    if spot.explain_losing_removal() is some(explanation) { explanations.push(explanation) }
    if spot.explain_clear() is some(explanation) { explanations.push(explanation) }
    if spot.explain_contents() is some(explanation) { explanations.push(explanation) }
  }

  explanations
}

// A place that changed. `news` is the changes exactly at it that some side didn't have.
type Spot { program: read Program, meeting: read Meeting, place: [Key], news: [Frozen<Change>] }

fn Spot.name(self) -> Text { @program.state.name_of(@place) }

fn Spot.is_member(self) -> Bool { @program.state.at(@place[..@place.size - 1]) is :set(_, _) }

// What's here after the merge. A set's member has no part of its own.
fn Spot.part(self) -> View { view.of(@meeting.merged, @program.state, @place) }

fn Spot.explain_contents(self) -> Explanation? {
  if @is_member() { return none }
  part = @part()
  match part.shape {
    :counter => @explain_counter(part)
    :register(_, winner) => @explain_register(part, winner)
    :record(_) => @explain_record(part)
    :set(_, _) | :map(_, _, _) => none
  }
}

fn Spot.explain_counter(self, part: View) -> Explanation? {
  adjustments =
    part.changes.filter(change => change.action is :adjust(_) and @meeting.is_news(change))
  if not @meeting.brings_together(adjustments) { return none }
  details = adjustments.chunks_by(change => change.origin.id.site).map(changes => {
    amount = View { ..part, changes }.total()
    "{if amount < 0 { "" } else { "+" }}{amount} from {update_names(@program, changes.map(change => change.origin.id))}"
  })

  Explanation {
    headline: "{@name()} is {part.total()}, since a counter adds up every site's changes",
    details,
  }
}

fn Spot.explain_register(self, part: View, winner: Winner) -> Explanation? {
  writes = part.writes()
  if not @meeting.brings_together(writes) or as_set(writes.map(write => written(write))).size < 2 {
    return none
  }

  kept = part.members()
  reason = match winner {
    :keep_all => "the register keeps all competing values"
    :latest => "the latest value wins"
    :highest => "the highest value wins"
    :lowest => "the lowest value wins"
    :site(site) if winners(writes, winner).size == 1 => "{@program.sites[site]} wins"
    :site(site) => "only {@program.sites[site]} wins, and none of the values is its own"
  }

  details = writes.map(write => {
    "{if kept.has(written(write)) { "kept" } else { "lost" }} {written(write)} from {calls(@program, [write])}"
  })

  Explanation { headline: "{@name()} is {part.summary()}, since {reason}", details }
}

// Two sites that each make "request 7" probably meant two requests.
fn Spot.explain_record(self, part: View) -> Explanation? {
  additions = exactly_at(part.changes, @place)
  if not @meeting.brings_together(additions) { return none }
  Explanation {
    headline: "{@name()} combines entries that were added separately under the same key",
    details: ["added by {calls(@program, additions)}"],
  }
}

// Clears or removals that a merge brought together with rivals. `takers` and `rivals` name just the
// updates in such pairs.
data Race { takers: Text, rivals: Text }

fn Spot.news_of(self, action: Action) -> List<Frozen<Change>> {
  @news.filter(change => change.action == action)
}

// The race between the changes here that do `action` and the `contenders`, if any two of them meet.
fn Spot.race(self, action: Action, contenders: fn() -> List<Frozen<Change>>) -> Race? {
  takers = @news_of(action)
  if takers.is_empty() { return none }
  rivals = @meeting.paired(contenders(), takers)
  if rivals.is_empty() { return none }
  Race { takers: calls(@program, @meeting.paired(takers, rivals)), rivals: calls(@program, rivals) }
}

fn Spot.explain_clear(self) -> Explanation? {
  race = try @race(:clear, () => showing(@part()))
  Explanation {
    headline: "{@name()} is {@part().summary()}, since a clear takes only what it had seen",
    details: ["cleared by {race.takers}", "changed meanwhile by {race.rivals}"],
  }
}

// A counter's surviving changes, or a register's surviving writes whose values show.
fn showing(part: View) -> List<Frozen<Change>> {
  if part.shape is :counter {
    return part.changes.filter(change => change.action is :adjust(_))
  }

  shown = part.members()
  part.writes().filter(write => shown.has(written(write)))
}

// Under "remove wins", a removal's rivals are among what the sides had.
fn Spot.explain_winning_removal(self) -> Explanation? {
  race = try @race(:remove(:remove_wins), () => @stood_before())
  Explanation {
    headline: "{@name()} loses what was {@verb()} without seeing its removal, since removals win",
    details: ["removed by {race.takers}", "discarded from {race.rivals}"],
  }
}

// Under "add wins", they're among what's left.
fn Spot.explain_losing_removal(self) -> Explanation? {
  race = try @race(:remove(:add_wins), () => copy under(@meeting.merged.standing, @place))
  var details: List<Text> = ["removed by {race.takers}", "{@verb()} meanwhile by {race.rivals}"]
  losses = @losses(@news_of(:remove(:add_wins)))
  if not losses.is_empty() {
    details.push("the removal still took what it had seen of {listed(losses)}")
  }

  Explanation { headline: "{@name()} survives its removal, since additions win", details }
}

// What a removal's rival did here.
fn Spot.verb(self) -> Str {
  if @is_member() { "added" } else { "changed" }
}

fn Spot.stood_before(self) -> List<Frozen<Change>> {
  @meeting.sides.flat_map(side => copy under(side.data.standing, @place))
}

// The parts of this entry that some side still had, and that these removals cancel.
fn Spot.losses(self, removals: [Frozen<Change>]) -> List<Text> {
  if @is_member() { return [] }
  lost = @stood_before().filter(change => {
    (change.place[..] != @place or change.action is not :add)
      and removals.any(removal => removal.cancels(change))
  })

  var places = lost.map(change => change.place).sorted()
  places.dedup()
  entry = @program.state.at(@place)
  places.map(place => if place[..] == @place {
    "its value"
  } else {
    entry.name_of(place[@place.size..])
  })
}
