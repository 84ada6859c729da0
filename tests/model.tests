// Runs the library beside a plain version that rescores and sorts everything for each page.

import random

import ../front_page { FrontPage, Place, Settings }
import ../src/page { Entry, Page }

// An hour is the half-life, and the votes are cast in the four hours before `now`.
const start = Moment.from_seconds(1_800_000_000)
const now = start + 4h

// The model's scores are integers, in which a vote that's cast at `start` weighs this much.
const first_weight = 1 << 30

type Id = Int where 0 <= it < 10
type Reader = Int where 0 <= it < 8
type Few = Int where 0 <= it <= 3
type Event = Int where 0 <= it < 5
type Minute = Int where 0 <= it < 60
type Several = Int where 0 <= it <= 6
type AnySlot = Int where -1 <= it <= 8  // This may be off the page at either end.
type Percent = Int where 0 <= it <= 100

type Step =
  | put(Id, Few, Few)
  | remove(Id)
  | put_in_event(Id, Event)
  | take_out_of_event(Id)
  | vote(Id, Reader, Few, Minute)
  | retract(Id, Reader)
  | pin(Id, Several)
  | unpin(Id)
  | swap_in(Id)
  | limit_publisher(Few, Few)
  | limit_topic(Few, Few)
  | refresh
  | restore(List<(AnySlot, Id)>)
  | restart

data Rules { slots: Several, per_publisher: Few, per_topic: Few, percent: Percent, top: Several }
data Vote { hour: Few, minute: Minute }

data Story {
  publisher: Int,
  topic: Int,
  event: Int? = none,
  votes: Map<Int, Vote> = Map(),
  pin: Int? = none,
}

data Model {
  rules: Rules,
  stories: Map<Int, Story> = Map(),
  publisher_limits: Map<Int, Int> = Map(),
  topic_limits: Map<Int, Int> = Map(),
  last_page: List<Int?> = [],    // The story in each slot of the last page.
  swaps: Map<Int, Int> = Map(),  // The story that's waiting to be swapped in, by its event.
  // The last page's stories that have been removed since their event's swap was made.
  removed: Map<Int, Story> = Map(),
}

fn Vote.time(self) -> Moment { start + 1h * @hour + 1m * @minute }

fn Vote.weight(self) -> Int {
  growth = 2.0.pow(F64(@minute) / 60.0)
  ((growth * F64(first_weight)).to_int() else panic("it's at most doubled")) << @hour
}

// The margin is applied to a rounded score, so the model rounds too: each weight, and then their
// sum, is cut to as many bits as a weight from the newest vote's hour has.
fn score_of(votes: [Vote]) -> Int {
  newest = votes.map(vote => vote.hour).max() else 0
  (votes.sum(vote => vote.weight()) >> newest) << newest
}

fn Model.are_together(self, id: Int, other: Int) -> Bool {
  id == other or @stories[id].event is not none and @stories[id].event == @stories[other].event
}

// Returns each reader's latest vote for any story of this one's event.
fn Model.counted_votes(self, id: Int) -> List<Vote> {
  var latest = Map<Int, Vote>()
  for other, story in @stories {
    if not @are_together(id, other) { continue }
    for reader, vote in story.votes {
      if vote.time() >= (latest.get(reader) else vote).time() { latest[reader] = vote }
    }
  }

  latest.values()
}

fn Model.score(self, id: Int) -> Int { score_of(@counted_votes(id)) }
fn Model.own_score(self, id: Int) -> Int { score_of(@stories[id].votes.values()) }

// Checks a reported score against the rule for fading, with no rounding.
fn Model.expect_faded(self, id: Int, score: F64, time: Moment) {
  var expected = 0.0
  for vote in @counted_votes(id) {
    expected += 0.5.pow((time - vote.time()).float_seconds() / 3600.0)
  }

  expect (score - expected).abs() <= expected * 4e-9
}

// Returns the score that's reported at `now`.
fn in_votes(score: Int) -> F64 { F64(score) / F64(first_weight * 16) }

fn Model.is_pinned(self, id: Int) -> Bool { @stories[id].pin is not none }
fn Model.was_at(self, id: Int) -> Int? { @last_page.find(some(id)) }

fn Model.beats(self, rival: Int, holder: Int) -> Bool {
  @score(rival) * 100 > @score(holder) * (100 + @rules.percent)
}

fn Model.is_publisher_full(self, id: Int, others: [Int]) -> Bool {
  publisher = @stories[id].publisher
  limit = @publisher_limits.get(publisher) else @rules.per_publisher
  others.count(other => @stories[other].publisher == publisher) >= limit
}

fn Model.is_topic_full(self, id: Int, others: [Int]) -> Bool {
  topic = @stories[id].topic
  limit = @topic_limits.get(topic) else @rules.per_topic
  others.count(other => @stories[other].topic == topic) >= limit
}

fn Model.has_room(self, id: Int, others: [Int]) -> Bool {
  others.size < @rules.slots
    and not @is_publisher_full(id, others)
    and not @is_topic_full(id, others)
    and not others.any(other => @are_together(id, other))
}

fn Model.best_first(self) -> List<Int> {
  @stories.keys().sorted_by(id => (-@score(id), -@own_score(id), -id))
}

fn Model.first_climber(self, order: [Int]) -> Int? {
  for at in 1..order.size {
    if @beats(order[at], order[at - 1]) { return at }
  }

  none
}

// Returns the stories that get room, in the order that they get it.
fn Model.chosen(self) -> List<Int> {
  var chosen = @stories.keys().filter(id => @is_pinned(id))
  for id in @queue() {
    if @has_room(id, chosen) { chosen.push(id) }
  }

  chosen
}

fn Model.queue(self) -> List<Int> {
  @best_first().filter(id => not @is_pinned(id)).sorted_by(id => match @was_at(id) {
    some(slot) => (-@score(id) * (100 + @rules.percent), slot)
    none => (-@score(id) * 100, @last_page.size)
  })
}

fn Model.next_page(self) -> List<Int?> {
  chosen = @chosen()
  var order =
    chosen.filter(id => not @is_pinned(id)).sorted_by(id => @was_at(id) else @last_page.size)
  while @first_climber(order) is some(at) { order.swap(at, at - 1) }

  var page = List<Int?>()
  for slot in 0..@rules.slots {
    pinned = chosen.first_where(id => @stories[id].pin == slot)
    page.push(if pinned is none and not order.is_empty() { some(order.remove(0)) } else { pinned })
  }

  page
}

// Returns the story that a new swap would replace, which is the highest of this one's event on the
// last page. A story that has been removed doesn't count.
fn Model.replaced_by_new(self, id: Int) -> Int? {
  for shown in @last_page {
    if shown is some(other) and @stories.has(other) and @are_together(id, other) { return other }
  }

  none
}

// The same for a swap that's already waiting. A story that was removed while it waited does count.
fn Model.replaced_by_waiting(self, id: Int) -> Int? {
  @last_page
    .filter_map(shown => shown)
    .first_where(other => @as_last_filed(other)?.event == @stories[id].event)
}

fn Model.as_last_filed(self, id: Int) -> Story? { @stories.get(id) else @removed.get(id) }

fn Model.is_event_pinned(self, id: Int) -> Bool {
  @stories.any((other, _) => @are_together(id, other) and @is_pinned(other))
}

// Returns the model as if the last page had shown these stories for their events.
fn Model.having_shown(self, ids: [Int]) -> Model {
  var swapped = copy self
  swapped.last_page = @last_page.map(shown => {
    other = try shown
    if ids.has(other) { return none }
    some(ids.first_where(id => @replaced_by_waiting(id) == other) else other)
  })

  swapped
}

// Returns true if this swap, when it's made with all of these, has no room or takes a close
// rival's.
fn Model.lapses(self, id: Int, ids: [Int]) -> Bool {
  trial = @having_shown(ids)
  (chosen, queue) = (trial.chosen(), trial.queue())
  if not chosen.has(id) { return true }

  for turn, loser in queue {
    if chosen.has(loser) or @was_at(loser) is none or trial.was_at(loser) is none { continue }

    ahead = chosen.filter(other => not queue[turn..].has(other))
    close =
      ahead.filter(other => ids.has(other) and @was_at(other) is none and not @beats(other, loser))
    (publisher, topic) = (@stories[loser].publisher, @stories[loser].topic)
    new_to_publisher = close.filter(other => @enters(other, story => story.publisher == publisher))
    new_to_topic = close.filter(other => @enters(other, story => story.topic == topic))
    would_stay = ahead.size < @rules.slots
      and not ahead.any(other => @are_together(loser, other))
      and not @is_publisher_full(loser, ahead.filter(other => not new_to_publisher.has(other)))
      and not @is_topic_full(loser, ahead.filter(other => not new_to_topic.has(other)))
    is_in_its_way = new_to_publisher.has(id) and @is_publisher_full(loser, ahead)
      or new_to_topic.has(id) and @is_topic_full(loser, ahead)
    if would_stay and is_in_its_way { return true }
  }

  false
}

// Returns true if this story is in the group, and the one that it would replace isn't.
fn Model.enters(self, id: Int, is_in_group: fn(Story) -> Bool) -> Bool {
  replaced = @replaced_by_waiting(id) else panic("its event was shown")
  filed = @as_last_filed(replaced) else panic("it was found by its event")
  is_in_group(@stories[id]) and not is_in_group(filed)
}

fn Model.could_all_act(self, ids: [Int]) -> Bool { not ids.any(id => @lapses(id, ids)) }

// Returns the stories whose swaps aren't dropped, by the places that they'd take.
fn Model.due_swaps(self) -> List<Int> {
  var ids = List<Int>()
  for shown in @last_page {
    replaced = shown else continue
    for _, id in @swaps {
      if @replaced_by_waiting(id) == replaced and id != replaced and not @is_event_pinned(id) {
        ids.push(id)
      }
    }
  }

  ids
}

fn Model.acting_swaps(self) -> List<Int> {
  ids = @due_swaps().sorted_by(id => -@score(id))
  var acting = copy ids
  while acting.find_where(id => @lapses(id, acting)) is some(at) { _ = acting.remove(at) }
  while ids.first_where(id => not acting.has(id) and @could_all_act(acting + [id])) is some(next) {
    acting.push(next)
  }

  acting
}

fn Model.after_swaps(self) -> Model { @having_shown(@acting_swaps()) }

// Returns the same stories, events, votes, limits, swaps and last page, with no pins and no margin.
fn Model.plain(self) -> Model {
  var plain = copy self
  plain.rules.percent = 0
  for _, edit story in plain.stories { story.pin = none }
  plain
}

// Checks the rules in NOTES.md on a page, without asking how it was filled.
fn Model.expect_fair(self, page: Page) {
  ids = page.entries.map(entry => entry.story)
  for id, story in @stories {
    if story.pin is some(slot) {
      expect page.entries.any(e => e.story == id and e.slot == slot)
    }

    if ids.has(id) and not @is_pinned(id) { expect @has_room(id, ids.filter(other => other != id)) }
    if ids.has(id) { continue }

    // It's only off if there's no room, and it was only pushed off by pins or by clear winners.
    expect not @has_room(id, ids)
    if @was_at(id) is none { continue }
    entitled =
      ids.filter(other => @is_pinned(other) or @was_at(other) is not none or @beats(other, id))
    expect not @has_room(id, entitled)
  }

  unpinned = ids.filter(id => not @is_pinned(id))
  for at, lower in unpinned {
    was_at = @was_at(lower) else continue
    for upper in unpinned[..at] {
      expect (@was_at(upper) is some(slot) and slot < was_at) or @beats(upper, lower)
    }
  }
}

fn Model.expect_true_moves(self, page: Page, next: [Int?]) {
  changed = List.filled_by(10, id => id).filter(id => @was_at(id) != next.find(some(id)))
  expect page.moves.map(move => move.story).sorted() == changed
  for move in page.moves {
    expect move.from == @was_at(move.story) and move.to == next.find(some(move.story))
  }
}

fn Model.expect_true_reasons(self, page: Page) {
  ids = page.entries.map(entry => entry.story)
  ranked = @best_first()
  var best_of_each = List<Int>()
  for id in ranked {
    if not best_of_each.any(best => @are_together(id, best)) { best_of_each.push(id) }
  }

  top = ranked.filter(
    id => best_of_each.first_items(@rules.top).any(best => @are_together(id, best))
  )
  owed = ranked.filter(id => not ids.has(id) and (top.has(id) or @was_at(id) is not none))
  expect page.left_off.map(off => off.story) == owed

  swapped = @after_swaps()
  plain_page = @plain().after_swaps().next_page()
  for off in page.left_off {
    id = off.story
    expect off.score == in_votes(@score(id))
    ahead = ids.filter(other => @is_pinned(other) or @score(other) >= @score(id))
    if ids.first_where(other => @are_together(id, other)) is some(shown) {
      expect off.reason == :covered_by(shown)
    } else if ids.count(other => @score(other) >= @score(id)) == @rules.slots {
      expect off.reason == :outscored
    } else if @is_publisher_full(id, ahead) {
      expect off.reason == :publisher_limit
    } else if @is_topic_full(id, ahead) {
      expect off.reason == :topic_limit
    } else if ahead.size == @rules.slots {
      expect off.reason == if plain_page.has(some(id)) { :crowded_by_pins } else { :outscored }
    } else {
      :within_margin(holder) = off.reason else panic("nothing but the margin keeps {id} off")
      expect ids.has(holder) and swapped.was_at(holder) is not none and not @is_pinned(holder)
      expect @score(id) > @score(holder) and not @beats(id, holder)
    }
  }
}

fn Model.expect_true_lapses(self, page: Page) {
  ids = page.entries.map(entry => entry.story)
  acting = @acting_swaps()
  expect page.lapsed.map(swap => swap.story)
    == @due_swaps().filter(id => not acting.has(id) and not ids.has(id))

  for swap in page.lapsed {
    id = swap.story
    others = ids.filter(other => not @are_together(id, other))
    if others == ids {
      expect swap.reason == :event_off_page
    } else if @is_publisher_full(id, others) {
      expect swap.reason == :publisher_full
    } else if @is_topic_full(id, others) {
      expect swap.reason == :topic_full
    } else {
      expect swap.reason == :keeps_another_off

      // With this swap too, its story would be shown, and another that had a place wouldn't.
      trial = @having_shown(acting + [id])
      chosen = trial.chosen()
      expect chosen.has(id)
      expect @stories.any((other, _) => trial.was_at(other) is not none and not chosen.has(other))
    }
  }
}

fn Model.expect_true_coverage(self, entry: Entry, next: [Int?]) {
  rest = @stories.keys().filter(id => @are_together(entry.story, id) and not next.has(some(id)))
  expect entry.more_coverage.map(listed => (listed.story, listed.own_score))
    == rest.sorted_by(id => (-@own_score(id), -id)).map(id => (id, in_votes(@own_score(id))))
}

// Loads a new library as README.md tells a server to, though not in the order that things happened.
fn Model.load(self) -> FrontPage {
  var front = FrontPage.new(Settings {
    half_life: 1h,
    slots: @rules.slots,
    per_publisher: @rules.per_publisher,
    per_topic: @rules.per_topic,
    margin: @rules.percent * 100,
    explain_top: @rules.top,
  })

  for id in @stories.keys().reversed() {
    story = @stories[id]
    front.put_story(id, "{story.publisher}", "{story.topic}")

    // Some stories join their events before their votes arrive, and the rest afterward.
    if story.event is some(event) and id % 2 == 0 { front.put_in_event(id, "{event}") }
    for reader in story.votes.keys().reversed() {
      expect front.vote(id, reader, story.votes[reader].time(), now)
    }

    if story.event is some(event) { front.put_in_event(id, "{event}") }
    if story.pin is some(slot) { front.pin(id, slot) }
  }

  for publisher, limit in @publisher_limits { front.limit_publisher("{publisher}", limit) }
  for topic, limit in @topic_limits { front.limit_topic("{topic}", limit) }

  var last_page = List<Place>()
  for slot, id in reverse @last_page {
    if id is some(story) { last_page.push(Place { slot, story }) }
  }

  front.restore(last_page)
  front
}

// The library and the model, which are given the same steps.
data Both { front: FrontPage, model: Model }

fn Both.refresh(edit self) {
  page = @front.refresh(now)
  swapped = @model.after_swaps()
  next = swapped.next_page()
  expect page.entries.size == next.count(id => id is not none)
  for entry in page.entries {
    expect next[entry.slot] == entry.story and entry.is_pinned == @model.is_pinned(entry.story)
    expect entry.score == in_votes(@model.score(entry.story))
    expect entry.own_score == in_votes(@model.own_score(entry.story))
    @model.expect_true_coverage(entry, next)
  }

  swapped.expect_fair(page)
  @model.expect_true_moves(page, next)
  @model.expect_true_reasons(page)
  @model.expect_true_lapses(page)
  @model.last_page = next
  @model.swaps.clear()
  @model.removed.clear()

  // With nothing new to go on, nothing moves.
  later = now + 100h + 17m
  again = @front.refresh(later)
  expect again.moves.is_empty() and again.lapsed.is_empty()
  for entry in again.entries { @model.expect_faded(entry.story, entry.score, later) }
  for off in again.left_off { @model.expect_faded(off.story, off.score, later) }
}

fn Both.restore(edit self, pairs: [(AnySlot, Id)]) {
  places = pairs.map(((slot, story)) => Place { slot, story })
  var shown = List<Int?>()
  for place in places {
    shown.grow_to(max(place.slot + 1, shown.size), none)
    if place.slot < 0 or shown[place.slot] is not none or shown.has(some(place.story)) {
      expect @front.restore(places) fails :no_such_slot | :story_repeated | :slot_repeated
      return
    }

    shown[place.slot] = place.story
  }

  @front.restore(places)
  @model.last_page = shown
  @model.swaps.clear()
}

fn Both.apply(edit self, step: Step) {
  match step {
    :put(id, publisher, topic) => {
      @front.put_story(id, "{publisher}", "{topic}")
      edit story = @model.stories.get_or_insert(id, Story { publisher, topic })
      story.publisher = publisher
      story.topic = topic
      @model.removed.swap_remove(id)
    }
    :remove(id) => {
      expect @front.remove_story(id) == @model.stories.has(id)
      if @model.stories.swap_remove(id) is some(story) and @model.was_at(id) is not none {
        @model.removed[id] = story
      }
    }
    :put_in_event(id, _) | :take_out_of_event(id) if not @model.stories.has(id) => {
      expect @front.put_in_event(id, "0") fails :unknown_story
      expect @front.take_out_of_event(id) fails :unknown_story
    }
    :put_in_event(id, event) => {
      @front.put_in_event(id, "{event}")
      @model.stories[id].event = event
    }
    :take_out_of_event(id) => {
      expect @front.take_out_of_event(id) == (@model.stories[id].event.take() is not none)
    }
    :vote(id, _, _, _) | :retract(id, _) | :pin(id, _) if not @model.stories.has(id) => {
      expect @front.vote(id, 0, now, now) fails :unknown_story
      expect @front.retract(id, 0) fails :unknown_story
      expect @front.pin(id, 0) fails :unknown_story
    }
    :vote(id, reader, hour, minute) => {
      vote = Vote { hour, minute }
      edit votes = @model.stories[id].votes
      expect @front.vote(id, reader, vote.time(), now) == not votes.has(reader)
      if not votes.has(reader) { votes[reader] = vote }
    }
    :retract(id, reader) => {
      had_voted = @model.stories[id].votes.swap_remove(reader) is not none
      expect @front.retract(id, reader) == had_voted
    }
    :pin(id, slot) if slot >= @model.rules.slots => expect @front.pin(id, slot) fails :no_such_slot
    :pin(id, slot) if @model.stories.any((other, story) => other != id and story.pin == slot) => {
      expect @front.pin(id, slot) fails :slot_taken
    }
    :pin(id, slot) => {
      @front.pin(id, slot)
      @model.stories[id].pin = slot
    }
    :unpin(id) => {
      expect @front.unpin(id) == (@model.stories.has(id) and @model.is_pinned(id))
      if edit @model.stories.get(id) is some(story) { story.pin = none }
    }
    :swap_in(id) if not @model.stories.has(id) => expect @front.swap_in(id) fails :unknown_story
    :swap_in(id) if @model.replaced_by_new(id) is none =>
      expect @front.swap_in(id) fails :event_not_shown
    :swap_in(id) if @model.is_event_pinned(id) => expect @front.swap_in(id) fails :event_pinned
    :swap_in(id) => {
      @front.swap_in(id)
      if @model.stories[id].event is some(event) {
        @model.removed.retain((_, story) => story.event != event)
        if @model.replaced_by_new(id) == id {
          @model.swaps.swap_remove(event)
        } else {
          @model.swaps[event] = id
        }
      }
    }
    :limit_publisher(publisher, limit) => {
      @front.limit_publisher("{publisher}", limit)
      @model.publisher_limits[publisher] = limit
    }
    :limit_topic(topic, limit) => {
      @front.limit_topic("{topic}", limit)
      @model.topic_limits[topic] = limit
    }
    :refresh => @refresh()
    :restore(pairs) => @restore(pairs)
    :restart => {
      @front = @model.load()
      @model.swaps.clear()
    }
  }

  @model.swaps.retain((event, id) => @model.stories.get(id)?.event == event)
  @model.removed.retain((_, story) => story.event is some(event) and @model.swaps.has(event))
}

// Starts with no stories. Each round takes its own steps, and then the two pages are compared.
fn run_rounds(rules: Rules, rounds: Int, take_steps: fn(edit Both, Int)) {
  model = Model { rules }
  var both = Both { front: model.load(), model }
  for round in 0..rounds {
    take_steps(edit both, round)
    both.refresh()
  }
}

fn run_steps(rules: Rules, steps: [Step]) {
  run_rounds(rules, 1, (edit both, _) => {
    for step in steps { both.apply(step) }
  })
}

test "the library agrees with the model" (rules: Rules, steps: List<Step>) {
  run_steps(rules, steps)
}

fn filing_step(edit rng: random.Rng, id: Id) -> Step { :put(id, rng.below(4), rng.below(4)) }

// Generated lists seldom fill a page, so this draws mostly votes, as a real day does.
fn busy_step(edit rng: random.Rng, minutes_apart: Int) -> Step {
  id = rng.below(10)
  match rng.below(100) {
    0..=7 => filing_step(edit rng, id)
    8 => :remove(id)
    9..=10 => :pin(id, rng.below(7))
    11..=16 => :unpin(id)
    17 => :limit_publisher(rng.below(4), rng.below(4))
    18 => :limit_topic(rng.below(4), rng.below(4))
    19..=39 => :retract(id, rng.below(8))
    40..=54 => :refresh
    55..=56 => :restore(List.filled_by(rng.below(5), _ => (rng.below(10) - 1, rng.below(10))))
    57 => :restart
    else => :vote(id, rng.below(8), rng.below(4), rng.below(60 / minutes_apart) * minutes_apart)
  }
}

test "the library agrees with the model through a busy day" {
  var rng = random.new(each(0..10))
  rules = Rules {
    slots: each(3, 6),
    per_publisher: each(1, 3),
    per_topic: 2,
    percent: each(0, 25, 100),
    top: 6,
  }

  // Votes that are cast on the hour often tie, or land exactly on the margin.
  minutes_apart = each(60, 30, 1)
  run_steps(rules, List.filled_by(600, _ => busy_step(edit rng, minutes_apart)))
}

fn regrouping_step(edit rng: random.Rng) -> Step {
  id = rng.below(10)
  if rng.below(3) == 0 { :take_out_of_event(id) } else { :put_in_event(id, rng.below(4)) }
}

test "the library agrees with the model while stories are regrouped" {
  var rng = random.new(each(0..60))
  rules = Rules {
    slots: 1 + rng.below(6),
    per_publisher: 1 + rng.below(3),
    per_topic: 1 + rng.below(3),
    percent: 25 * rng.below(3),
    top: rng.below(7),
  }

  minutes_apart = each(60, 1)
  run_steps(rules, List.filled_by(600, _ => {
    if rng.below(8) == 0 { regrouping_step(edit rng) } else { busy_step(edit rng, minutes_apart) }
  }))
}

// Narrow limits and wide margins make many of the swaps lapse.
test "the library agrees with the model while editors swap stories in" {
  var rng = random.new(each(0..100))
  rules = Rules {
    slots: 2 + rng.below(5),
    per_publisher: 1 + rng.below(2),
    per_topic: 1 + rng.below(3),
    percent: 50 * rng.below(3),
    top: rng.below(7),
  }

  minutes_apart = each(60, 1)
  run_steps(rules, List.filled_by(600, _ => match rng.below(10) {
    0 => regrouping_step(edit rng)
    1..=4 => :swap_in(rng.below(10))
    else => busy_step(edit rng, minutes_apart)
  }))
}

// These votes all weigh the same, so scores often tie.
fn tying_vote(edit rng: random.Rng, id: Id) -> Step { :vote(id, rng.below(8), 0, 0) }

// Each round refiles some stories and swaps in most of those that aren't shown, so the swaps get in
// each other's way.
test "the library agrees with the model when several swaps meet in one refresh" {
  var rng = random.new(each(0..200))
  rules = Rules {
    slots: 3 + rng.below(4),
    per_publisher: 1 + rng.below(2),
    per_topic: 1 + rng.below(2),
    percent: 50 * rng.below(3),
    top: 6,
  }

  run_rounds(rules, 20, (edit both, round) => {
    for id in 0..10 {
      if round == 0 or rng.below(4) == 0 { both.apply(filing_step(edit rng, id)) }
      if round == 0 or rng.below(8) == 0 { both.apply(regrouping_step(edit rng)) }
      if round == 0 { both.apply(:put_in_event(id, id % 4)) }
      if rng.below(4) == 0 { both.apply(tying_vote(edit rng, id)) }
      both.apply(:unpin(id))
      chances = if both.model.was_at(id) is none { 3 } else { 1 }
      if rng.below(4) < chances { both.apply(:swap_in(id)) }
    }

    if rng.below(3) == 0 { both.apply(:pin(rng.below(10), rng.below(3))) }
  })
}

// Five events have two stories each, and all that are shown are swapped at once. So several swaps
// may get a second try, and compete for room again.
test "the library agrees with the model when every event is swapped" {
  var rng = random.new(each(0..200))
  rules = Rules {
    slots: 5,
    per_publisher: 1 + rng.below(2),
    per_topic: 1 + rng.below(2),
    percent: 100,
    top: 0,
  }

  run_rounds(rules, 20, (edit both, _) => {
    for id in 0..10 {
      both.apply(filing_step(edit rng, id))
      both.apply(:put_in_event(id, id % 5))
      if rng.below(8) == 0 { both.apply(tying_vote(edit rng, id)) }
    }

    both.refresh()
    for id in 0..10 {
      if both.model.was_at(id) is none { both.apply(:swap_in(id)) }
    }
  })
}

fn correcting_step(edit rng: random.Rng, model: Model) -> Step {
  id = rng.below(10)
  match rng.below(12) {
    0..=4 => :remove(rng.choice(model.last_page.filter_map(shown => shown)) else id)
    5..=6 => :put(rng.choice(model.removed.keys()) else id, rng.below(4), rng.below(4))
    7..=8 => :swap_in(id)
    9 => regrouping_step(edit rng)
    else => busy_step(edit rng, 60)
  }
}

// Each round regroups some stories, so an event may have several on the last page. It then makes
// swaps, and removes stories that were shown, among other calls.
test "the library agrees with the model when stories are removed while swaps wait" {
  var rng = random.new(each(0..200))
  rules = Rules {
    slots: 2 + rng.below(5),
    per_publisher: 1 + rng.below(2),
    per_topic: 1 + rng.below(3),
    percent: 50 * rng.below(3),
    top: rng.below(7),
  }

  run_rounds(rules, 20, (edit both, _) => {
    for id in 0..10 {
      is_new = not both.model.stories.has(id)
      if is_new or rng.below(4) == 0 { both.apply(filing_step(edit rng, id)) }
      if is_new or rng.below(4) == 0 { both.apply(:put_in_event(id, rng.below(4))) }
      if rng.below(4) == 0 { both.apply(tying_vote(edit rng, id)) }
    }

    for _ in 0..6 { both.apply(:swap_in(rng.below(10))) }
    for _ in 0..rng.below(7) { both.apply(correcting_step(edit rng, both.model)) }
  })
}

// This asks a second library for the plain page, and not the model.
fn Model.expect_pins_rightly_blamed(self) {
  var pinned = @load(), plain = @plain().load()
  shown = plain.refresh(now).entries.map(entry => entry.story)
  for off in pinned.refresh(now).left_off {
    if off.reason is :crowded_by_pins { expect shown.has(off.story) }
  }
}

// Each round has new pins and a few votes, so scores tie and some low scorers have just dropped
// off.
test "pins are only blamed for a story that's shown once they and the margin are gone" {
  var rng = random.new(each(0..200))
  has_events = each(false, true)
  rules = Rules {
    slots: 2 + rng.below(5),
    per_publisher: 1 + rng.below(3),
    per_topic: 1 + rng.below(3),
    percent: 50 * rng.below(3),
    top: rng.below(7),
  }

  run_rounds(rules, 10, (edit both, round) => {
    if round == 0 {
      for id in 0..10 { both.apply(filing_step(edit rng, id)) }
    }

    for id in 0..10 {
      both.apply(:unpin(id))
      if has_events and rng.below(4) == 0 { both.apply(regrouping_step(edit rng)) }
      if rng.below(5) == 0 { both.apply(:pin(id, rng.below(3))) }
      if rng.below(2) == 0 { both.apply(tying_vote(edit rng, id)) }
    }

    both.model.expect_pins_rightly_blamed()
  })
}
