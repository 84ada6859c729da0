// Ranks stories by votes that fade, and fills a front page with them.
//
// The caller passes the time in, and sends plain numbers, whose ranges are checked here. A value
// that broke a parameter's type would stop the call, and that would cost the Go server all of its
// votes.

// A panic would cost the server its votes too, so each export also says just where it could panic.
must only panic explicitly

import sorted

import ./src/contest { Terms }
import ./src/fading { HalfLife, Margin, weight_at }
import ./src/lapses { explains_lapses, lapsed_swaps, lists_lapses }
import ./src/limits { Limits, Natural, Quota }
import ./src/moves { lists_changes }
import ./src/page {
  Page, explains, entries_for, reasons_for, has_coverage, has_finite_scores, shows,
}
import ./src/pins { Pins, no_pins }
import ./src/problem { Problem }
import ./src/ranking { Ranking }
import ./src/slots { Slot, Slots }
import ./src/story { StoryId }
import ./src/swaps { make_swaps }
import ./src/tally { ReaderId }
import ./src/waiting {
  Waiting, are_due, are_vacant, drops_swap, has_one_per_event, leave_seat, leaves_seat, may_swap_in,
  seat_of, seat_to_take, share_event, take_back_seat,
}

pub data Settings {
  half_life: Duration,  // How long a vote takes to lose half of its worth.
  slots: Int,           // How many stories the page holds.
  per_publisher: Int,   // How many of those may have the same publisher.
  per_topic: Int,       // How many may have the same topic.
  // How far ahead a rival has to be, in hundredths of a percent of the holder's score.
  margin: Int,
  // How many of the highest scorers get a reason if they're left off. An event counts once, and
  // brings in all of its stories.
  explain_top: Int,
}

pub type FrontPage {
  half_life: HalfLife,
  explain_top: Natural,
  ranking: Ranking,
  limits: Limits,
  margin: Margin,
  pins: Pins,
  last_page: Slots = Map(),        // What was last shown or restored, from the top down.
  waiting_swaps: Waiting = Map(),  // The stories to swap in at the next refresh.
}
  // A call that's refused changes nothing.
  claim every method {
    if fails { identical(self, old self) }
  }
  // The settings never change, and a limit only changes when it's set.
  claim every method { @settings() == (old self).settings() }
  claim every method except [limit_publisher] {
    identical(@limits.publishers, old @limits.publishers)
  }
  claim every method except [limit_topic] { identical(@limits.topics, old @limits.topics) }
  // The page that the margin protects is the one that was last shown or restored.
  claim every method except [refresh, restore] { identical(@last_page, old @last_page) }
  // A vote stays until it's retracted or its story is removed, and only `vote` adds one.
  claim every method except [vote, retract, remove_story] { @ranking.keeps_votes(old @ranking) }
  // A story stays, with its publisher and its topic, until it's put again or removed.
  claim every method except [put_story, remove_story] { @ranking.keeps_filing(old @ranking) }
  // A story stays in its event until it's moved, taken out or removed.
  claim every method except [put_in_event, take_out_of_event, remove_story] {
    @ranking.keeps_events(old @ranking)
  }
  // A pin stays until an editor moves it or takes it off, or its story is removed.
  claim every method except [pin, unpin, remove_story] { identical(@pins, old @pins) }
  claim every story, slot in @pins.slots { @ranking.stories.has(story) and slot < @limits.slots }
  // Only `swap_in` adds a swap, and it waits until one of these calls drops it or uses it up.
  // `put_story` only takes back a vacated seat.
  claim every method except [
    swap_in,
    put_story,
    refresh,
    restore,
    remove_story,
    put_in_event,
    take_out_of_event,
  ] { identical(@waiting_swaps, old @waiting_swaps) }
  // An event has at most one swap waiting, which only keeps the seats of stories that are gone.
  claim has_one_per_event(@waiting_swaps, @ranking)
  claim are_vacant(@waiting_swaps, @ranking, @last_page)

spec fn FrontPage.settings(self) -> Settings {
  Settings {
    half_life: @half_life,
    slots: @limits.slots,
    per_publisher: @limits.publishers.usual,
    per_topic: @limits.topics.usual,
    margin: @margin,
    explain_top: @explain_top,
  }
}

export fn FrontPage.new(settings: Settings) -> FrontPage fails Problem {
  spec numbers = [
    settings.slots,
    settings.per_publisher,
    settings.per_topic,
    settings.margin,
    settings.explain_top,
  ]

  claim never panics
  claim succeeds == (settings.half_life > 0s and numbers.all(number => number >= 0))
  claim if succeeds { result.settings() == settings and result.is_blank() }

  half_life = HalfLife.of(settings.half_life) else fail Problem.half_life_not_positive
  limits = Limits {
    slots: setting(settings.slots),
    publishers: Quota { usual: setting(settings.per_publisher) },
    topics: Quota { usual: setting(settings.per_topic) },
  }

  margin = setting(settings.margin)
  explain_top = setting(settings.explain_top)
  FrontPage { half_life, explain_top, ranking: Ranking.new(), limits, margin, pins: no_pins }
}

spec fn FrontPage.is_blank(self) -> Bool {
  @ranking.stories.is_empty()
    and @ranking.events.is_empty()
    and @pins.slots.is_empty()
    and @last_page.is_empty()
    and @waiting_swaps.is_empty()
    and @limits.publishers.exceptions.is_empty()
    and @limits.topics.exceptions.is_empty()
}

fn setting(number: Int) -> Natural { Natural.of(number) else fail Problem.negative_setting }

// Gives one publisher a limit of its own. With 0, only its pinned stories are shown.
export fn FrontPage.limit_publisher(edit self, publisher: Str, limit: Int) fails Problem {
  claim never panics
  claim succeeds == (limit >= 0)
  claim if succeeds {
    sets_limit(@limits.publishers, old @limits.publishers, publisher, limit)
  }

  @limits.publishers.exceptions[publisher] = setting(limit)
}

// Gives one topic a limit of its own. With 0, only its pinned stories are shown.
export fn FrontPage.limit_topic(edit self, topic: Str, limit: Int) fails Problem {
  claim never panics
  claim succeeds == (limit >= 0)
  claim if succeeds { sets_limit(@limits.topics, old @limits.topics, topic, limit) }

  @limits.topics.exceptions[topic] = setting(limit)
}

// This name now has this limit, and every other name has the one that it had.
spec fn sets_limit(quota: Quota, before: Quota, name: Str, limit: Int) -> Bool {
  quota.exceptions.get(name) is some(own) and own == limit and every other: Str {
    other == name or quota.exceptions.get(other) == before.exceptions.get(other)
  }
}

// Adds a story. If it's already there, this sets its publisher and topic, and it keeps its votes
// and its event.
export fn FrontPage.put_story(edit self, story: StoryId, publisher: Str, topic: Str) {
  claim never panics except [sorted.SortedMap.count_one_more]  // That takes 2^48 stories.
  claim @ranking.stories.get(story) is some(filed)
    and filed.publisher == publisher
    and filed.topic == topic
  claim @ranking.keeps_other_stories(old @ranking, story)
  claim @waiting_swaps.keys() == (old @waiting_swaps).keys()
  claim every swap, vacated in old @waiting_swaps {
    @waiting_swaps.get(swap) is some(kept) and kept == vacated.filter(seat => seat.story != story)
  }

  if @last_page.has(story) { take_back_seat(story, edit @waiting_swaps) }
  @ranking.put(story, publisher, topic)
}

// Forgets a story, its votes, its pin and its swap, and takes it out of its event. If another story
// of that event is waiting to be swapped in, it can still replace this one. Returns false if the
// story isn't there.
export fn FrontPage.remove_story(edit self, story: StoryId) -> Bool {
  claim never panics
  claim result == (old @ranking).stories.has(story)
  claim not @ranking.stories.has(story) and not @pins.slots.has(story)
  claim @ranking.only_rescores_event_of(old @ranking, story)
  claim keeps_other_pins(@pins, old @pins, story)
  claim not @waiting_swaps.has(story)
  claim every swap: StoryId {
    swap == story
      or leaves_seat(story, swap, @waiting_swaps, old @waiting_swaps, (old self).terms())
  }

  @waiting_swaps.swap_remove(story)
  if seat_of(story, @terms()) is some(seat) { leave_seat(seat, edit @waiting_swaps, @ranking) }
  _ = @pins.unpin(story)
  @ranking.remove(story)
}

// Puts a story in an event, and takes it out of any other.
export fn FrontPage.put_in_event(edit self, story: StoryId, event: Str) fails Problem {
  claim never panics
  claim succeeds == (old @ranking).stories.has(story)
  claim if succeeds { @ranking.event_of(story) == event }
  claim @ranking.keeps_other_events(old @ranking, story)
  claim if succeeds and (old @ranking).event_of(story) != event {
    drops_swap(@waiting_swaps, old @waiting_swaps, story)
  } else {
    identical(@waiting_swaps, old @waiting_swaps)
  }

  if not @ranking.stories.has(story) { fail Problem.unknown_story }
  if @ranking.stories[story].event != event { @waiting_swaps.swap_remove(story) }
  @ranking.put_in_event(story, event)
}

// Leaves a story by itself. Returns false if it wasn't in an event.
export fn FrontPage.take_out_of_event(edit self, story: StoryId) -> Bool fails Problem {
  claim never panics
  claim succeeds == (old @ranking).stories.has(story)
  claim if succeeds { result == ((old @ranking).event_of(story) is not none) }
  claim @ranking.event_of(story) is none
  claim @ranking.keeps_other_events(old @ranking, story)
  claim if succeeds { drops_swap(@waiting_swaps, old @waiting_swaps, story) }

  if not @ranking.stories.has(story) { fail Problem.unknown_story }
  @waiting_swaps.swap_remove(story)
  @ranking.take_out_of_event(story)
}

// Counts a reader's vote. Returns false, and keeps the first, if they already have one for this
// story.
export fn FrontPage.vote(
  edit self,
  story: StoryId,
  reader: ReaderId,
  cast_at: Moment,
  now: Moment,
) -> Bool fails Problem {
  spec before = old @ranking
  spec first = before.vote_of(story, reader)

  claim never panics except [weight_at]
  claim succeeds == (before.stories.has(story) and cast_at <= now)
  claim if succeeds { result == (first is none) }
  claim @ranking.vote_of(story, reader)
    == if succeeds and result { some(weight_at(cast_at, @half_life)) } else { first }
  claim @ranking.keeps_other_votes(before, story, reader)

  if not @ranking.stories.has(story) { fail Problem.unknown_story }

  // A vote that's dated ten half-lives ahead would count as a thousand.
  if cast_at > now { fail Problem.vote_in_future }
  @ranking.vote(story, reader, weight_at(cast_at, @half_life))
}

// Takes back a reader's vote. Returns false if they have none for this story.
export fn FrontPage.retract(edit self, story: StoryId, reader: ReaderId) -> Bool fails Problem {
  spec before = old @ranking

  claim never panics
  claim succeeds == before.stories.has(story)
  claim if succeeds { result == (before.vote_of(story, reader) is not none) }
  claim @ranking.vote_of(story, reader) is none
  claim @ranking.keeps_other_votes(before, story, reader)

  if not @ranking.stories.has(story) { fail Problem.unknown_story }
  @ranking.retract(story, reader)
}

// Pins a story to a slot, or moves its pin. Another story's pin has to be taken off that slot
// first.
export fn FrontPage.pin(edit self, story: StoryId, slot: Int) fails Problem {
  spec is_free = every other, taken in old @pins.slots { other == story or taken != slot }

  claim never panics
  claim succeeds == (@ranking.stories.has(story) and 0 <= slot < @limits.slots and is_free)
  claim if succeeds { @pins.slots.get(story) is some(pinned) and pinned == slot }

  claim keeps_other_pins(@pins, old @pins, story)

  if not @ranking.stories.has(story) { fail Problem.unknown_story }
  if not 0 <= slot < @limits.slots { fail Problem.no_such_slot }
  if not @pins.pin(story, slot) { fail Problem.slot_taken }
}

// Leaves a story to compete like any other. Returns false if it wasn't pinned.
export fn FrontPage.unpin(edit self, story: StoryId) -> Bool {
  claim never panics
  claim result == (old @pins).slots.has(story) and not @pins.slots.has(story)
  claim keeps_other_pins(@pins, old @pins, story)

  @pins.unpin(story)
}

spec fn keeps_other_pins(pins: Pins, before: Pins, story: StoryId) -> Bool {
  every other: StoryId {
    other == story or pins.slots.get(other) == before.slots.get(other)
  }
}

// Has the next refresh show this story in place of the highest that its event had on the last page.
// It cancels any swap that's waiting for that event.
export fn FrontPage.swap_in(edit self, story: StoryId) fails Problem {
  claim never panics
  claim succeeds == may_swap_in(story, [], (old self).terms())
  claim identical(self, FrontPage { ..old self, waiting_swaps: @waiting_swaps })
  claim if seat_to_take(story, [], (old self).terms()) returns highest {
    every other: StoryId {
      if not @ranking.are_together(story, other) {
        @waiting_swaps.get(other) == (old @waiting_swaps).get(other)
      } else if other == story and story != highest.story {
        @waiting_swaps.get(other) is some(vacated) and vacated.is_empty()
      } else {
        not @waiting_swaps.has(other)
      }
    }
  }

  seat = seat_to_take(story, [], @terms())
  @waiting_swaps.retain((other, _) => not share_event(story, other, @ranking))
  if story != seat.story { @waiting_swaps[story] = [] }
}

pub data Place { slot: Int, story: StoryId }

// Says what the last page was, so that the margin still protects its stories after a restart. This
// doesn't pin them, and it drops any swaps that are waiting.
export fn FrontPage.restore(edit self, last_page: [Place]) fails Problem {
  claim never panics
  claim succeeds == could_be_shown(last_page)
  claim if succeeds { has_just(@last_page, last_page) }
  claim if succeeds { @waiting_swaps.is_empty() }

  var restored: Slots = Map()
  top_down = last_page.sorted_by(place => place.slot)
  for at, place in top_down {
    invariant could_be_shown(top_down[..at]) and has_just(restored, top_down[..at])

    slot = Slot.of(place.slot) else fail Problem.no_such_slot
    if restored.put(place.story, slot) is not none { fail Problem.story_repeated }
    if at > 0 and top_down[at - 1].slot == slot { fail Problem.slot_repeated }
  }

  @last_page = restored
  @waiting_swaps.clear()
}

spec fn could_be_shown(page: [Place]) -> Bool {
  page.all(place => place.slot >= 0)
    and page.all_distinct(place => place.story)
    and page.all_distinct(place => place.slot)
}

// The map has the page's stories in their slots, and no others.
spec fn has_just(slots: Slots, page: [Place]) -> Bool {
  every place in page { slots.get(place.story) is some(slot) and slot == place.slot }
    and every story, _ in slots {
      any place in page { place.story == story }
    }
}

// Fills the page, and remembers it for next time. The time only sets the scale of the scores that
// are reported.
export fn FrontPage.refresh(edit self, now: Moment) -> Page {
  spec terms = (old self).terms()
  spec real = make_swaps(old @waiting_swaps, terms)
  spec plain = make_swaps(old @waiting_swaps, Terms { ..terms, pins: no_pins, margin: 0 })

  claim never panics except [weight_at]

  // The caller gets just the page that `next_page`'s claims describe, and a true reason for just
  // the stories that `passed_over`'s do.
  claim shows(result.entries, real.contest.next_page(), weight_at(now, @half_life))
  claim has_coverage(result.entries, @ranking, weight_at(now, @half_life))
  claim if plain.contest.next_page() returns plain_page {
    explains(
      result.left_off,
      real.contest.passed_over(@last_page, @explain_top),
      real.contest.next_page(),
      plain_page,
      real.contest,
      weight_at(now, @half_life),
    )
  }

  // Pins are only blamed for a story that would be shown with no pins and no margin.
  claim if plain.contest.next_page() returns plain_page {
    every off in result.left_off {
      if off.reason is :crowded_by_pins { plain_page.any(story => story.id == off.story) }
    }
  }

  // Each story that an editor has pinned is in its slot, and no other is said to be pinned.
  claim every story, slot in @pins.slots {
    any entry in result.entries { entry.story == story and entry.slot == slot }
  }

  claim every entry in result.entries { entry.is_pinned == @pins.slots.has(entry.story) }

  // A story that isn't pinned is never shown with another story of its event.
  claim every entry in result.entries {
    every other in result.entries {
      entry.is_pinned
        or other.story == entry.story
        or not @ranking.are_together(entry.story, other.story)
    }
  }

  // Only a swap that was waiting acts, and none is left for a later refresh.
  claim are_due(real.acting, old @waiting_swaps, terms) and @waiting_swaps.is_empty()
  claim every story, _ in real.acting {
    any entry in result.entries { entry.story == story and not entry.is_pinned }
  }

  // Each swap that was due is shown or listed, and what's said of it is true of this page.
  claim lists_lapses(result.lapsed, real.due, @last_page)
  claim explains_lapses(result.lapsed, real.contest.next_page(), real.contest)

  claim if (old @waiting_swaps).is_empty() { identical(real.contest.places, old @last_page) }

  claim has_finite_scores(result.entries)
  claim every off in result.left_off { off.score.is_finite() }
  claim every entry in result.entries { entry.slot < @limits.slots }
  claim identical(@ranking, old @ranking)
  claim lists_changes(result.moves, old @last_page, @last_page)

  // The next call's incumbents are this page's stories.
  claim every entry in result.entries { @last_page.get(entry.story) == entry.slot }
  claim every story, _ in @last_page {
    any entry in result.entries { entry.story == story }
  }

  // With no pins and no margin, different swaps might act.
  real = make_swaps(@waiting_swaps, @terms())
  plain = make_swaps(@waiting_swaps, Terms { ..@terms(), pins: no_pins, margin: 0 })

  fresh = weight_at(now, @half_life)
  page = real.contest.next_page()
  prove every story in page { story.pin == @pins.slots.get(story.id) }
  entries = entries_for(page, @ranking, fresh)
  prove every entry in entries { entry.is_pinned == @pins.slots.has(entry.story) }
  new_page = Map.of(entries, entry => (entry.story, entry.slot))
  moved = moves.between(@last_page, new_page)
  lapsed = lapsed_swaps(real.due, new_page, page, real.contest)
  owed = real.contest.passed_over(new_page, @explain_top)
  left_off = reasons_for(owed, page, real.contest, plain.contest, fresh)

  @last_page = new_page
  @waiting_swaps.clear()
  Page { entries, moves: moved, left_off, lapsed }
}

fn FrontPage.terms(self) -> Terms {
  // The exports' claims call this too, so these are what tie them to what's stored.
  claim identical(result.ranking, @ranking) and identical(result.limits, @limits)
  claim result.margin == @margin and identical(result.pins, @pins)
  claim identical(result.last_page, @last_page)

  Terms { ranking: @ranking, limits: @limits, margin: @margin, pins: @pins, last_page: @last_page }
}
