// Decides which stories are on the page.

part proofs/contest

import sorted

import ./contender { Contender, Group }
import ./fading { Margin, Score, bar_for, bar_is_exact, is_beyond_margin, order_is_exact }
import ./goal { Goal }
import ./layout { arrange, has_climbed, has_no_unfair_pass, has_rising_slots, has_sound_bars }
import ./limits { Limits, Natural }
import ./lineup { Lineup, is_settled, keeps_limits }
import ./pins { Pins }
import ./ranking { Rank, Ranking }
import ./rules {
  has_no_story_held_back, is_fairly_ordered, is_shown_or_fairly_left_off, is_within_limits,
  may_come_first,
}
import ./slots { Slots }
import ./story { StoryId }

// What a refresh starts from, before any swap is made. It's borrowed, so trying other terms copies
// no stories.
pub data Terms {
  ranking: read Ranking,
  limits: read Limits,
  margin: Margin,
  pins: read Pins,
  last_page: read Slots,
}

// All that the next page depends on, which is the terms and the outcome of some swaps.
pub data Contest {
  ranking: read Ranking,
  limits: read Limits,
  margin: Margin,
  pins: read Pins,
  last_page: read Slots,
  // The places that the margin protects. They're the last page's, unless a swap has handed one
  // over.
  places: Slots,
}

pub spec fn Contest.has_terms(self, terms: Terms) -> Bool {
  identical(@ranking, terms.ranking)
    and identical(@limits, terms.limits)
    and @margin == terms.margin
    and identical(@pins, terms.pins)
    and identical(@last_page, terms.last_page)
}

pub fn Contest.contender(self, id: StoryId) -> Contender {
  proved require @ranking.stories.has(id)

  claim result.id == id and @is_current(result)

  story = @ranking.stories[id]
  Contender {
    id,
    publisher: story.publisher,
    topic: story.topic,
    event: story.event,
    score: story.score,
    own_score: story.own_score,
    bar: story.score.plus_margin(@margin),
    pin: @pins.slots.get(id),
    place: @places.get(id),
  }
}

// The contender stands for one of the ranking's stories, and has the facts about it right.
pub spec fn Contest.is_current(self, contender: Contender) -> Bool {
  @ranking.stories.get(contender.id) is some(story)
    and contender.publisher == story.publisher
    and contender.topic == story.topic
    and contender.event == story.event
    and contender.score == story.score
    and contender.own_score == story.own_score
    and contender.score.is_in_range()
    and contender.own_score.is_in_range()
    and (contender.bar.exponent, contender.bar.mantissa) == bar_for(story.score, @margin)
    and contender.pin == @pins.slots.get(contender.id)
    and contender.place == @places.get(contender.id)
}

// Returns the stories of the next page, from the top down.
pub fn Contest.next_page(self) -> List<Contender> {
  proved require every id, _ in @pins.slots { @ranking.stories.has(id) }

  claim terminates  // Claims on reasons speak of a plain page that no call fills to the end.
  claim every story in result { @is_current(story) }
  claim is_within_limits(result, @limits)
  claim result.all_distinct(story => story.id)

  // Every pinned story is there, and `slot_at` gives it its own slot.
  claim every id, slot in @pins.slots {
    any story in result { story.id == id and story.pin == slot }
  }

  claim has_rising_slots(result)

  // No story is left off while there's room for it, and the margin protects those that were there.
  claim every story: Contender {
    if @is_current(story) { is_shown_or_fairly_left_off(story, result, @limits, @margin) }
  }

  claim is_fairly_ordered(result, @margin)
  claim has_no_story_held_back(result, @margin)

  // The room was given out in turn.
  claim keeps_limits(result, @limits)
  claim every story: Contender {
    if @is_current(story) { is_settled(story, result, @limits) }
  }

  chosen = @winners(:whole_page)
  page = arrange(chosen)

  proof limits_agree(page, @limits)
  proof passes_are_fair(self, page)
  proof bars_are_above_scores(self, chosen)
  proof climbs_are_complete(self, page)
  prove every story: Contender {
    if @is_current(story) { is_shown_or_fairly_left_off(story, page, @limits, @margin) }
  } by {
    settling_is_fair(self, story, page)
  }

  page
}

// Returns those of these stories that would be on the next page, without filling the rest of it.
pub fn Contest.shown_among(self, ids: [StoryId]) -> Set<StoryId> {
  proved require every id, _ in @pins.slots { @ranking.stories.has(id) }
  proved require every id in ids { @ranking.stories.has(id) }

  claim every id in ids { result.has(id) == @next_page().any(story => story.id == id) }

  if ids.is_empty() { return Set() }
  asked = @contenders(ids)
  chosen = @winners(:deciding(asked))
  proof stopping_changes_nothing(self, asked, chosen, @next_page())
  Set.of(chosen.map(story => story.id)).intersection(Set.of(ids))
}

// Returns the stories of the next page, at least as far as the turns of all that score this much.
pub fn Contest.shown_down_to(self, score: Score) -> List<Contender> {
  proved require every id, _ in @pins.slots { @ranking.stories.has(id) }

  claim result.all_distinct(story => story.id) and keeps_limits(result, @limits)
  claim @could_start_with(result)
  claim every story in result { @next_page().has(story) }
  claim every story: Contender {
    if @is_current(story) and story.standing() >= (false, score, false) {
      is_settled(story, result, @limits)
    }
  }

  claim every story in @next_page() {
    if story.standing() >= (false, score, false) { result.has(story) }
  }

  chosen = @winners(:down_to(score))
  proof stopping_changes_nothing(self, chosen, chosen, @next_page())
  chosen
}

// Takes the pinned stories, and then each other story that there's room for, in turn, until the
// goal is met. The ranking already has the newcomers in that order, so only the incumbents are
// sorted.
fn Contest.winners(self, goal: Goal) -> List<Contender> {
  from self
  proved require every id, _ in @pins.slots { @ranking.stories.has(id) }

  claim every story in result { @is_current(story) }
  claim keeps_limits(result, @limits)
  claim result.all_distinct(story => story.id)
  claim every id, _ in @pins.slots {
    any story in result { story.id == id }
  }

  claim @skips_no_turn(result)
  claim every story: Contender {
    if @is_current(story) and goal.needs(story) { is_settled(story, result, @limits) }
  }

  var lineup = Lineup.new(@contenders(@pins.slots.keys()), @limits)
  incumbents = @unpinned_incumbents()
  var next = 0, remaining = goal
  walk = @ranking.best_first()
  spec ranks = walk.remaining()
  spec var seen = 0
  for entry in walk {
    invariant @is_under_way(lineup.chosen, incumbents, next, ranks, seen)
    invariant identical(_rest.remaining(), ranks[seen..])
    invariant @has_settled_the_rest(remaining, goal, lineup.chosen)

    if lineup.is_full() { break }

    prove entry.key == ranks[seen].key
    story = @contender(entry.key.1)
    if story.is_newcomer() {
      while next < incumbents.size and not story.beats(incumbents[next]) {
        invariant @is_under_way(lineup.chosen, incumbents, next, ranks, seen)

        lineup.offer(incumbents[next])
        next += 1
      }

      lineup.offer(story)
      prove @is_under_way(lineup.chosen, incumbents, next, ranks, seen + 1)
      prove every other in lineup.chosen { other.turn() >= story.turn() }
      prove every other: Contender {
        if @is_current(other) and other.turn() >= story.turn() {
          is_settled(other, lineup.chosen, @limits)
        }
      }

      if remaining.advance(story, lineup) { return lineup.chosen }
    }

    spec seen += 1
  }

  for at in next..incumbents.size {
    invariant @is_under_way(lineup.chosen, incumbents, at, ranks, ranks.size)

    lineup.offer(incumbents[at])
  }

  lineup.chosen
}

// Returns them in turn.
pub fn Contest.unpinned_incumbents(self) -> List<Contender> {
  claim every story in result { @is_current(story) }
  claim every story in result { story.pin is none and story.place is not none }
  claim result.all_distinct(story => story.id)
  claim every j in 0..result.size {
    every i in 0..j { result[i].turn() >= result[j].turn() }
  }

  claim every story: Contender {
    if @is_current(story) and story.pin is none and story.place is not none { result.has(story) }
  }

  ids = @places.keys().filter(id => @ranking.stories.has(id) and not @pins.slots.has(id))
  var stories = @contenders(ids)
  stories.sort_with((a, b) => a.turn() > b.turn())
  stories
}

fn Contest.contenders(self, ids: [StoryId]) -> List<Contender> {
  from self
  proved require every id in ids { @ranking.stories.has(id) }

  claim result.size == ids.size
  claim every at, story in result { story.id == ids[at] and @is_current(story) }

  var stories = List<Contender>()
  for id in ids { stories.push(@contender(id)) }
  stories
}

// Returns the stories that are owed a reason for not being on the new page, with the best first.
// They're the stories of the `top` best events, and those that were on the last page.
pub fn Contest.passed_over(self, new_page: Slots, top: Natural) -> List<Contender> {
  claim every story in result { @is_current(story) and not new_page.has(story.id) }
  claim every id, _ in @ranking.stories {
    result.any(story => story.id == id)
      == (not new_page.has(id) and (@last_page.has(id) or @ranking.is_in_top_events(id, top)))
  }

  var ids = @ranking.stories_of_top_events(top)
  ids.extend(@last_page.keys().filter(id => @ranking.stories.has(id)))
  prove every id, _ in @ranking.stories {
    ids.has(id) == (@last_page.has(id) or @ranking.is_in_top_events(id, top))
  }

  owed = ids.keys().filter(id => not new_page.has(id))
  prove every id: StoryId { owed.has(id) == (ids.has(id) and not new_page.has(id)) }
  prove every id in owed { @ranking.stories.has(id) }  // Without this, the proof is far slower.
  var stories = @contenders(owed)
  prove every id: StoryId { stories.any(story => story.id == id) == owed.has(id) }
  stories.sort_with((a, b) => (a.score, a.own_score, a.id) > (b.score, b.own_score, b.id))
  prove every id: StoryId { stories.any(story => story.id == id) == owed.has(id) }
  stories
}
