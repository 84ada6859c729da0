// The page that a refresh returns, with its entries and its reasons.

import ./contender { Contender }
import ./contest { Contest }
import ./coverage { Coverage, lists_the_rest, more_coverage }
import ./fading { Weight }
import ./lapses { Lapse }
import ./layout
import ./moves { Move }
import ./ranking { Ranking }
import ./reasons { Reason, is_first_true_reason, is_left_off, why_left_off }
import ./slots { Slot }
import ./story { StoryId }

pub data Entry {
  slot: Slot,  // The top slot is 0.
  story: StoryId,
  publisher: Text,
  topic: Text,
  score: F64,  // How many fresh votes its event's votes are worth, up to the largest finite F64.
  own_score: F64,  // The same for just this story's votes.
  is_pinned: Bool,
  // The stories of its event that aren't shown, with the best first.
  more_coverage: List<Coverage>,
}

pub data LeftOff { story: StoryId, score: F64, reason: Reason }

pub data Page {
  entries: List<Entry>,  // From the top down. An empty slot has no entry.
  moves: List<Move>,     // What changed since the last refresh.
  // The high scorers that aren't shown, and the stories that just dropped off.
  left_off: List<LeftOff>,
  // The stories whose swaps lapsed and that aren't shown, by the places that they'd have taken.
  lapsed: List<Lapse>,
}

pub spec fn shows(entries: [Entry], page: [Contender], fresh: Weight) -> Bool {
  entries.size == page.size and every at, entry in entries {
    entry.slot == (page[at].pin else at)
      and entry.story == page[at].id
      and entry.publisher == page[at].publisher
      and entry.topic == page[at].topic
      and identical(entry.score, page[at].score.in_votes(fresh))
      and identical(entry.own_score, page[at].own_score.in_votes(fresh))
      and entry.is_pinned == (page[at].pin is not none)
  }
}

pub spec fn has_coverage(entries: [Entry], ranking: Ranking, fresh: Weight) -> Bool {
  shown = Set.of(entries.map(entry => entry.story))
  every entry in entries {
    lists_the_rest(entry.more_coverage, entry.story, shown, ranking, fresh)
  }
}

pub spec fn has_finite_scores(entries: [Entry]) -> Bool {
  every entry in entries {
    entry.score.is_finite()
      and entry.own_score.is_finite()
      and every listed in entry.more_coverage { listed.own_score.is_finite() }
  }
}

pub fn entries_for(page: [Contender], ranking: Ranking, fresh: Weight) -> List<Entry> {
  proved require every story in page {
    ranking.stories.has(story.id) and story.score.is_in_range() and story.own_score.is_in_range()
  }

  claim shows(result, page, fresh) and has_coverage(result, ranking, fresh)
  claim has_finite_scores(result)

  shown = Set.of(page.map(story => story.id))
  var entries = List<Entry>()
  for at, story in page {
    entries.push(Entry {
      slot: layout.slot_at(page, at),
      story: story.id,
      publisher: story.publisher,
      topic: story.topic,
      score: story.score.in_votes(fresh),
      own_score: story.own_score.in_votes(fresh),
      is_pinned: story.pin is not none,
      more_coverage: more_coverage(story.id, shown, ranking, fresh),
    })
  }

  entries
}

pub spec fn explains(
  left_off: [LeftOff],
  owed: [Contender],
  page: [Contender],
  plain_page: [Contender],
  contest: Contest,
  fresh: Weight,
) -> Bool {
  left_off.size == owed.size and every at, off in left_off {
    off.story == owed[at].id
      and identical(off.score, owed[at].score.in_votes(fresh))
      and is_first_true_reason(
        off.reason,
        owed[at],
        page,
        contest,
        is_on_plain_page: plain_page.any(story => story.id == off.story),
      )
  }
}

pub fn reasons_for(
  owed: [Contender],
  page: [Contender],
  contest: Contest,
  plain: Contest,
  fresh: Weight,
) -> List<LeftOff> {
  spec plain_page = plain.next_page()

  proved require identical(plain.ranking, contest.ranking) and plain.pins.slots.is_empty()
  proved require every story in owed { is_left_off(story, page, contest) }

  claim explains(result, owed, page, plain_page, contest, fresh)
  claim every off in result { off.score.is_finite() }

  why = why_left_off(owed, page, contest, plain)
  List.filled_by(owed.size, at => LeftOff {
    story: owed[at].id,
    score: owed[at].score.in_votes(fresh),
    reason: why[at],
  })
}
