// The "More coverage" line under a story on the page.

import ./fading { Weight }
import ./ranking { Ranking }
import ./story { StoryId }

pub data Coverage { story: StoryId, own_score: F64 }

// Returns the stories of this one's event that aren't shown, with the highest own score first.
pub fn more_coverage(
  story: StoryId,
  shown: Set<StoryId>,
  ranking: Ranking,
  fresh: Weight,
) -> List<Coverage> {
  proved require ranking.stories.has(story) and shown.has(story)

  claim lists_the_rest(result, story, shown, ranking, fresh)
  claim every item in result { item.own_score.is_finite() }

  name = ranking.stories[story].event else return []
  prove every id: StoryId {
    ranking.events[name].stories.has(id) == (ranking.event_of(id) == name)
  }

  rest = ranking.events[name].stories.keys().filter(id => not shown.has(id))
  prove every id: StoryId {
    rest.has(id) == (ranking.are_together(story, id) and not shown.has(id))
  }

  var ranked = rest.map(id => (ranking.stories[id].own_score, id))
  prove ranked.all_distinct(rank => rank.1)
  prove every id: StoryId { ranked.any(rank => rank.1 == id) == rest.has(id) }
  ranked.sort_with((a, b) => a > b)
  prove every id: StoryId { ranked.any(rank => rank.1 == id) == rest.has(id) }
  prove every rank in ranked { ranking.stories.get(rank.1)?.own_score == rank.0 }
  prove every j in 0..ranked.size {
    every i in 0..j { ranked[i] > ranked[j] }
  }

  listed =
    ranked.map(((own_score, id)) => Coverage { story: id, own_score: own_score.in_votes(fresh) })
  prove every id: StoryId { listed.any(item => item.story == id) == rest.has(id) }
  listed
}

// The list has just the stories of this one's event that aren't shown, with their own scores. They
// go by those, and then by the greater id.
pub spec fn lists_the_rest(
  listed: [Coverage],
  story: StoryId,
  shown: Set<StoryId>,
  ranking: Ranking,
  fresh: Weight,
) -> Bool {
  opaque

  every item in listed {
    ranking.stories.get(item.story) is some(other)
      and identical(item.own_score, other.own_score.in_votes(fresh))
  }
    and every id: StoryId {
      listed.any(item => item.story == id)
        == (ranking.are_together(story, id) and not shown.has(id))
    }
    and every j, lower in listed {
      every upper in listed[..j] {
        (ranking.stories[upper.story].own_score, upper.story)
          > (ranking.stories[lower.story].own_score, lower.story)
      }
    }
}
