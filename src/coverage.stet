// The "More coverage" line under a story on the page.

import ./fading { Weight }
import ./ranking { Ranking, StoryId }

pub data Coverage { story: StoryId, own_score: F64 }

// Returns the stories of this one's event that aren't shown, with the highest own score first.
pub fn more_coverage(
  story: StoryId,
  shown: Set<StoryId>,
  ranking: Ranking,
  fresh: Weight,
) -> List<Coverage> {
  proved require ranking.stories.has(story) and shown.has(story)

  claim lists_the_rest(result, story, shown, ranking, fresh)

  name = ranking.stories[story].event else return []
  rest = ranking.events[name].stories.keys().filter(id => not shown.has(id))
  var ranked = rest.map(id => (ranking.stories[id].own_score, id))
  ranked.sort_with((a, b) => a > b)
  ranked.map(((own_score, id)) => Coverage { story: id, own_score: own_score.in_votes(fresh) })
}

// The list has just the stories of this one's event that aren't shown, with their own scores. They
// go by those, and then by the greater id.
pub spec fn lists_the_rest(
  listed: [Coverage],
  story: StoryId,
  shown: Set<StoryId>,
  ranking: Ranking,
  fresh: Weight,
) -> Bool {
  every item in listed {
    ranking.stories.get(item.story) is some(other)
      and identical(item.own_score, other.own_score.in_votes(fresh))
  }
    and every id: StoryId {
      listed.any(item => item.story == id)
        == (ranking.are_together(story, id) and not shown.has(id))
    }
    and every j, lower in listed {
      every upper in listed[..j] {
        (ranking.stories[upper.story].own_score, upper.story)
          > (ranking.stories[lower.story].own_score, lower.story)
      }
    }
}
