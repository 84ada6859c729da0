// What `Contest.winners` keeps true as it goes.

part of contest

type Ranks = [sorted.Entry<Rank, ()>]

// The incumbents before `next`, and the newcomers in the ranks before `seen`, have had their turn.
spec fn Contest.is_under_way(
  self,
  chosen: [Contender],
  incumbents: [Contender],
  next: Int,
  ranks: Ranks,
  seen: Int,
) -> Bool {
  0 <= next <= incumbents.size
    and 0 <= seen <= ranks.size
    and @has_started(chosen)
    and @has_served_incumbents(chosen, incumbents, next)
    and @has_served_newcomers(chosen, ranks, seen)
}

spec fn Contest.has_started(self, chosen: [Contender]) -> Bool {
  chosen.all_distinct(story => story.id)
    and every story in chosen { @is_current(story) }
    and every id, _ in @pins.slots {
      any story in chosen { story.id == id }
    }
}

spec fn Contest.has_served_incumbents(
  self,
  chosen: [Contender],
  incumbents: [Contender],
  next: Int,
) -> Bool {
  every at, incumbent in incumbents {
    if at < next {
      is_settled(incumbent, chosen, @limits)
    } else {
      every story in chosen {
        story.id != incumbent.id and story.standing() >= incumbent.standing()
      }
    }
  }
}

spec fn Contest.has_served_newcomers(self, chosen: [Contender], ranks: Ranks, seen: Int) -> Bool {
  every story in chosen {
    every at in seen..ranks.size {
      story.standing() >= (false, ranks[at].key.0, false)
        and (story.id != ranks[at].key.1 or not story.is_newcomer())
    }
  }
    and every story: Contender {
      if @is_current(story)
          and story.is_newcomer()
          and every at in seen..ranks.size { ranks[at].key.1 != story.id } {
        is_settled(story, chosen, @limits)
      }
    }
}

proof fn settling_is_fair(story: Contender, page: [Contender], limits: Limits) {
  claim if story.previous_slot is not none and is_settled(story, page, limits) {
    is_kept_or_fairly_dropped(story, page, limits)
  }
}
