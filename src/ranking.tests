import ./fading { weight_at }

fn after(age: Duration) -> Weight { weight_at(Moment.from_seconds(1_800_000_000) + age, 1h) }

fn with_stories(count: Int) -> Ranking {
  var ranking = Ranking.new()
  for id in 1..=count { ranking.put(id, "post", "news") }
  ranking
}

fn Ranking.ids(self) -> List<StoryId> { @best_first().map((rank, _) => rank.1) }

test "a tie goes to the greater id" { expect with_stories(3).ids() == [3, 2, 1] }

test "one fresh vote outranks three that are two half-lives old, but not five" {
  var ranking = with_stories(3)
  for reader in 0..5 { expect ranking.vote(1, reader, after(0h)) }
  expect ranking.vote(2, 0, after(2h))
  for reader in 0..3 { expect ranking.vote(3, reader, after(0h)) }
  expect ranking.ids() == [1, 2, 3]
}

test "a retraction puts a story back where it was" {
  var ranking = with_stories(3)
  expect ranking.vote(1, 7, after(0h)) and not ranking.vote(1, 7, after(1h))
  expect ranking.ids() == [1, 3, 2]
  expect not ranking.retract(2, 7)
  expect ranking.retract(1, 7)
  expect ranking.ids() == [3, 2, 1]
}

test "a story that's refiled keeps its votes, and one that's removed loses them" {
  var ranking = with_stories(2)
  expect ranking.vote(1, 7, after(0h))
  ranking.put(1, "times", "sport")
  expect ranking.ids() == [1, 2]
  expect ranking.stories[1].publisher == "times" and ranking.stories[1].topic == "sport"

  expect ranking.remove(1) and not ranking.remove(1)
  expect ranking.ids() == [2]
  ranking.put(1, "post", "news")
  expect ranking.ids() == [2, 1]
}

// Returns a story's score and its own score, two hours after the start.
fn Ranking.worth(self, id: StoryId) -> (F64, F64) {
  (@stories[id].score.in_votes(after(2h)), @stories[id].own_score.in_votes(after(2h)))
}

test "a reader counts once toward an event, by their latest vote, whichever arrives first" {
  var ranking = with_stories(3)
  is_grouped_first = each(true, false)
  if is_grouped_first {
    for id in 1..=3 { ranking.put_in_event(id, "storm") }
  }

  for id in each([1, 2, 3], [3, 2, 1], [2, 3, 1]) {
    expect ranking.vote(id, 7, after(1h * (id - 1)))
  }

  for id in 1..=3 { ranking.put_in_event(id, "storm") }
  expect ranking.worth(1) == (1.0, 0.25) and ranking.worth(3) == (1.0, 1.0)

  // Each time that the latest goes, the next latest counts.
  expect ranking.retract(3, 7) and ranking.worth(1) == (0.5, 0.25)
  expect ranking.take_out_of_event(2) and ranking.worth(1) == (0.25, 0.25)
  expect ranking.remove(1) and ranking.worth(3) == (0.0, 0.0)
}

test "of two votes that were cast at the same time, either one counts without the other" {
  var ranking = with_stories(2)
  for id in 1..=2 {
    ranking.put_in_event(id, "storm")
    expect ranking.vote(id, 7, after(2h))
  }

  expect ranking.retract(each(1, 2), 7) and ranking.worth(1).0 == 1.0
}

test "stories with the same score go by their own scores, even across events" {
  var ranking = with_stories(5)
  for at, votes in [3, 1, 2, 2, 4] {
    for reader in 0..votes { expect ranking.vote(at + 1, 10 * at + reader, after(0h)) }
  }

  for id in 1..=4 {
    ranking.put_in_event(id, if id <= 2 { "storm" } else { "budget" })
  }

  expect ranking.ids() == [5, 1, 4, 3, 2]
}

test "undoing a grouping leaves no trace, and an event with no stories is forgotten" {
  var ranking = with_stories(2)
  expect ranking.vote(1, 7, after(7m)) and ranking.vote(1, 8, after(100m))
  expect ranking.vote(2, 7, after(each(0h, 1h, 70h, 100_000h)))
  ranking.put_in_event(1, "storm")
  before = ranking.order.keys()

  ranking.put_in_event(2, "storm")
  ranking.put_in_event(2, "budget")
  expect ranking.order.keys() == before
  expect ranking.take_out_of_event(2) and not ranking.take_out_of_event(2)
  expect ranking.order.keys() == before and ranking.events.keys() == ["storm"]
  expect ranking.remove(1) and ranking.events.is_empty()
}
