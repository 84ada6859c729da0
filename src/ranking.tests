import ./fading { weight_at }

fn after(age: Duration) -> Weight { weight_at(Moment.from_seconds(1_800_000_000) + age, 1h) }

fn with_stories(count: Int) -> Ranking {
  var ranking = Ranking.new()
  for id in 1..=count { ranking.put(id, "post", "news") }
  ranking
}

fn Ranking.ids(self) -> List<StoryId> { @best_first().map((rank, _) => rank.1) }

test "a tie goes to the greater id" { expect with_stories(3).ids() == [3, 2, 1] }

test "one fresh vote outranks three that are two half-lives old, but not five" {
  var ranking = with_stories(3)
  for reader in 0..5 { expect ranking.vote(1, reader, after(0h)) }
  expect ranking.vote(2, 0, after(2h))
  for reader in 0..3 { expect ranking.vote(3, reader, after(0h)) }
  expect ranking.ids() == [1, 2, 3]
}

test "a retraction puts a story back where it was" {
  var ranking = with_stories(3)
  expect ranking.vote(1, 7, after(0h)) and not ranking.vote(1, 7, after(1h))
  expect ranking.ids() == [1, 3, 2]
  expect not ranking.retract(2, 7)
  expect ranking.retract(1, 7)
  expect ranking.ids() == [3, 2, 1]
}

test "a story that's refiled keeps its votes, and one that's removed loses them" {
  var ranking = with_stories(2)
  expect ranking.vote(1, 7, after(0h))
  ranking.put(1, "times", "sport")
  expect ranking.ids() == [1, 2]
  expect ranking.stories[1].publisher == "times" and ranking.stories[1].topic == "sport"

  expect ranking.remove(1) and not ranking.remove(1)
  expect ranking.ids() == [2]
  ranking.put(1, "post", "news")
  expect ranking.ids() == [2, 1]
}
