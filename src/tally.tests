import ./fading { weight_at }

const start = Moment.from_seconds(1_800_000_000)

fn after(age: Duration) -> Weight { weight_at(start + age, 1h) }

test "a reader's second vote changes nothing" {
  var tally = Tally.new()
  expect tally.add(7, after(0h))
  expect not tally.add(7, after(1h))
  expect tally.score().in_votes(after(1h)) == 0.5
}

test "votes of different ages add up" {
  var tally = Tally.new()
  for reader, age in [2h, 0h, 1h, 2h] { expect tally.add(reader, after(age)) }
  expect tally.score().in_votes(after(2h)) == 2.75
}

test "retracting a new vote brings back a score that it dwarfed" {
  var tally = Tally.new()
  expect tally.add(1, after(7m)) and tally.add(2, after(100m))
  before = tally.score()

  expect tally.add(3, after(each(1h, 40h, 70h, 100_000h)))
  expect tally.score() > before
  expect tally.retract(3)
  expect tally.score() == before
}

test "a vote can only be retracted once" {
  var tally = Tally.new()
  expect not tally.retract(1)
  expect tally.add(1, after(5m)) and tally.retract(1)
  expect not tally.retract(1)
  expect tally.score() == no_votes
}

test "a vote in each of many eras comes to two votes" {
  var tally = Tally.new()
  for hour in 0..=500 { expect tally.add(hour, after(1h * hour)) }
  expect tally.score().in_votes(after(500h)).is_near(2.0, 1e-8)
}

type Reader = Int where 0 <= it < 6
type Step = add(Reader, u16) | retract(Reader)

test "the score is the sum of the standing votes, each halved for its age" (steps: List<Step>) {
  var tally = Tally.new(), minutes = Map<Int, Int>()
  for step in steps {
    before = tally.score()
    match step {
      :add(reader, minute) => {
        expect tally.add(reader, after(1m * minute)) == not minutes.has(reader)
        expect tally.score() >= before
        if not minutes.has(reader) { minutes[reader] = minute }
      }
      :retract(reader) => {
        expect tally.retract(reader) == (minutes.swap_remove(reader) is not none)
        expect tally.score() <= before
      }
    }

    now = minutes.values().max() else 0
    var expected = 0.0
    for _, minute in minutes { expected += 0.5.pow(F64(now - minute) / 60.0) }
    expect tally.score().in_votes(after(1m * now)).is_near(expected, 1e-7)
  }
}
