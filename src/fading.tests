const noon = Moment.from_seconds(1_800_000_000)

fn one_vote(time: Moment, half_life: HalfLife) -> Score {
  weight = weight_at(time, half_life)
  Score.of(weight.units, weight.era)
}

test "a vote is worth one when it's cast, and half as much after each half-life" {
  cast = noon + 17m
  vote = one_vote(cast, 6h)
  expect vote.in_votes(weight_at(cast, 6h)) == 1.0
  expect vote.in_votes(weight_at(cast + 3h, 6h)).is_near(0.5.sqrt(), 1e-8)
  expect vote.in_votes(weight_at(cast + 6h, 6h)) == 0.5
  expect vote.in_votes(weight_at(cast + 60h, 6h)) == 1.0 / 1024.0
}

test "a later vote never weighs less" (a: Moment, b: Moment, half_life: HalfLife) {
  expect one_vote(min(a, b), half_life) <= one_vote(max(a, b), half_life)
}

test "a vote fades smoothly under any half-life" (cast: Moment, half_life: HalfLife, age: u16) {
  period = half_life.micros()
  elapsed = period.mul_div(age, 1000, :half_even) else return
  now = Moment.checked_from_micros(cast.micros().checked_add(elapsed) else return) else return
  expected = 0.5.pow(F64(elapsed) / F64(period))
  worth = one_vote(cast, half_life).in_votes(weight_at(now, half_life))
  expect (worth - expected).abs() <= expected * 2e-9
}

// Under a very long half-life, the last moment's share of its era is rounded up to 1.
test "the last vote of an era weighs no more than the first of the next" {
  half_life = each(1us, 2us, 6h, 24h * 365 * 292, Duration.from_ms(Int.max_value()))
  expect one_vote(Moment.epoch() - 1us, half_life) <= one_vote(Moment.epoch(), half_life)
}

test "a second makes a difference, even across the start of an era or of 1970" {
  time = each(noon, Moment.epoch(), Moment.epoch() - 6h) + each(-1s, 0s, 1s)
  expect one_vote(time, 6h) < one_vote(time + 1s, 6h)
}

test "the oldest vote is worth nothing at the end of time, but still beats having none" {
  first = Moment.from_seconds(-576_460_752_303)
  last = Moment.from_seconds(576_460_752_303)
  expect one_vote(first, 1us).in_votes(weight_at(last, 1us)) == 0.0
  expect one_vote(first, 1us) > no_votes
}

test "a vote is worth a finite number, whatever the clock says" (
  cast: Moment,
  now: Moment,
  half_life: HalfLife,
) {
  worth = one_vote(cast, half_life).in_votes(weight_at(now, half_life))
  expect 0.0 <= worth <= F64.max_value()
}

test "each half-life that the clock goes back doubles a score, until it can't be reported" (
  votes: u32,
  minute: u8,
) {
  weight = weight_at(noon, 1h)
  score = Score.of(weight.units * (Int(votes) + 1), weight.era)
  now = noon + 1m * minute
  var doubled = score.in_votes(weight_at(now, 1h))
  for hours in 1..=1100 {
    doubled *= 2.0
    expected = if doubled.is_finite() { doubled } else { F64.max_value() }
    expect score.in_votes(weight_at(now - 1h * hours, 1h)) == expected
  }
}

test "scores compare by their values" (a: u32, b: u32) {
  expect (Score.of(Int(a) + 1, 5) < Score.of(Int(b) + 1, 7)) == (Int(a) + 1 < (Int(b) + 1) * 4)
}

expect no_votes.in_votes(weight_at(noon, 1h)) == 0.0

test "a score exceeds another plus the margin just when plain arithmetic says so" (
  votes: u16,
  margin: u16,
) {
  holder = Int(votes) + 1
  needed = holder * (10_000 + Int(margin))
  rival = max(needed / 10_000 + each(-1..=1), 1)
  expect (Score.of(rival, 9) > Score.of(holder, 9).plus_margin(margin)) == (rival * 10_000 > needed)
}

test "the largest margin fits the largest score" {
  score = Score.of(Int.max_value(), 1 << 59)
  expect score.plus_margin(Int.max_value()) > score
}

expect no_votes.plus_margin(Int.max_value()) == no_votes
