import time { DayNumber }
import ./fixtures/basics { shares_of }

fn planned(percents: [(DayNumber, Percent)], count: Count) -> List<(Int, Int)> {
  plan(shares_of(percents), count)
    .map(harvest => (Int(harvest.on.day_number()), Int(harvest.count)))
}

test "a plan is in date order, and leaves out a harvest that gets no fish" {
  expect planned([(20, 60), (10, 40)], 1001) == [(10, 400), (20, 601)]
  expect planned([(10, 40), (20, 60)], 1) == [(20, 1)]
  expect planned([(1, 50), (2, 1), (3, 49)], 10) == [(1, 5), (3, 5)]
  expect planned([(1, 99), (2, 1)], 10_000_000) == [(1, 9_900_000), (2, 100_000)]
}

type Part = Int where 1 <= it <= 33

test "each harvest leaves the percent that's still to come, rounded up" (
  parts: [Part; 3],
  count: Count,
) {
  shares = shares_of([(3, parts[0]), (1, parts[1]), (4, parts[2]), (2, 100 - parts.sum())])
  harvests = plan(shares, count)
  for day in 0..=4 {
    left =
      harvests.filter(harvest => harvest.on.day_number() > day).sum(harvest => Int(harvest.count))
    percent = shares.filter(share => share.on.day_number() > day).sum(share => Int(share.percent))
    expect (left - 1) * 100 < count * percent <= left * 100
  }
}
