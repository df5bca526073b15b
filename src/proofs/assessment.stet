// Why a batch that has enough fish after each harvest has enough on every day.
part of assessment

spec fn has_enough_on(source: Stay, count: Int, approved: [Leaving], day: DayNumber) -> Bool {
  waiting = approved.sum(other => if other.day >= day { Int(other.count) } else { 0 })
  source.count_on(day) >= min(count + waiting, source.fish.count)
}

// Between harvests, a batch keeps its fish, and no more of them come to be waiting.
proof fn lasts_through(source: Stay, count: Int, approved: [Leaving], last: DayNumber) {
  require every harvest in source.fish.harvests {
    day = harvest.on.day_number()
    if source.first_day <= day < last { has_enough_on(source, count, approved, day + 1) }
  }

  claim every day in source.first_day..=last { has_enough_on(source, count, approved, day) }
  decreases max(last - source.first_day, 0)

  if last <= source.first_day { return }
  lasts_through(source, count, approved, last - 1)
  if not source.fish.harvests.any(harvest => harvest.on.day_number() == last - 1) {
    prove stay.due_from(source.fish, last) == stay.due_from(source.fish, last - 1)
  }
}
