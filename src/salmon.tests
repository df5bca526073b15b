// A model of a site that follows each fish through the calendar.
import time { DayNumber }
import ./assessment { Days, Place, date }
import ./state { State }
import ./stay { fish }
import ./stock { Batch, Fish, PositiveCount }
import ./transfers { Transfer }

pub type Tens = Int where 1 <= it <= 40

// A batch that has `tens` times 10 fish, whatever its plan says. If they're heavy,
// they outgrow the tables on day 4.
pub data Source { place: Place, tens: Tens, harvests: [(Days, Tens)?; 2], is_heavy: Bool }

pub fn Source.batch(self) -> Batch {
  plan = @harvests.filter_map(harvest => {
    (day, tens) = try harvest
    (DayNumber(day * 2), PositiveCount(tens * 10))
  })

  its_fish = fish(@tens * 10, if @is_heavy { 800 } else { 100 }, plan)
  Batch { site: @place.site, pen: @place.name, fish: its_fish }
}

// One fish in the model, with the day of its harvest if it has one to come.
pub data Salmon { pen: Text, mg: Int, harvest_day: Int?, batch: Text, is_outgrown: Bool = false }

// Lists the fish one by one, with those that stay longest first.
fn one_by_one(pen: Str, id: Str, group: Fish, count: Int, today: Int) -> List<Salmon> {
  var days = List<Int?>()
  for harvest in reverse group.harvests.sorted_by(harvest => harvest.on) {
    if harvest.on >= date(today) { days.grow_by(harvest.count, harvest.on.day_number()) }
  }

  while days.size < count { days.insert(0, none) }
  days[..count].map(harvest_day => {
    Salmon { pen, mg: group.average_g * 1000, harvest_day, batch: id }
  })
}

fn Salmon.feed(edit self, has_tables: Bool) {
  if has_tables and @mg <= 1_000_000 { @mg += (@mg + 9) / 10 } else { @is_outgrown = true }
}

// Fish leave from those that have no plan, and then from the earliest harvest.
fn take_from(edit salmon: List<Salmon>, batch: Str, count: Int) {
  for _ in 0..count {
    unplanned = salmon.find_where(one => one.batch == batch and one.harvest_day is none)
    at = unplanned else salmon.find_last_where(one => one.batch == batch) else return
    _ = salmon.remove(at)
  }
}

// Returns the fish at the site on each of ten days. `goes` says which approved transfers are made.
pub fn walk(
  state: State,
  site: Str,
  today: Int,
  goes: fn(Str, Transfer) -> Bool,
) -> List<List<Salmon>> {
  var salmon = List<Salmon>(), days = List<List<Salmon>>()
  has_tables = state.growth_tables.has(site)
  for day in today..today + 10 {
    for row in state.batches.all() {
      batch = row.value()
      if day != today or batch.site != site { continue }
      for weighed in one_by_one(batch.pen, row.key(), batch.fish, batch.fish.count, day) {
        var one = copy weighed
        for _ in 0..day { one.feed(has_tables) }
        salmon.push(one)
      }
    }

    for (id, transfer) in state.transfers.all().to_list() {
      moved_on = transfer.fish.weighed_on.day_number()
      if day != max(moved_on, today) { continue }
      is_going = transfer.stage is :approved and goes(id, transfer)
      if is_going { take_from(edit salmon, transfer.batch, transfer.fish.count) }
      if transfer.to_site == site and (is_going or transfer.stage is :in_transit(_)) {
        for weighed in one_by_one(transfer.to_pen, "", transfer.fish, transfer.count(), day) {
          var one = copy weighed
          for _ in moved_on..day { one.feed(has_tables) }
          salmon.push(one)
        }
      }
    }

    days.push(salmon)
    salmon.retain(one => one.harvest_day != day)
    for edit one in salmon { one.feed(has_tables) }
  }

  days
}
