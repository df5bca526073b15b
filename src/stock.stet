// The fish in the pens, and the records of what has happened to them.
import json { Json }
import time { Date, DayNumber }
import ./farm { Note, PlaceId }
import ./growth { Grams }
import ./state
import ./stay

pub const max_count = 10_000_000
pub type Count = Int where 0 <= it <= max_count
pub type PositiveCount = Int where 1 <= it <= max_count

// An age group, which is named by the year that its fish go to sea.
pub type YearClass = Int where 1000 <= it <= 9999

pub data Harvest { on: Date, count: PositiveCount }
pub Harvest is Json

pub type HarvestPlan = List<Harvest> where it.size <= 24, "can have at most 24 harvests"

// Fish that are counted, weighed and harvested together.
pub data Fish {
  count: Count,
  year_class: YearClass,
  average_g: Grams,
  weighed_on: Date,
  harvests: HarvestPlan,
}

// How many fish a recount would add to the last harvest: the new ones that the harvests still to
// come don't cover. Harvests that have passed don't count, since they can't take any more fish.
pub fn Fish.beyond_plan(self, count: Count, today: Date) -> Int {
  claim result == state.uncovered(self, count, today)

  due = @harvests.sum(harvest => if harvest.on >= today { Int(harvest.count) } else { 0 })
  if due > 0 { max(count - max(@count, due), 0) } else { 0 }
}

pub fn Fish.recount(edit self, count: Count, today: Date) {
  claim @count == count
  claim state.follows_plan(self, old self, today)

  extra = @beyond_plan(count, today)
  @count = count
  if extra > 0 and @harvests.find_max_by(harvest => harvest.on) is some(last) {
    @harvests[last].count += extra
  }
}

// Takes fish out of the plan, from the last harvest backward.
pub fn Fish.cut_plan(edit self, count: Size) {
  claim every day: DayNumber {
    stay.due_from(self, day) == max(stay.due_from(old self, day) - count, 0)
  }

  var left = count
  while left > 0 {
    invariant every day: DayNumber {
      stay.due_from(self, day) == max(stay.due_from(old self, day) - (count - left), 0)
    }

    last = @harvests.find_max_by(harvest => harvest.on) else return
    if @harvests[last].count > left {
      @harvests[last].count -= left
      return
    }

    left -= @harvests.remove(last).count
  }
}

// Fish that came into a pen together. A batch is kept after it's empty, for its records.
pub data Batch { site: PlaceId, pen: PlaceId, fish: Fish }

// `sign` says whether a record adds its count to the company's fish, or takes it away.
pub table RecordKind | sign: Int {
  stocked            | 1
  found              | 1
  harvested          | -1
  died               | -1
  escaped            | -1
  missing            | -1
  weighed            | 0
  replanned          | 0
  recounted_sent     | 0
  recounted_received | 0
  recounted_died     | -1
  recounted_escaped  | -1
  recounted_missing  | -1
  found_in_error     | -1
}

pub RecordKind is Json

// Something that happened to a batch, or to the fish on a transfer. `average_g` is what they
// weighed when they were last sampled. A recount of a loss has the right total for its cause, and
// `replaces` is the total that the earlier records gave.
pub data Record {
  kind: RecordKind,
  count: Count,
  average_g: Grams,
  note: Note? = none,
  by: Text,
  at: Moment,
  replaces: Count = 0,
}

pub fn Record.change_in_fish(self) -> Int { @kind.sign * (@count - @replaces) }
