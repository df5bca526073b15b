// A move of fish from one pen to another, and the stages that it goes through.
import json { Json }
import time { Date, DayNumber }
import ./assessment { Assessment }
import ./farm { Note, PlaceId }
import ./growth { Grams }
import ./staff { Job, Person }
import ./stay { Stay }
import ./stock { Count, Fish, Harvest, HarvestPlan, PositiveCount }
import ./tally { Tally }

pub data Signature { by: Text, at: Moment }

pub data Signatures {
  veterinarian: Signature? = none,
  planner: Signature? = none,
  receiving_manager: Signature? = none,
}

pub Signatures is Json { writes_null = true }

pub fn Signatures.of(self, job: Job) -> Signature? {
  match job {
    :veterinarian => @veterinarian
    :planner => @planner
    :site_manager => @receiving_manager
  }
}

pub fn Signatures.set(edit self, job: Job, take signature: Signature) {
  match job {
    :veterinarian => @veterinarian = signature
    :planner => @planner = signature
    :site_manager => @receiving_manager = signature
  }
}

pub fn Signatures.is_complete(self) -> Bool {
  @veterinarian is not none and @planner is not none and @receiving_manager is not none
}

pub data Cancellation { reason: Note, by: Text, at: Moment }
pub Cancellation is Json

// `from` and `to` are the days of the move, before and after.
pub data Postponement {
  from: Date,
  to: Date,
  from_average_g: Grams,
  reason: Note,
  by: Text,
  at: Moment,
}

pub Postponement is Json

// `waived` is what an emergency overrode when its fish left, which may be more than was signed for.
pub data Departure { count: PositiveCount, by: Text, at: Moment, waived: Assessment? = none }
pub Departure is Json

// How many fish a transfer's counts have added to the harvest plan of the batch at each end.
pub data AddedToPlans { source: Size, destination: Size }

// `batch` is the one that the fish became. `added_to_plans` is none until there's a recount.
// `found` is how many fish its recounts have recorded as found at the source, and not taken back.
pub data Delivery {
  departure: Departure,
  batch: Text,
  tally: Tally,
  by: Text,
  at: Moment,
  added_to_plans: AddedToPlans? = none,
  found: Size = 0,
}

pub type Stage =
  | proposed
  | approved
  | in_transit(Departure)
  | received(Delivery)
  | canceled(Cancellation)

// A stage as clients see it, and search by it.
pub type Status = proposed | approved | in_transit | discrepancy | completed | canceled
pub Status is Json

// `fish` is what was proposed, as last postponed. Its `weighed_on` is the day of the move, when the
// fish are to have their average weight. `emergency` is the reason for taking the emergency path,
// and `waived` is what that overrode when the transfer was approved.
pub data Transfer {
  batch: Text,
  from_site: PlaceId,
  from_pen: PlaceId,
  to_site: PlaceId,
  to_pen: PlaceId,
  fish: Fish,
  proposed_by: Text,
  proposed_at: Moment,
  emergency: Note? = none,
  waived: Assessment? = none,
  signatures: Signatures = Signatures {},
  stage: Stage = :proposed,
  postponements: List<Postponement> = [],  // oldest first
}

pub fn Transfer.move_on(self) -> Date { @fish.weighed_on }

pub fn Transfer.first_move_on(self) -> Date { @postponements.first()?.from else @move_on() }

// Each harvest moves by as many days as the move does, so the fish have their full time at sea.
pub fn Transfer.postpone(edit self, to: Date, average_g: Grams, reason: Note, by: Str, at: Moment) {
  from = @move_on()
  @postponements.push(Postponement { from, to, from_average_g: @fish.average_g, reason, by, at })
  @fish.weighed_on = to
  @fish.average_g = average_g
  @fish.harvests = put_off(@fish.harvests, time.days_between(from, to))
}

fn put_off(harvests: HarvestPlan, days: Int) -> HarvestPlan {
  claim result.size == harvests.size
  claim every at, harvest in result {
    harvest.count == harvests[at].count and time.days_between(harvests[at].on, harvest.on) == days
  }

  harvests.map(harvest => {
    on = harvest.on.plus_days(days) else panic("no harvest is near the year 9999")
    Harvest { on, count: harvest.count }
  })
}

pub fn Transfer.is_emergency(self) -> Bool { @emergency is not none }

pub fn Transfer.status(self) -> Status {
  match @stage {
    :proposed => :proposed
    :approved => :approved
    :in_transit(_) => :in_transit
    :received(delivery) => if delivery.tally.discrepancy == 0 { :completed } else { :discrepancy }
    :canceled(_) => :canceled
  }
}

// Whether its fish have yet to leave their pen, and still might.
pub fn Transfer.is_waiting(self) -> Bool { @stage is :proposed | :approved }

// Whether its fish have been promised a place that they haven't yet taken.
pub fn Transfer.holds_room(self) -> Bool { @stage is :approved | :in_transit(_) }

// How many fish are to come. Once they've left, that may be fewer than were proposed.
pub fn Transfer.count(self) -> Count {
  if @stage is :in_transit(departure) { departure.count } else { @fish.count }
}

// The fish that have left one batch, and are neither in another nor recorded as lost.
pub fn Transfer.fish_between_pens(self) -> Int {
  match @stage {
    :in_transit(departure) => departure.count
    :received(delivery) => delivery.tally.discrepancy
    :proposed | :approved | :canceled(_) => 0
  }
}

pub fn Transfer.can_be_signed_by(self, person: Person) -> Bool {
  if @is_emergency() { return person.job is :veterinarian }
  person.job is not :site_manager or person.manages(@to_site)
}

// If the move is late, it could be made today.
pub fn Transfer.first_day(self, today: Date) -> DayNumber {
  max(@move_on().day_number(), today.day_number())
}

// The fish's stay at the destination.
pub fn Transfer.stay(self, today: Date) -> Stay {
  Stay { pen: @to_pen, first_day: @first_day(today), fish: Fish { ..@fish, count: @count() } }
}
