// A move of fish from one pen to another, and the stages that it goes through.
import json { Json }
import time { Date }
import ./farm { Note, PlaceId }
import ./stay { Stay }
import ./stock { Fish }

pub data Cancellation { reason: Note, by: Text, at: Moment }
pub Cancellation is Json

pub type Stage = proposed | canceled(Cancellation)

// A stage as clients see it, and search by it.
pub type Status = proposed | canceled
pub Status is Json

// `fish` is what was proposed. Its `weighed_on` is the day of the move, when the fish are to have
// their average weight.
pub data Transfer {
  batch: Text,
  from_site: PlaceId,
  from_pen: PlaceId,
  to_site: PlaceId,
  to_pen: PlaceId,
  fish: Fish,
  proposed_by: Text,
  proposed_at: Moment,
  stage: Stage = :proposed,
}

pub fn Transfer.move_on(self) -> Date { @fish.weighed_on }

pub fn Transfer.status(self) -> Status {
  match @stage {
    :proposed => :proposed
    :canceled(_) => :canceled
  }
}

// Whether its fish have yet to leave their pen, and still might.
pub fn Transfer.is_waiting(self) -> Bool { @stage is :proposed }

// The fish's stay at the destination. If the move is late, it could be made today.
pub fn Transfer.stay(self, today: Date) -> Stay {
  Stay { pen: @to_pen, first_day: max(@move_on().day_number(), today.day_number()), fish: @fish }
}
