// A transfer as clients see it.
import json { Json }
import time { Date }
import ../assessment { Assessment }
import ../stock { Harvest }
import ../tally { Tally }
import ../transfers { Cancellation, Departure, Postponement, Signatures, Status, Transfer }

pub data Arrival { batch: Text, by: Text, at: Moment }

pub data TransferView {
  id: Text,
  status: Status,
  batch: Text,
  from_pen: Text,
  to_pen: Text,
  move_on: Date,
  count: Int,
  average_g: Int,
  year_class: Int,
  harvests: List<Harvest>,
  proposed_by: Text,
  proposed_at: Moment,
  emergency: Text?,
  waived: Assessment?,
  signatures: Signatures,
  postponements: List<Postponement>,
  departure: Departure? = none,
  arrival: Arrival? = none,
  tally: Tally? = none,
  cancellation: Cancellation? = none,
}

pub TransferView is Json

pub fn view(id: Str, transfer: Transfer) -> TransferView {
  var shown = TransferView {
    id,
    status: transfer.status(),
    batch: transfer.batch,
    from_pen: transfer.from_pen,
    to_pen: transfer.to_pen,
    move_on: transfer.move_on(),
    count: transfer.fish.count,
    average_g: transfer.fish.average_g,
    year_class: transfer.fish.year_class,
    harvests: transfer.fish.harvests,
    proposed_by: transfer.proposed_by,
    proposed_at: transfer.proposed_at,
    emergency: transfer.emergency,
    waived: transfer.waived,
    signatures: transfer.signatures,
    postponements: transfer.postponements,
  }

  match transfer.stage {
    :proposed | :approved => {}
    :in_transit(departure) => shown.departure = departure
    :received(delivery) => {
      shown.departure = delivery.departure
      shown.arrival = Arrival { batch: delivery.batch, by: delivery.by, at: delivery.at }
      shown.tally = delivery.tally
    }
    :canceled(cancellation) => shown.cancellation = cancellation
  }

  shown
}
