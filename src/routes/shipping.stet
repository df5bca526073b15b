// Sending the fish of an approved transfer, and receiving them.
import error
import json { Json }
import time
import server/http { Request, Response, SignedIn }
import server/verbs { Verbs }
import ../access
import ../assessment
import ../state { database }
import ../stock { Batch, Count, PositiveCount }
import ../tally { Tally }
import ../transfers { Delivery, Departure }
import ./checks
import ./transfer_views { view }

pub fn add_routes(edit router: http.Router<Text>) {
  router.write("POST /transfers/:id/departure", send)
  router.write("POST /transfers/:id/arrival", receive)
}

data Loading is Json { count: PositiveCount }

// Weeks may have passed since the approval, so the transfer is assessed once more.
fn send(caller: SignedIn<Text>, request: Request, id: Str, loading: Loading) -> Response {
  database.write(request, caller, (state, tx) => {
    actor = access.actor(state, tx)
    var transfer = error.found(state.transfers.get(id))
    actor.must_manage(transfer.from_site)
    if transfer.stage is not :approved { fail checks.wrong_status(transfer) }

    today = time.date(tx.now)
    if today < transfer.move_on() {
      fail error.conflict("The day of the move hasn't come.", code: "too_early")
    }

    if loading.count > transfer.fish.count {
      fail error.conflict("Only {transfer.fish.count} fish were approved.", code: "too_many_fish")
    }

    departure = Departure { count: loading.count, by: tx.user_id, at: tx.now }
    transfer.stage = :in_transit(departure)
    found = assessment.assess(state, id, transfer, today)
    if found.against(transfer) is some(binding) { return checks.blocked(binding) }
    if transfer.is_emergency() {
      transfer.stage = :in_transit(Departure { ..departure, waived: found })
    }

    var source = state.batch(transfer.batch)
    source.fish.count -= loading.count
    state.batches.put(transfer.batch, source)
    state.transfers.put(id, transfer)
    http.json_of(200, view(id, transfer))
  })
}

// `count` is the live fish that went into the pen.
data Unloading is Json { count: Count, died: Count = 0 }

// This records what has happened, so no limit can refuse it.
fn receive(caller: SignedIn<Text>, request: Request, id: Str, unloading: Unloading) -> Response {
  database.write(request, caller, (state, tx) => {
    actor = access.actor(state, tx)
    var transfer = error.found(state.transfers.get(id))
    actor.must_manage(transfer.to_site)
    :in_transit(departure) = transfer.stage else fail checks.wrong_status(transfer)
    Unloading { count, died } = unloading
    error.check(died <= departure.count, "More fish died than were sent.")

    batch_id = tx.new_id()
    var batch = Batch { site: transfer.to_site, pen: transfer.to_pen, fish: transfer.fish }
    batch.fish.count = departure.count
    batch.fish.recount(count, time.date(tx.now))
    state.batches.insert(batch_id, batch)
    if count > 0 { state.note_arrival(transfer.to_pen) }
    if died > 0 {
      state.add_record(edit tx, id, :died, died, transfer.fish.average_g)
    }

    tally = Tally(departure.count, count, died)
    transfer.stage =
      :received(Delivery { departure, batch: batch_id, tally, by: tx.user_id, at: tx.now })
    state.transfers.put(id, transfer)
    http.json_of(200, view(id, transfer))
  })
}
