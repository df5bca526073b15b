// Explaining a difference between the fish that were sent and those that arrived, and putting a
// wrong count right.
import error
import json { Json }
import time
import server/http { Request, Response, SignedIn }
import server/saved_state { Tx }
import server/verbs { Verbs }
import ../access
import ../farm { Note }
import ../state { State, database }
import ../stock { Count, Fish, PositiveCount, RecordKind }
import ../tally { Tally }
import ../transfers { AddedToPlans, Delivery, Transfer }
import ./checks
import ./transfer_views { view }

pub fn add_routes(edit router: http.Router<Text>) {
  router.write("POST /transfers/:id/losses", record_loss)
  router.write("POST /transfers/:id/recounts", recount)
}

table Cause | kind: RecordKind {
  died      | :died
  escaped   | :escaped
  missing   | :missing
}

data Loss is Json { cause: Cause, count: PositiveCount, note: Note }

fn record_loss(caller: SignedIn<Text>, request: Request, id: Str, loss: Loss) -> Response {
  database.write(request, caller, (state, tx) => {
    actor = access.actor(state, tx)
    var transfer = error.found(state.transfers.get(id))
    actor.must_manage(transfer.to_site)
    :received(delivery) = transfer.stage else fail checks.wrong_status(transfer)
    tally = delivery.tally.with_loss(loss.count) else fail does_not_explain(delivery.tally)

    state.add_record(edit tx, id, loss.cause.kind, loss.count, transfer.fish.average_g, loss.note)
    transfer.stage = :received(Delivery { ..delivery, tally })
    state.transfers.put(id, transfer)
    http.json_of(200, view(id, transfer))
  })
}

// What can be recounted. For a cause of loss, `loss` is the kind of record that it corrects.
table Figure | kind: RecordKind    | loss: RecordKind? {
  sent       | :recounted_sent     | none
  received   | :recounted_received | none
  died       | :recounted_died     | :died
  escaped    | :recounted_escaped  | :escaped
  missing    | :recounted_missing  | :missing
}

data Recount is Json { of: Figure, count: Count, note: Note }

// Each manager corrects the counts that were made at their own end, and their batch changes to
// match.
fn recount(caller: SignedIn<Text>, request: Request, id: Str, form: Recount) -> Response {
  database.write(request, caller, (state, tx) => {
    actor = access.actor(state, tx)
    var transfer = error.found(state.transfers.get(id))
    actor.must_manage(if form.of is :sent { transfer.from_site } else { transfer.to_site })
    :received(delivery) = transfer.stage else fail checks.wrong_status(transfer)

    (was, count) = (delivery.tally, form.count)
    replaces = lost_to(state, id, form.of)
    recounted = match form.of {
      :sent => was.with_counts(count, was.received, was.lost)
      :received => was.with_counts(was.sent, count, was.lost)
      else => was.with_counts(was.sent, was.received, was.lost - replaces + count)
    }

    tally = recounted else fail error.conflict(
      "A recount has to change something, and can't leave more fish lost than were sent.",
      code: "does_not_explain",
    )

    var added = delivery.added_to_plans else added_on_arrival(transfer, delivery)
    var found = delivery.found
    if form.of is :sent {
      more = count - was.sent
      take_from_source(edit state, edit tx, transfer.batch, more, edit added.source, edit found)
    } else if form.of is :received {
      adjust_batch(edit state, tx, delivery.batch, count - was.received, edit added.destination)
    }

    state.add_record(edit tx, id, form.of.kind, count, transfer.fish.average_g, form.note, replaces)
    transfer.stage = :received(Delivery { ..delivery, tally, added_to_plans: added, found })
    state.transfers.put(id, transfer)
    http.json_of(200, view(id, transfer))
  })
}

// How many fish the transfer's records put down to that cause, or 0 if the figure isn't a loss.
fn lost_to(state: State, id: Str, figure: Figure) -> Count {
  claim if figure is :sent | :received { result == 0 }

  loss = figure.loss else return 0
  var total = 0
  for row in state.records.all().under(id) {
    record = row.value()
    if record.kind == loss or record.kind == figure.kind { total -= record.change_in_fish() }
  }

  total
}

// If more fish left a batch than its books had in it, then the books were wrong, and the rest are
// recorded as found. `count` is negative if fewer left after all. The fish that were `found` then
// never existed, so they're taken back before any return to the batch.
fn take_from_source(
  edit state: State,
  edit tx: Tx,
  batch_id: Str,
  count: Int,
  edit added: Size,
  edit found: Size,
) {
  fish = state.batch(batch_id).fish
  taken = if count < 0 { min(count + found, 0) } else { min(count, fish.count) }
  if count != taken {
    kind: RecordKind = if count > taken { :found } else { :found_in_error }
    state.add_record(edit tx, batch_id, kind, (count - taken).abs(), fish.average_g)
  }

  found += count - taken
  adjust_batch(edit state, tx, batch_id, -taken, edit added)
}

fn added_on_arrival(transfer: Transfer, delivery: Delivery) -> AddedToPlans {
  sent = Fish { ..transfer.fish, count: delivery.departure.count }
  destination = sent.beyond_plan(delivery.tally.received, time.date(delivery.at))
  AddedToPlans { source: 0, destination }
}

// `added` is how many fish the transfer's counts have added to the batch's last harvest. If those
// never came, but stayed in the plan, fish from an earlier harvest could take their place with no
// projection.
fn adjust_batch(edit state: State, tx: Tx, id: Str, change: Int, edit added: Size) {
  var batch = state.batch(id)
  checks.batch_has(batch, -change)
  count = Count.of(batch.fish.count + change)
    else fail error.conflict("A batch can have {stock.max_count} fish.", code: "too_many_fish")

  today = time.date(tx.now)
  added += batch.fish.beyond_plan(count, today)
  batch.fish.recount(count, today)
  miscounted = min(-change, added)
  if miscounted > 0 {
    batch.fish.cut_plan(miscounted)
    added -= miscounted
  }

  state.batches.put(id, batch)
  if change > 0 { state.note_arrival(batch.pen) }
}

fn does_not_explain(tally: Tally) -> error.Error {
  error.conflict("The open discrepancy is {tally.discrepancy} fish.", code: "does_not_explain")
}
