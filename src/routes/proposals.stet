// Proposing a transfer, reading it, postponing it, and calling it off.
import error
import json { Json }
import time { Date }
import server/http { Request, Response, SignedIn }
import server/saved_state { Tx }
import server/verbs { Verbs }
import ../access { Reader }
import ../assessment
import ../farm { Note, PlaceId }
import ../growth { Grams }
import ../state { database, State }
import ../stock { Fish, HarvestPlan, PositiveCount }
import ../transfers { Cancellation, Status, Transfer }
import ./checks
import ./paging { Page, PageWanted }
import ./transfer_views { TransferView, view }

pub fn add_routes(edit router: http.Router<Text>) {
  router.read("GET /transfers", list)
  router.write("POST /transfers", propose)
  router.write("POST /emergency-transfers", propose_emergency)
  router.read("GET /transfers/:id", show)
  router.write("POST /transfers/:id/postponement", postpone)
  router.write("POST /transfers/:id/cancellation", cancel)
}

data Filter is http.Query { status: Status? = none }

// The newest come first.
fn list(_: Reader, request: Request, filter: Filter, wanted: PageWanted) -> Page<TransferView> {
  database.read(request, state => {
    page = if filter.status is some(status) {
      matching = state.transfers.all_with_key(it => it.status, status.name).reversed()
      matching.page(wanted.from, wanted.limit, (id, transfer) => view(id, transfer))
    } else {
      state.transfers.all()
        .reversed()
        .page(wanted.from, wanted.limit, (id, transfer) => view(id, transfer))
    }

    Page { items: page.items, next: page.next }
  })
}

fn show(_: Reader, request: Request, id: Str) -> TransferView {
  database.read(request, state => view(id, error.found(state.transfers.get(id))))
}

data Proposal is Json {
  batch: Text,
  to_pen: PlaceId,
  move_on: Date,
  count: PositiveCount,
  average_g: Grams,
  harvests: HarvestPlan,
}

fn propose(caller: SignedIn<Text>, request: Request, proposal: Proposal) -> Response {
  database.write(request, caller, (state, tx) => add(edit state, edit tx, proposal, none))
}

data EmergencyProposal is Json {
  batch: Text,
  to_pen: PlaceId,
  count: PositiveCount,
  average_g: Grams,
  harvests: HarvestPlan,
  reason: Note,
}

// An emergency is always for today.
fn propose_emergency(
  caller: SignedIn<Text>,
  request: Request,
  form: EmergencyProposal,
) -> Response {
  database.write(request, caller, (state, tx) => {
    EmergencyProposal { batch, to_pen, count, average_g, harvests, reason } = form
    proposal = Proposal { batch, to_pen, move_on: time.date(tx.now), count, average_g, harvests }
    add(edit state, edit tx, proposal, reason)
  })
}

fn add(edit state: State, edit tx: Tx, proposal: Proposal, emergency: Note?) -> Response {
  Proposal { to_pen, move_on, count, average_g, harvests, .. } = proposal
  actor = access.actor(state, tx)
  batch = error.check_field("batch", state.batches.get(proposal.batch), "doesn't exist")
  actor.must_manage(batch.site)
  to_site = error.check_field("to_pen", state.pens.get(to_pen), "doesn't exist").site
  error.check(to_pen != batch.pen, "The fish are already in that pen.")

  today = time.date(tx.now)
  error.check(move_on >= today, "move_on is in the past.")
  checks.harvest_plan(harvests, count, move_on, today)
  checks.batch_has(batch, count)
  if emergency is not none and state.pen(batch.pen).damage is none {
    fail error.conflict("The pen isn't reported damaged.", code: "not_damaged")
  }

  checks.site_is_under_quota(state, to_site, is_emergency: emergency is not none)

  id = tx.new_id()
  transfer = Transfer {
    batch: proposal.batch,
    from_site: batch.site,
    from_pen: batch.pen,
    to_site,
    to_pen,
    fish: Fish {
      count,
      year_class: batch.fish.year_class,
      average_g,
      weighed_on: move_on,
      harvests,
    },
    proposed_by: tx.user_id,
    proposed_at: tx.now,
    emergency,
  }

  state.transfers.insert(id, transfer)
  http.json_of(201, view(id, transfer))
}

// This counts from the day that was first proposed, however often the move is put off.
const max_days_postponed = 60

data Delay is Json { move_on: Date, average_g: Grams, reason: Note }

fn postpone(caller: SignedIn<Text>, request: Request, id: Str, delay: Delay) -> Response {
  database.write(request, caller, (state, tx) => {
    actor = access.actor(state, tx)
    var transfer = error.found(state.transfers.get(id))
    actor.must_manage(transfer.from_site)
    if not transfer.is_waiting() { fail checks.wrong_status(transfer) }
    if transfer.is_emergency() {
      fail error.conflict("An emergency can't be postponed.", code: "is_emergency")
    }

    Delay { move_on, average_g, reason } = delay
    today = time.date(tx.now)
    error.check(move_on > transfer.move_on(), "move_on has to be later than it is now.")
    error.check(move_on >= today, "move_on is in the past.")
    is_near = time.days_between(transfer.first_move_on(), move_on) <= max_days_postponed
    error.check(is_near, "move_on is over {max_days_postponed} days after the day first proposed.")

    transfer.postpone(move_on, average_g, reason, tx.user_id, tx.now)
    checks.harvest_plan(transfer.fish.harvests, transfer.fish.count, move_on, today)

    // A proposal is assessed at its next signature, but an approved transfer gets no more of those.
    if transfer.stage is :approved {
      found = assessment.assess(state, id, transfer, today)
      if found.against_postponing() is some(binding) { return checks.blocked(binding) }
    }

    state.transfers.put(id, transfer)
    http.json_of(200, view(id, transfer))
  })
}

data Reason is Json { reason: Note }

// This is how the sender withdraws a transfer, and how someone who's asked to sign it says no.
fn cancel(caller: SignedIn<Text>, request: Request, id: Str, form: Reason) -> Response {
  database.write(request, caller, (state, tx) => {
    actor = access.actor(state, tx)
    var transfer = error.found(state.transfers.get(id))
    actor.must_have_a_say_in(transfer)
    if not transfer.is_waiting() { fail checks.wrong_status(transfer) }

    transfer.stage = :canceled(Cancellation { reason: form.reason, by: tx.user_id, at: tx.now })
    state.transfers.put(id, transfer)
    http.json_of(200, view(id, transfer))
  })
}
