// Deciding on a proposed transfer.
import error
import json { Json }
import time
import server/http { Request, Response, SignedIn }
import server/verbs { Verbs }
import ../access { Reader }
import ../assessment { Assessment, Obstacle }
import ../projection { Breach, ProjectedDay }
import ../signing
import ../site_fish
import ../state { database }
import ./checks
import ./transfer_views

pub fn add_routes(edit router: http.Router<Text>) {
  router.read("GET /transfers/:id/assessment", show_assessment)
  router.write("POST /transfers/:id/signatures", sign)
}

// `days` is left out if growth can't be projected, and then one of the others says why.
data AssessmentView is Json {
  is_blocked: Bool,
  obstacles: List<Obstacle>,
  breaches: List<Breach>,
  batch_average_g: Int,
  days: List<ProjectedDay>?,
}

fn show_assessment(_: Reader, request: Request, id: Str) -> AssessmentView {
  today = time.date(Clock.now())
  database.read(request, state => {
    transfer = error.found(state.transfers.get(id))
    if not transfer.is_waiting() { fail checks.wrong_status(transfer) }

    found = assessment.assess(state, id, transfer, today)
    destination =
      site_fish.destination_of(state, transfer.to_pen, :transfer(id), transfer.batch, today)
    days = destination.days(transfer.stay(today))
    is_blocked = found.against(transfer) is not none
    Assessment { obstacles, breaches } = found
    batch_average_g = assessment.batch_average_g(state, transfer.batch, transfer.first_day(today))
    AssessmentView { is_blocked, obstacles, breaches, batch_average_g, days }
  })
}

fn sign(caller: SignedIn<Text>, request: Request, id: Str) -> Response {
  database.write(request, caller, (state, tx) => {
    actor = access.actor(state, tx)
    var transfer = error.found(state.transfers.get(id))
    job = actor.signing_job(transfer)
    if transfer.stage is not :proposed { fail checks.wrong_status(transfer) }

    match signing.sign(state, tx, id, edit transfer, job) {
      some(:already_signed) =>
        fail error.conflict("Another {job} has signed.", code: "already_signed")
      some(:blocked(found)) => return checks.blocked(found)
      none => state.transfers.put(id, transfer)
    }

    http.json_of(200, transfer_views.view(id, transfer))
  })
}
