// Deciding on a proposed transfer.
import error
import json { Json }
import time
import server/http { Request }
import server/verbs { Verbs }
import ../access { Reader }
import ../assessment { Obstacle }
import ../projection { Breach, ProjectedDay }
import ../state { database }
import ./checks

pub fn add_routes(edit router: http.Router<Text>) {
  router.read("GET /transfers/:id/assessment", show_assessment)
}

// `days` is left out if growth can't be projected, and then one of the others says why.
data AssessmentView is Json {
  obstacles: List<Obstacle>,
  breaches: List<Breach>,
  days: List<ProjectedDay>?,
}

fn show_assessment(_: Reader, request: Request, id: Str) -> AssessmentView {
  today = time.date(Clock.now())
  database.read(request, state => {
    transfer = error.found(state.transfers.get(id))
    if not transfer.is_waiting() { fail checks.wrong_status(transfer) }

    found = assessment.assess(state, transfer, today)
    days = assessment.destination_of(state, transfer, today).days(transfer.stay(today))
    AssessmentView { obstacles: found.obstacles, breaches: found.breaches, days }
  })
}
