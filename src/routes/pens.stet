// Pens, their health clearances, and reports of damage.
import error
import json { Json }
import time { Date }
import server/http { Request, Response, SignedIn }
import server/saved_state { Tx }
import server/verbs { Verbs }
import ../access { Admin, Reader }
import ../farm { Clearance, Damage, Kilograms, Note, Pen, PlaceId }
import ../state { State, database }
import ../transfers { Cancellation, Transfer }
import ./paging { Page, PageWanted }

pub fn add_routes(edit router: http.Router<Text>) {
  router.read("GET /sites/:id/pens", list)
  router.read("GET /pens/:id", show)
  router.write("PUT /pens/:id", put)
  router.write("PUT /pens/:id/clearance", clear)
  router.write("DELETE /pens/:id/clearance", withdraw_clearance)
  router.write("PUT /pens/:id/damage", report_damage)
  router.write("DELETE /pens/:id/damage", report_repair)
}

type ClearanceStatus = valid | expired | lapsed
data ClearanceView { status: ClearanceStatus, valid_through: Date, by: Text, at: Moment }

data PenView {
  id: Text,
  site: Text,
  limit_kg: Int,
  arrivals: Int,
  clearance: ClearanceView?,
  damage: Damage?,
}

PenView is Json { writes_null = true }

fn view(id: Str, pen: Pen, now: Moment) -> PenView {
  clearance = pen.clearance.map(given => {
    status: ClearanceStatus = if given.has_lapsed {
      :lapsed
    } else if pen.is_cleared_on(time.date(now)) {
      :valid
    } else {
      :expired
    }

    ClearanceView { status, valid_through: given.valid_through, by: given.by, at: given.at }
  })

  PenView {
    id,
    site: pen.site,
    limit_kg: pen.limit_kg,
    arrivals: pen.arrivals,
    clearance,
    damage: pen.damage,
  }
}

fn list(_: Reader, request: Request, id: PlaceId, wanted: PageWanted) -> Page<PenView> {
  now = Clock.now()
  database.read(request, state => {
    _ = error.found(state.sites.get(id))
    pens = state.pens.all_with_key(it => it.site, id)
    page = pens.page(wanted.from, wanted.limit, (pen_id, pen) => view(pen_id, pen, now))
    Page { items: page.items, next: page.next }
  })
}

fn show(_: Reader, request: Request, id: PlaceId) -> PenView {
  now = Clock.now()
  database.read(request, state => view(id, error.found(state.pens.get(id)), now))
}

data PenForm is Json { site: PlaceId, limit_kg: Kilograms }

fn put(admin: Admin, request: Request, id: PlaceId, form: PenForm) -> Response {
  database.write(request, admin, (state, tx) => {
    _ = error.check_field("site", state.sites.get(form.site), "doesn't exist")
    var pen = state.pens.get(id) else Pen { site: form.site, limit_kg: form.limit_kg }
    if pen.site != form.site {
      fail error.conflict("A pen can't move to another site.", code: "cannot_move")
    }

    pen.limit_kg = form.limit_kg
    state.pens.put(id, pen)
    http.json_of(200, view(id, pen, tx.now))
  })
}

// `arrivals` is what the pen showed when the veterinarian examined it, so that a clearance can't
// cover fish that have come since.
data ClearanceForm is Json { arrivals: Size, valid_through: Date }

fn clear(caller: SignedIn<Text>, request: Request, id: PlaceId, form: ClearanceForm) -> Response {
  database.write(request, caller, (state, tx) => {
    access.actor(state, tx).must_be(:veterinarian)
    var pen = error.found(state.pens.get(id))
    error.check(form.valid_through >= time.date(tx.now), "valid_through is in the past.")
    if form.arrivals != pen.arrivals {
      fail error.conflict("The pen has had {pen.arrivals} arrivals.", code: "new_fish_arrived")
    }

    pen.clearance = Clearance { valid_through: form.valid_through, by: tx.user_id, at: tx.now }
    state.pens.put(id, pen)
    http.json_of(200, view(id, pen, tx.now))
  })
}

fn withdraw_clearance(caller: SignedIn<Text>, request: Request, id: PlaceId) -> Response {
  database.write(request, caller, (state, tx) => {
    access.actor(state, tx).must_be(:veterinarian)
    var pen = error.found(state.pens.get(id))
    pen.clearance = none
    state.pens.put(id, pen)
    http.empty(204)
  })
}

data DamageForm is Json { note: Note }

fn report_damage(
  caller: SignedIn<Text>,
  request: Request,
  id: PlaceId,
  form: DamageForm,
) -> Response {
  database.write(request, caller, (state, tx) => {
    actor = access.actor(state, tx)
    var pen = error.found(state.pens.get(id))
    actor.must_manage(pen.site)

    // Data from an earlier release can have emergencies that a repair left open.
    if pen.damage is none { cancel_emergencies(edit state, tx, id) }
    pen.damage = Damage { note: form.note, by: tx.user_id, at: tx.now }
    state.pens.put(id, pen)
    http.json_of(200, view(id, pen, tx.now))
  })
}

fn report_repair(caller: SignedIn<Text>, request: Request, id: PlaceId) -> Response {
  database.write(request, caller, (state, tx) => {
    actor = access.actor(state, tx)
    var pen = error.found(state.pens.get(id))
    actor.must_manage(pen.site)
    pen.damage = none
    state.pens.put(id, pen)
    cancel_emergencies(edit state, tx, id)
    http.empty(204)
  })
}

fn cancel_emergencies(edit state: State, tx: Tx, pen_id: Str) {
  cancellation = Cancellation { reason: "pen repaired", by: tx.user_id, at: tx.now }
  ids = state.transfers.all_with_key(it => it.emergencies_from, pen_id).keys()
  for done, id in ids {
    invariant every key: Text {
      if ids[..done].has(key) {
        (old state).transfers.row(key) is some(was)
          and state.transfers.row(key) == Transfer { ..was, stage: :canceled(cancellation) }
      } else {
        state.transfers.row(key) == (old state).transfers.row(key)
      }
    }

    transfer = state.transfers.get(id) else panic("no transfer is ever removed")
    state.transfers.put(id, Transfer { ..transfer, stage: :canceled(cancellation) })
  }
}
