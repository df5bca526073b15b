// The fish in each pen: stocking, weighing, planning, and recording harvests and deaths.
import error
import json { Json }
import time { Date }
import server/http { Request, Response, SignedIn }
import server/verbs { Verbs }
import ../access { Reader }
import ../assessment { Assessment }
import ../farm { PlaceId }
import ../growth { Grams }
import ../replanning
import ../state { database }
import ../stock { Batch, Fish, Harvest, HarvestPlan, PositiveCount, RecordKind, YearClass }
import ./checks
import ./paging { Page, PageWanted }

pub fn add_routes(edit router: http.Router<Text>) {
  router.read("GET /pens/:id/batches", list)
  router.write("POST /pens/:id/batches", stock_pen)
  router.read("GET /batches/:id", show)
  router.write("POST /batches/:id/removals", remove_fish)
  router.write("POST /batches/:id/weighings", weigh)
  router.write("PUT /batches/:id/harvests", replan)
}

data BatchView is Json {
  id: Text,
  pen: Text,
  count: Int,
  year_class: Int,
  average_g: Int,
  weighed_on: Date,
  harvests: List<Harvest>,
}

fn view(id: Str, batch: Batch) -> BatchView {
  Fish { count, year_class, average_g, weighed_on, harvests } = batch.fish
  BatchView { id, pen: batch.pen, count, year_class, average_g, weighed_on, harvests }
}

fn list(_: Reader, request: Request, id: PlaceId, wanted: PageWanted) -> Page<BatchView> {
  database.read(request, state => {
    _ = error.found(state.pens.get(id))
    batches = state.batches.all_with_key(it => it.in_pen, id)
    page = batches.page(wanted.from, wanted.limit, (batch_id, batch) => view(batch_id, batch))
    Page { items: page.items, next: page.next }
  })
}

fn show(_: Reader, request: Request, id: Str) -> BatchView {
  database.read(request, state => view(id, error.found(state.batches.get(id))))
}

data Stocking is Json {
  count: PositiveCount,
  year_class: YearClass,
  average_g: Grams,
  harvests: HarvestPlan = [],
}

// Records fish that are in a pen without having come from another one.
fn stock_pen(caller: SignedIn<Text>, request: Request, id: PlaceId, form: Stocking) -> Response {
  database.write(request, caller, (state, tx) => {
    actor = access.actor(state, tx)
    pen = error.found(state.pens.get(id))
    actor.must_be_able_to_stock(pen.site, state.site(pen.site))
    checks.site_is_under_quota(state, pen.site)

    Stocking { count, year_class, average_g, harvests } = form
    today = time.date(tx.now)
    if not harvests.is_empty() { checks.harvest_plan(harvests, count, today, today) }
    fish = Fish { count, year_class, average_g, weighed_on: today, harvests }
    (batch_id, batch) = (tx.new_id(), Batch { site: pen.site, pen: id, fish })
    state.batches.insert(batch_id, batch)
    state.note_arrival(id)
    state.add_record(edit tx, batch_id, :stocked, count, average_g)
    http.json_of(201, view(batch_id, batch))
  })
}

table Cause | kind: RecordKind {
  harvested | :harvested
  died      | :died
  escaped   | :escaped
  missing   | :missing
}

data Removal is Json { cause: Cause, count: PositiveCount }

fn remove_fish(caller: SignedIn<Text>, request: Request, id: Str, form: Removal) -> Response {
  database.write(request, caller, (state, tx) => {
    actor = access.actor(state, tx)
    var batch = error.found(state.batches.get(id))
    actor.must_manage(batch.site)
    checks.batch_has(batch, form.count)

    batch.fish.count -= form.count
    state.batches.put(id, batch)
    state.add_record(edit tx, id, form.cause.kind, form.count, batch.fish.average_g)
    http.json_of(200, view(id, batch))
  })
}

data Weighing is Json { average_g: Grams }

// Projections of this batch start again from today's sample.
fn weigh(caller: SignedIn<Text>, request: Request, id: Str, form: Weighing) -> Response {
  database.write(request, caller, (state, tx) => {
    actor = access.actor(state, tx)
    var batch = error.found(state.batches.get(id))
    actor.must_manage(batch.site)
    batch.fish.average_g = form.average_g
    batch.fish.weighed_on = time.date(tx.now)
    state.batches.put(id, batch)
    state.add_record(edit tx, id, :weighed, batch.fish.count, form.average_g)
    http.json_of(200, view(id, batch))
  })
}

data Plan is Json { harvests: HarvestPlan }

// A later harvest is checked as a transfer is. Otherwise a transfer could be approved on a short
// plan, and then be stretched into an empty period.
fn replan(caller: SignedIn<Text>, request: Request, id: Str, plan: Plan) -> Response {
  database.write(request, caller, (state, tx) => {
    access.actor(state, tx).must_be(:planner)
    var batch = error.found(state.batches.get(id))
    today = time.date(tx.now)
    checks.harvest_plan(plan.harvests, batch.fish.count, today, today)

    batch.fish.harvests = plan.harvests
    breaches = replanning.breaches_of_plan(state, id, batch, today)
    if not breaches.is_empty() {
      return checks.blocked(Assessment { obstacles: [], breaches })
    }

    state.batches.put(id, batch)
    state.add_record(edit tx, id, :replanned, batch.fish.count, batch.fish.average_g)
    http.json_of(200, view(id, batch))
  })
}
