// Fjords and sites. The administrator sets them up, so that no job lets a signer lift the limit or
// the empty period that stands in a transfer's way. A planner supplies the growth tables.
import error
import json { Json }
import time
import server/http { Request, Response, SignedIn }
import server/verbs { Verbs }
import ../access { Admin, Reader }
import ../conflicts { Conflict }
import ../farm { EmptyPeriod, EmptyPeriods, Fjord, Kilograms, PlaceId, Site }
import ../growth { GrowthTables }
import ../state { database }
import ./paging { Page, PageWanted }

pub fn add_routes(edit router: http.Router<Text>) {
  router.read("GET /fjords", list_fjords)
  router.write("PUT /fjords/:id", put_fjord)
  router.read("GET /fjords/:id/conflicts", list_conflicts)
  router.read("GET /sites", list_sites)
  router.write("PUT /sites/:id", put_site)
  router.read("GET /sites/:id/growth-tables", show_tables)

  // allow(mass-assignment): the planner is meant to set every field of the tables.
  router.write("PUT /sites/:id/growth-tables", put_tables)
}

data FjordView is Json { id: Text, empty_periods: List<EmptyPeriod> }

fn list_fjords(_: Reader, request: Request, wanted: PageWanted) -> Page<FjordView> {
  database.read(request, state => {
    page = state.fjords.all().page(wanted.from, wanted.limit, (id, fjord) => {
      FjordView { id, empty_periods: fjord.empty_periods }
    })

    Page { items: page.items, next: page.next }
  })
}

data FjordForm is Json { empty_periods: EmptyPeriods }

fn put_fjord(admin: Admin, request: Request, id: PlaceId, form: FjordForm) -> Response {
  database.write(request, admin, (state, _) => {
    state.fjords.put(id, Fjord { empty_periods: form.empty_periods })
    http.json_of(200, FjordView { id, empty_periods: form.empty_periods })
  })
}

data SiteConflicts is Json { site: Text, conflicts: List<Conflict> }

// Lists the fjord's sites that aren't on course to stand empty when they have to.
fn list_conflicts(
  _: Reader,
  request: Request,
  id: PlaceId,
  wanted: PageWanted,
) -> Page<SiteConflicts> {
  today = time.date(Clock.now())
  database.read(request, state => {
    fjord = error.found(state.fjords.get(id))
    page = state.sites.all().page(wanted.from, wanted.limit, (site_id, site) => {
      if site.fjord != id { return none }
      found = conflicts.at_site(state, site_id, fjord.empty_periods, today)
      if found.is_empty() { none } else { SiteConflicts { site: site_id, conflicts: found } }
    })

    Page { items: page.items, next: page.next }
  })
}

data SiteView { id: Text, fjord: Text?, limit_kg: Int }
SiteView is Json { writes_null = true }

fn site_view(id: Str, site: Site) -> SiteView {
  SiteView { id, fjord: site.fjord, limit_kg: site.limit_kg }
}

fn list_sites(_: Reader, request: Request, wanted: PageWanted) -> Page<SiteView> {
  database.read(request, state => {
    page = state.sites.all().page(wanted.from, wanted.limit, (id, site) => site_view(id, site))
    Page { items: page.items, next: page.next }
  })
}

data SiteForm is Json { fjord: PlaceId??, limit_kg: Kilograms }

fn put_site(admin: Admin, request: Request, id: PlaceId, form: SiteForm) -> Response {
  // If a forgotten fjord meant "on land", the site would escape its empty periods.
  fjord = error.check_field("fjord", form.fjord, "is needed, and is null for a site on land")
  database.write(request, admin, (state, _) => {
    if fjord is some(fjord_id) {
      _ = error.check_field("fjord", state.fjords.get(fjord_id), "doesn't exist")
    }

    if state.sites.get(id) is some(existing) and existing.fjord != fjord {
      fail error.conflict("A site can't move to another fjord.", code: "cannot_move")
    }

    site = Site { fjord, limit_kg: form.limit_kg }
    state.sites.put(id, site)
    http.json_of(200, site_view(id, site))
  })
}

fn show_tables(_: Reader, request: Request, id: PlaceId) -> GrowthTables {
  database.read(request, state => error.found(state.growth_tables.get(id)))
}

fn put_tables(
  caller: SignedIn<Text>,
  request: Request,
  id: PlaceId,
  tables: GrowthTables,
) -> Response {
  database.write(request, caller, (state, tx) => {
    access.actor(state, tx).must_be(:planner)
    _ = error.found(state.sites.get(id))
    state.growth_tables.put(id, tables)
    http.empty(204)
  })
}
