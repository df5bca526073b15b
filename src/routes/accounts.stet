// Opening an account, logging in, and the jobs that the administrator gives out. People choose
// their own passwords, so that the administrator can't sign in someone else's name.
import error
import json { Json }
import server/account
import server/http { Anyone, NoLimit, Request, Response, SignedIn }
import server/members
import server/verbs { Verbs }
import ../access { Admin, Reader }
import ../farm { PlaceId }
import ../staff { Job, Person }
import ../state { database }
import ./paging { Page, PageWanted }

pub fn add_routes(edit router: http.Router<Text>) {
  // These hash a password, so they get a longer time limit.
  router.with(members.slow, group => {
    group.write("POST /join", join)
    group.write("POST /login", log_in)
    group.write("POST /password", change_password)
  })

  router.write("POST /logout", log_out)
  router.read("GET /staff", list_staff)
  router.write("PUT /staff/:id", appoint)
  router.write("DELETE /staff/:id", dismiss)
}

// server/members limits the rate of these two itself.
fn join(_: Anyone<NoLimit>, request: Request) -> Response {
  members.sign_up_by_name(request, database)
}

fn log_in(_: Anyone<NoLimit>, request: Request) -> Response {
  members.log_in_by_name(request, database)
}

fn log_out(caller: SignedIn<Text>, request: Request) -> Response {
  members.log_out(request, caller, database)
}

fn change_password(caller: SignedIn<Text>, request: Request) -> Response {
  current = account.password_in(request)
  chosen = account.password_in(request, "new_password")
  members.new_password(request, caller, current, chosen, database, (_, member) => {
    member.to_response()
  })
}

data PersonView is Json { id: Text, name: Text, job: Job, sites: List<PlaceId> }

fn view(id: Str, person: Person) -> PersonView {
  PersonView { id, name: person.name, job: person.job, sites: person.sites }
}

fn list_staff(_: Reader, request: Request, wanted: PageWanted) -> Page<PersonView> {
  database.read(request, state => {
    page = state.staff.all().page(wanted.from, wanted.limit, (id, person) => view(id, person))
    Page { items: page.items, next: page.next }
  })
}

data Appointment is Json { job: Job, sites: List<PlaceId> = [] }

fn appoint(admin: Admin, request: Request, id: Str, appointment: Appointment) -> Response {
  database.write(request, admin, (state, tx) => {
    member = error.found(tx.members.get(id))
    Appointment { job, sites } = appointment
    error.check(job is :site_manager or sites.is_empty(), "Only a site manager has sites.")
    for site in sites {
      _ = error.check_field("sites", state.sites.get(site), "must all exist")
    }

    person = Person { name: member.name, job, sites }
    state.staff.put(id, person)
    http.json_of(200, view(id, person))
  })
}

fn dismiss(admin: Admin, request: Request, id: Str) -> Response {
  database.write(request, admin, (state, tx) => {
    if not state.staff.has(id) { fail error.not_found() }
    state.staff.remove(id)
    tx.withhold_stored_responses(id)
    http.empty(204)
  })
}
