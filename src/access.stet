// Who may do what. Anyone can open an account, but it gives them nothing until the administrator
// gives them a job. Everyone who has a job may read everything.
import error
import server/http
import server/saved_state { Tx }
import server/verbs
import ./farm { Site }
import ./staff { Job, Person }
import ./state { database, State }
import ./transfers { Transfer }

pub const admin_role = 1

// The administrator, who gives out jobs and sets up fjords, sites and pens.
pub type Admin = http.Staff<Text>

// A caller who may read the company's data.
pub check Reader {}

pub Reader is verbs.Caller<Text> {
  checks = ["has a job or is the administrator"]
  may_write = false

  fn admit(take by: http.SignedIn<Text>, _given: (), edit _tx: verbs.NoDatabase) -> Reader {
    if by.role < admin_role and not database.state().staff.has(by.id) { fail no_job() }
    Reader {}
  }
}

// Whoever is making a change. They're looked up inside the change, so that a job which has just
// ended can't be used.
pub check Actor { person: Person?, is_admin: Bool }

pub fn actor(state: State, tx: Tx) -> Actor {
  (person, is_admin) = (state.staff.get(tx.user_id), tx.role >= admin_role)
  if person is none and not is_admin { fail no_job() }
  Actor { person, is_admin }
}

pub fn Actor.must_be(self, job: Job) {
  if @person?.job != job {
    fail error.forbidden("Only a {job} may do that.", code: "wrong_job")
  }
}

pub fn Actor.must_manage(self, site: Str) {
  if not (@person is some(person) and person.manages(site)) {
    fail error.forbidden("Only the site's manager may do that.", code: "wrong_job")
  }
}

// Stocking skips every check that a transfer gets. So at sea it's only for the administrator, to
// enter the fish that were there before the company began to use this service.
pub fn Actor.must_be_able_to_stock(self, site_id: Str, site: Site) {
  if site.fjord is none {
    @must_manage(site_id)
  } else if not @is_admin {
    fail error.forbidden("Fish go to sea only by a transfer.", code: "needs_transfer")
  }
}

// The managers at both ends have a say, and so does every veterinarian and planner.
pub fn Actor.must_have_a_say_in(self, transfer: Transfer) {
  person = @person else fail no_job()
  is_involved = person.manages(transfer.from_site) or person.manages(transfer.to_site)
  if person.job is :site_manager and not is_involved {
    fail error.forbidden("The transfer isn't from or to your site.", code: "wrong_job")
  }
}

// Returns the job that they'd be signing for.
pub fn Actor.signing_job(self, transfer: Transfer) -> Job {
  person = @person else fail no_job()
  if not transfer.can_be_signed_by(person) {
    fail error.forbidden("This transfer doesn't need your signature.", code: "wrong_job")
  }

  person.job
}

fn no_job() -> error.Error {
  error.forbidden("The administrator hasn't given you a job.", code: "no_job")
}
