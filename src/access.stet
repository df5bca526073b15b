// Who may do what. Anyone can open an account, but it gives them nothing until the administrator
// gives them a job. Everyone who has a job may read everything.
import error
import server/http
import server/saved_state { Tx }
import server/verbs
import ./staff { Job, Person }
import ./state { database, State }

pub const admin_role = 1

// The administrator, who gives out jobs and sets up fjords, sites and pens.
pub type Admin = http.Staff<Text>

// A caller who may read the company's data.
pub check Reader {}

pub Reader is verbs.Caller<Text> {
  checks = ["has a job or is the administrator"]
  may_write = false

  fn admit(take by: http.SignedIn<Text>, _given: (), edit _tx: verbs.NoDatabase) -> Reader {
    if by.role < admin_role and not database.state().staff.has(by.id) { fail no_job() }
    Reader {}
  }
}

// The employee who is making a change. It's looked up inside the change, so that a job which has
// just ended can't be used.
pub check Actor { person: Person }

pub fn actor(state: State, tx: Tx) -> Actor {
  Actor { person: state.staff.get(tx.user_id) else fail no_job() }
}

pub fn Actor.must_be(self, job: Job) {
  if @person.job != job {
    fail error.forbidden("Only a {job} may do that.", code: "wrong_job")
  }
}

fn no_job() -> error.Error {
  error.forbidden("The administrator hasn't given you a job.", code: "no_job")
}
