// The first steward's account, and logging in and out.
import settings
import server/http { Anyone, NoLimit, Request, Response, SignedIn }
import server/members
import server/verbs { Verbs }
import ./calendar
import ./state { Resident, database }

pub const member_role = 0
pub const steward_role = 1

pub fn add_routes(edit router: http.Router<Text>) {
  router.write("POST /logout", log_out)
  router.with(members.slow, group => group.write("POST /login", log_in))
}

// The steward lives in the house, and owes a share like anyone else.
pub fn add_steward_from_settings() {
  moved_in = calendar.today()
  members.add_admin_from_env_with(
    "STEWARD_NAME",
    "STEWARD_PASSWORD",
    database,
    steward_role,
    (draft, steward) => {
      draft.state.residents.insert(steward.id, Resident { name: steward.name, moved_in })
    },
  )

  if database.state().residents.size() == 0 {
    fail settings.invalid("STEWARD_NAME", "a new house needs a steward")
  }
}

// server/members limits the rate of logins itself.
fn log_in(_: Anyone<NoLimit>, request: Request) -> Response {
  members.log_in_by_name(request, database)
}

fn log_out(caller: SignedIn<Text>, request: Request) -> Response {
  members.log_out(request, caller, database)
}
