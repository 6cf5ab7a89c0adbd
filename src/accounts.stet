// Who the steward is, and logging in and out.
import settings
import server/http { Anyone, NoLimit, Request, Response, SignedIn }
import server/members
import server/saved_state { Draft, Tx }
import server/verbs { Verbs }
import ./calendar
import ./state { Resident, State, database }

const member_role = 0
pub const steward_role = 1

pub fn add_routes(edit router: http.Router<Text>) {
  router.write("POST /logout", log_out)
  router.with(members.slow, group => group.write("POST /login", log_in))
}

// The steward lives in the house, and owes a share like anyone else.
pub fn add_steward_from_settings() {
  today = calendar.today()
  members.add_admin_from_env_with(
    "STEWARD_NAME",
    "STEWARD_PASSWORD",
    database,
    steward_role,
    (Draft { state, tx }, steward) => {
      moved_in = state.day_to_record(today)
      state.residents.insert(steward.id, Resident { name: steward.name, moved_in })
      appoint_steward(edit state, edit tx, steward.id)
    },
  )

  if database.state().residents.size() == 0 {
    fail settings.invalid("STEWARD_NAME", "a new house needs a steward")
  }
}

pub fn is_steward(logins: members.Members, id: Str) -> Bool {
  logins.get(id)?.role == some(steward_role)
}

// Makes this member the only steward. Invitations end with the office of whoever made them.
pub fn appoint_steward(edit state: State, edit tx: Tx, id: Str) {
  members.set_role(edit tx, id, steward_role, members.allowed_by_app(), database)
  for other in state.residents.all().keys() {
    if other != id and is_steward(tx.members, other) {
      members.set_role(edit tx, other, member_role, members.allowed_by_app(), database)
    }
  }

  state.invitations.clear()
}

// server/members limits the rate of logins itself.
fn log_in(_: Anyone<NoLimit>, request: Request) -> Response {
  members.log_in_by_name(request, database)
}

fn log_out(caller: SignedIn<Text>, request: Request) -> Response {
  members.log_out(request, caller, database)
}
