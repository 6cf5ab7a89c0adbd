// Joining the house. The steward hands a newcomer a code, which lets one person sign up.
import codec
import error
import json { Json }
import sha256
import server/account
import server/http { Anyone, Created, NoLimit, Reply, Request, Response, Staff }
import server/members
import server/saved_state { Draft }
import server/verbs { Verbs }
import ./calendar
import ./state { Resident, State, database }

const lifetime = 24h * 7
const max_invitations = 500
const max_residents = 500

pub fn add_routes(edit router: http.Router<Text>) {
  router.write("POST /invitations", invite)
  router.write("DELETE /invitations", withdraw_all)
  router.with(members.slow, group => group.write("POST /join", join))
}

// Only a code's hash is saved, so that a copy of the data lets nobody in.
fn key_of(code: Str) -> Text { codec.hex(sha256.sha256(code)) }

fn check_code(state: State, code: Str, now: Moment) {
  is_valid = state.invitations.get(key_of(code)) is some(expires_at) and now < expires_at
  if not is_valid {
    fail error.forbidden("that invitation is unknown, used or expired", code: "bad_invitation")
  }
}

data Invitation is Json { invitation: Text, expires_at: Moment }

fn invite(steward: Staff<Text>, request: Request) -> Response {
  database.write(request, steward, (state, tx) => {
    for (key, expires_at) in state.invitations.all().to_list() {
      if expires_at <= tx.now { state.invitations.remove(key) }
    }

    if state.invitations.size() >= max_invitations {
      fail error.conflict("{max_invitations} invitations are still unused", code: "too_many")
    }

    new = Invitation { invitation: codec.hex(Random.bytes(16)), expires_at: tx.now + lifetime }
    state.invitations.insert(key_of(new.invitation), new.expires_at)
    tx.mark_response_secret()
    Created(new).respond()
  })
}

fn withdraw_all(steward: Staff<Text>, request: Request) -> Response {
  database.write(request, steward, (state, _) => {
    state.invitations.clear()
    http.empty(204)
  })
}

data Joining is Json { name: Text, password: account.Password, invitation: Text }

// server/members limits the rate of sign-ups itself.
fn join(_: Anyone<NoLimit>, request: Request, form: Joining) -> Response {
  // Check this before the sign-up too, whose 409 would tell a stranger which names are taken.
  check_code(database.state(), form.invitation, Clock.now())
  login = members.Login(form.name, form.password)
  members.sign_up_and_log_in(request, login, database, (Draft { state, tx }, member) => {
    check_code(state, form.invitation, tx.now)
    if state.residents.all().values().count(resident => not resident.has_left()) >= max_residents {
      fail error.conflict("{max_residents} people already live here", code: "too_many")
    }

    state.invitations.remove(key_of(form.invitation))
    state.residents.insert(member.id, Resident {
      name: member.name,
      moved_in: state.day_to_record(calendar.of_house().day_of(tx.now)),
    })

    member.to_member().to_response(201)
  })
}
