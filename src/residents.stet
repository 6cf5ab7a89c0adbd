// The routes for who lives in the house, and who is its steward.
import error
import json { Json }
import time { Date }
import server/http { Request, Response, SignedIn, Staff }
import server/members
import server/verbs { Verbs }
import ./accounts { is_steward }
import ./calendar
import ./house
import ./state { Resident, State, database }

pub fn add_routes(edit router: http.Router<Text>) {
  router.read("GET /members", list)
  router.write("POST /members/:id/move-out", move_out)
  router.write("POST /members/:id/make-steward", make_steward)
}

data MemberView { id: Text, name: Text, is_steward: Bool, moved_in: Date, moved_out: Date? }
data MemberList is Json { members: List<MemberView> }

fn list(_: SignedIn<Text>, request: Request) -> MemberList {
  logins = database.members()
  database.read(request, state => MemberList {
    members: state.residents.all().to_list().map(((id, resident)) => MemberView {
      id,
      name: resident.name,
      is_steward: is_steward(logins, id),
      moved_in: resident.moved_in,
      moved_out: resident.moved_out,
    }),
  })
}

fn current_resident(state: State, id: Str) -> Resident {
  resident = error.found(state.residents.get(id))
  if resident.has_left() {
    fail error.conflict("they have moved out", code: "moved_out")
  }

  resident
}

fn move_out(steward: Staff<Text>, request: Request, id: Str) -> Response {
  database.write(request, steward, (state, tx) => {
    var resident = current_resident(state, id)

    // This refuses a steward, so the house is never left without one.
    members.disable(edit tx, id, members.as_staff(steward), database)
    resident.moved_out = state.day_to_record(calendar.of_house().day_of(tx.now))
    state.residents.put(id, resident)
    house.tidy_board(edit state, tx.now)
    http.empty(204)
  })
}

fn make_steward(steward: Staff<Text>, request: Request, id: Str) -> Response {
  database.write(request, steward, (state, tx) => {
    _ = current_resident(state, id)
    accounts.appoint_steward(edit state, edit tx, id)
    http.empty(204)
  })
}
