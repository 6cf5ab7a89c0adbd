// The routes for who lives in the house.
import json { Json }
import time { Date }
import server/http { Request, SignedIn }
import server/verbs { Verbs }
import ./state { database }

pub fn add_routes(edit router: http.Router<Text>) { router.read("GET /members", list) }

data MemberView { id: Text, name: Text, moved_in: Date }
data MemberList is Json { members: List<MemberView> }

fn list(_: SignedIn<Text>, request: Request) -> MemberList {
  database.read(request, state => MemberList {
    members: state.residents.all()
      .to_list()
      .map(((id, resident)) => MemberView { id, name: resident.name, moved_in: resident.moved_in }),
  })
}
