import server/scenarios { anonymous, kill, start }
import ./scenes { steward, with_server }

test "the steward is the first member, and is added only once" with scenarios {
  with_server(() => {
    kill()
    start([])
    listed = steward().get("/members")
    expect listed.int_at("members.size") == 1
    expect listed.text_at("members.0.name") == "sam"
    expect listed.text_at("members.0.moved_in") == "2027-03-01"
    expect anonymous().get("/members").status() == 401
  })
}
