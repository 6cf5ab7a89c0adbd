import tasks
import server/scenarios { count_writes_containing, day, move_clock }
import ./scenes { housemate, steward, with_server }

test "only the steward's code lets someone join" with scenarios {
  with_server(() => {
    expect scenes.join("sam", "a guess").text_at("error") == "bad_invitation"
    ann = housemate("ann")
    expect ann.get("/members").int_at("members.size") == 2
    expect ann.post("/invitations", "").status() == 403
  })
}

test "a code isn't saved, and stops working once it's withdrawn or a week old" with scenarios {
  with_server(() => {
    sam = steward()
    withdrawn = scenes.invite(sam)
    expect count_writes_containing(withdrawn) == 0
    expect sam.delete("/invitations").status() == 204
    expect scenes.join("ann", withdrawn).status() == 403

    (early, late) = (scenes.invite(sam), scenes.invite(sam))
    move_clock(day * 7 - 1m)
    expect scenes.join("ann", early).status() == 201
    move_clock(1m)
    expect scenes.join("bo", late).status() == 403
  })
}

test "when two people use one code at once, only one joins" with scenarios {
  with_server(() => {
    code = scenes.invite(steward())
    statuses =
      simulate(only: [], () => tasks.map_index(2, i => scenes.join("guest{i}", code).status()))
    expect statuses.sorted() == [201, 403]
  })
}
