import tasks
import server/scenarios { anonymous, checkpoint, count_writes_containing, day, move_clock }
import server/two_worlds
import ./scenes { housemate, steward, with_server }

test "only the steward's code lets someone join" with scenarios {
  with_server(() => {
    expect scenes.join("sam", "a guess").text_at("error") == "bad_invitation"
    ann = housemate("ann")
    expect ann.get("/members").int_at("members.size") == 2
    expect ann.post("/invitations", "").status() == 403
  })
}

test "an invitation isn't saved, and stops working once it's withdrawn or a week old"
    with scenarios {
  with_server(() => {
    sam = steward()
    withdrawn = scenes.invite(sam)
    expect count_writes_containing(withdrawn) == 0
    expect sam.delete("/invitations").status() == 204
    expect scenes.join("ann", withdrawn).status() == 403

    (early, late) = (scenes.invite(sam), scenes.invite(sam))
    move_clock(day * 7 - 1m)
    expect scenes.join("ann", early).status() == 201
    move_clock(1m)
    expect scenes.join("bo", late).status() == 403
  })
}

test "when two people use one code at once, only one joins" with scenarios {
  with_server(() => {
    code = scenes.invite(steward())
    statuses =
      simulate(only: [], () => tasks.map_index(2, i => scenes.join("guest{i}", code).status()))
    expect statuses.sorted() == [201, 403]
  })
}

test "a stranger with no code can't tell who lives here" with scenarios {
  two_worlds.run(with_server, worlds => {
    sam = steward()
    code = scenes.invite(sam)
    _ = worlds.secretly(owner: sam, outsiders: [anonymous()], () => scenes.join("ann", code))

    // The stranger tries every word in this scene, so the code has to be dead in both worlds.
    expect sam.delete("/invitations").status() == 204
    _ = scenes.join("ann", "a guess")
    _ = anonymous().post("/login", "name=ann&password=a+wrong+guess", :form)
  })
}

test "codes and passwords reach neither the log nor the disk, even in a refusal" with scenarios {
  with_server(() => {
    since = checkpoint()
    code = scenes.invite(steward())
    statuses = ["sam", "ann", "bo"].map(name => scenes.join(name, code).status())
    expect statuses == [409, 201, 403]
    scenes.pass(0s)  // The log is written a little later.
    for secret in [code, "sam password", "ann password", "bo password"] {
      expect since.places_reached(secret) == [] and count_writes_containing(secret) == 0
    }

    expect since.places_reached("/join") == [:log] and count_writes_containing("ann") > 0
  })
}

test "at most 500 invitations are unused, and one that's used or expired makes room"
    with scenarios {
  scenes.with_new_chores(["Drains"], (sam, _, _) => {
    codes = List.filled_by(500, _ => scenes.invite(sam))
    expect scenes.refusal(sam.post("/invitations", "")) == (409, "too_many")

    expect scenes.join("cy", codes[0]).status() == 201
    for status in [201, 409] { expect sam.post("/invitations", "").status() == status }
    move_clock(day * 7)
    expect steward().post("/invitations", "").status() == 201
  })
}

test "a leaver's name stays taken, and asking for it doesn't use up a code" with scenarios {
  scenes.with_new_chores(["Drains"], (sam, _, _) => {
    scenes.move_out("bo")
    code = scenes.invite(sam)
    expect scenes.refusal(scenes.join("bo", code)) == (409, "taken")
    expect scenes.join("cy", code).status() == 201
  })
}
