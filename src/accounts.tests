import tasks
import server/scenarios
import ./scenes { School, hire, wait_until, with_school, with_server }

test "only the principal adds and dismisses staff" with scenarios {
  with_school(school => {
    form = `{"name":"mallory","password":"a long password","role":"principal"}`
    expect school.office.post("/staff", form).status() == 403
    expect school.office.delete("/staff/gus").status() == 403
    expect school.principal.delete("/staff/principal").status() == 403

    expect school.principal.delete("/staff/gus").status() == 204
    expect school.gym.get("/rooms").status() == 401
    expect school.office.get("/rooms").int_at("rooms.0.proctors.size") == 0
  })
}

test "a new password ends the old sessions" with scenarios {
  with_school(school => {
    reply = school.gym.post(
      "/password",
      `{"old_password":"gus password","new_password":"only gus knows"}`,
    )
    expect reply.status() == 200
    expect school.gym.get("/rooms").status() == 401
    expect scenarios.as_user("gus").with_login(reply).get("/rooms").status() == 200
  })
}

test "a sender who is dismissed and added again is told what became of their messages"
    with scenarios {
  with_school(school => {
    school.plan("gym/math", "09:00", 60, ["ann"])
    school.start("gym/math")
    _ = school.send("Lunch", "09:30", `"rooms":["gym"]`)
    later = school.send("Keys", "09:50", `"rooms":["gym"]`)
    expect school.principal.delete("/staff/olive").status() == 204
    scenarios.wait(12s)  // for a review of the forecast, before the clock jumps past a deadline

    wait_until(each("09:01", "09:31"))
    back = School { ..school, office: hire(school.principal, each("olive", "OLIVE"), "office") }
    wait_until("09:32")
    expect back.notices("missed") == [`Lunch [{"room":"gym"}]`]
    expect back.notices("at_risk").size == 2
    expect back.office.post("/messages/{later}/interruption", "").status() == 200
    expect back.office.post("/messages/{later}/withdrawal", "").status() == 204
  })
}

test "someone who is added again gets back no session, password, role or room" with scenarios {
  with_school(school => {
    expect school.office.put("/rooms/gym", `{"name":"Gym","proctors":["olive","gus"]}`).status()
      == 200
    expect school.principal.delete("/staff/olive").status() == 204
    expect school.principal.delete("/staff/olive").status() == 404
    expect school.principal.put("/rooms/lab", `{"name":"Lab","proctors":["olive"]}`)
        .text_at("error")
      == "unknown_proctor"
    expect try_password("olive", "olive+password").status() == 401

    form = `{"name":"olive","password":"replacement","role":"proctor"}`
    expect school.principal.post("/staff", form).status() == 201
    expect school.office.get("/rooms").status() == 401
    expect try_password("olive", "olive+password").status() == 401

    olive = scenarios.as_user("olive").with_login(try_password("olive", "replacement"))
    expect olive.get("/notices").status() == 403
    expect olive.get("/rooms").int_at("rooms.size") == 0
    expect school.gym.get("/rooms").json_at("rooms.0.proctors") == `["gus"]`
  })
}

test "adding a name that's in use doesn't take over its account" with scenarios {
  with_school(school => {
    form = `{"name":"olive","password":"replacement","role":"office"}`
    expect school.principal.post("/staff", form).text_at("error") == "taken"
    expect school.office.get("/notices").status() == 200
  })
}

test "someone whose name is an email address can be dismissed and added again" with scenarios {
  with_server(() => {
    principal = scenes.log_in("principal")
    for _ in 0..2 {
      _ = hire(principal, "olive@example.com", "office")
      expect principal.put("/rooms/gym", `{"name":"Gym","proctors":["olive@example.com"]}`).status()
        == 200
      expect principal.delete("/staff/olive@example.com").status() == 204
    }
  })
}

test "one principal dismisses another, and adds them again in any role" with scenarios {
  with_school(school => {
    as_sender = School { ..school, office: school.principal }
    id = as_sender.send("Lunch", "09:30", `"rooms":["gym"]`)
    wait_until("09:30")
    kim = hire(school.principal, "kim", "principal")
    expect kim.delete("/staff/kim").status() == 403
    expect kim.delete("/staff/principal").status() == 204
    for _ in 0..2 {
      expect school.principal.get("/rooms").status() == 401
      expect try_password("principal", "principal+password").status() == 401
      scenarios.start([])  // with the same settings
    }

    back = School { ..school, office: hire(kim, "principal", "office") }
    expect back.notices("missed") == [`Lunch [{"room":"gym"}]`]
    expect back.office.post("/interruptions/{id}", `{"decision":"decline","deliveries":[]}`)
        .status()
      == 403
  })
}

test "if two principals dismiss each other at once, just one succeeds" with scenarios {
  set_time_limit(5m)
  with_server(() => {
    pat = scenes.log_in("principal")
    both = [(pat, "kim"), (hire(pat, "kim", "principal"), "principal")]
    lags = [each(0ms, 4ms), each(0ms, 4ms)]
    statuses = simulate(only: [], () => tasks.map_index(2, n => {
      scenarios.wait(lags[n])
      both[n].0.delete("/staff/{both[n].1}").status()
    }))

    // The loser gets 401 if they were dismissed before their request was signed in.
    expect statuses.sorted() is [204, 401 | 403]
    for n, (client, _) in both {
      expect client.get("/interruptions").status() == if statuses[n] == 204 { 200 } else { 401 }
    }
  })
}

test "a school whose only principal is locked out recovers with a new name in the settings"
    with scenarios {
  with_server(() => {
    scenarios.start(["PRINCIPAL_NAME=rescuer", "PRINCIPAL_PASSWORD=rescuer password"])
    rescuer = scenes.log_in("rescuer")
    expect rescuer.delete("/staff/principal").status() == 204
    form = `{"name":"principal","password":"replacement","role":"principal"}`
    expect rescuer.post("/staff", form).status() == 201
    pat = scenarios.as_user("principal").with_login(try_password("principal", "replacement"))
    expect pat.delete("/staff/rescuer").status() == 204
  })
}

type Person = principal | kim | lee
type StaffChange = add(by: Person, Person, Role) | dismiss(by: Person, Person)
type StaffChanges = List<StaffChange> where it.size <= 10

test "any principal adds or dismisses anyone else, and the school always has one" (
  changes: StaffChanges,
) with scenarios {
  set_time_limit(120s)
  with_server(() => {
    // `roles` has those who haven't been dismissed, and `clients` everyone's latest session.
    var roles = Map<Person, Role>(), clients = Map<Person, scenarios.TestClient>()
    roles[:principal] = :principal
    clients[:principal] = scenes.log_in("principal")
    opening: List<StaffChange> = [:add(:principal, :kim, :principal)]
    for change in opening + changes {
      match change {
        :add(by, who, role) => if roles.get(by) is some(:principal) and not roles.has(who) {
          clients[who] = hire(clients.get(by) else panic("they were added"), who.name, role.name)
          roles[who] = role
        }
        :dismiss(by, who) => if clients.get(by) is some(client) {
          status = client.delete("/staff/{who.name}").status()
          expect status == match roles.get(by) {
            none => 401
            some(:principal) if who != by => if roles.has(who) { 204 } else { 404 }
            some(_) => 403
          }

          if status == 204 { _ = roles.swap_remove(who) }
        }
      }

      deciders = Person.all.filter(it => clients.get(it)?.get("/interruptions").status() == 200)
      expect not deciders.is_empty()
      expect deciders == Person.all.filter(it => roles.get(it) is some(:principal))
    }
  })
}

fn try_password(name: Str, password: Str) -> scenarios.Reply {
  scenarios.anonymous().post("/login", "name={name}&password={password}", :form)
}
