// Tests of the whole server: crashes, access and searches for a request that breaks a rule.
import json
import tasks
import server/access_test { Customer }
import server/request_search
import server/scenarios { Reply, TestClient }
import server/two_worlds
import ./scenes {
  School, deadline_form, hire, ids_in, log_in, message_form, move_form, section_form, set_clock,
  wait_until, with_school, with_server,
}

fn send_once(school: School) -> Reply {
  school.office.with_header("idempotency-key", "k")
    .post("/messages", message_form("Bus", "12:00", `"groups":["bus"]`))
}

test "whatever fails, an acknowledged message is kept, and a retry doesn't send it twice"
    with scenarios {
  set_time_limit(5m)
  with_school(school => {
    reply = simulate(() => send_once(school))
    if reply.end is :status(201) {
      expect school.office.get("/messages").contains(reply.text_at("id"))
    }

    expect send_once(school).status() == 201
    expect school.office.get("/messages").int_at("items.size") == 1
  })
}

test "whatever fails during a handover, the message is neither lost nor offered again after it"
    with scenarios {
  set_time_limit(5m)
  with_school(school => {
    school.plan("gym/math", "09:00", 60, ["ann"])
    id = school.send("Call home", "12:00", `"pupils":["ann"]`)
    is_acknowledged = simulate(() => {
      bundle = school.collect("gym")
      bundle.end is :status(200)
        and school.settle("gym", "handed_over", ids_in(bundle)).end is :status(204)
    })

    is_saved = school.status(id) == "handed_over"
    expect is_saved or not is_acknowledged
    expect school.deliver("gym").size == if is_saved { 0 } else { 1 }
  })
}

test "whatever fails at a deadline, the sender is told once" with scenarios {
  set_time_limit(5m)
  with_school(school => {
    _ = school.send("Lunch", "09:30", `"rooms":["gym"]`)
    wait_until("09:29")
    scenarios.move_clock(55s)
    simulate(() => scenarios.wait(5s))
    expect scenarios.becomes_true(2m, () => not school.notices("missed").is_empty())
    expect school.notices("missed") == [`Lunch [{"room":"gym"}]`]
  })
}

test "whatever fails as a deadline is changed, the sender is told of just one miss" with scenarios {
  set_time_limit(5m)
  with_school(school => {
    id = school.send("Lunch", "12:00", `"rooms":["gym"]`)
    reply = simulate(() => school.try_deadline(id, "11:00"))
    is_saved = school.office.get("/messages/{id}").text_at("deadline") == scenes.at("11:00")
    expect is_saved or reply.end is not :status(200)
    wait_until("11:00")
    expect school.notices("missed").size == Int(is_saved)
    wait_until("12:00")
    expect school.notices("missed").size == 1
  })
}

// The principal does everything in a race, since the shorter a scene is, the more orders of it are
// tried.
fn with_math_planned(scene: fn(School)) {
  with_server(() => {
    principal = log_in("principal")
    school = School { principal, office: principal, gym: principal, lab: principal }
    expect principal.put("/rooms/gym", `{"name":"Gym","proctors":[]}`).status() == 200
    expect principal.put("/pupils/ann", `{"name":"Ann"}`).status() == 200
    school.plan("gym/math", "09:00", 60, ["ann"])
    scene(school)
  })
}

// A write takes about 8ms in a scene, so these put a request beside another, in it and after it.
const lags_to_try = [0ms, 4ms, 12ms]

test "a message that's sent as a room starts never gets into it" with scenarios {
  set_time_limit(5m)
  with_math_planned(school => {
    lags = [each(lags_to_try), each(lags_to_try), each(lags_to_try)]
    sizes = simulate(only: [], () => tasks.map_index(3, n => {
      scenarios.wait(lags[n])
      if n == 0 { school.start("gym/math") }
      if n < 2 { _ = school.send("From task {n}", "12:00", `"rooms":["gym"]`) }
      bundle = school.collect("gym")
      expect not bundle.contains("From task 0")  // That one was sent after the start.
      ids_in(bundle).size
    }))

    expect sizes[0] == 0
  })
}

test "a bundle that races a start is collected before it, or is empty" with scenarios {
  set_time_limit(5m)
  with_math_planned(school => {
    id = school.send("Lunch", "12:00", each(`"rooms":["gym"]`, `"pupils":["ann"]`))
    (start_lag, bundle_lag) = (each(lags_to_try), each(lags_to_try))
    (once_started, bundle) = simulate(
      only: [],
      () => tasks.all(
        () => {
          scenarios.wait(start_lag)
          school.start("gym/math")
          school.status(id)
        },
        () => {
          scenarios.wait(bundle_lag)
          school.collect("gym")
        },
      ),
    )

    expect (once_started, ids_in(bundle).size) is ("collected", 1) | ("waiting", 0)
    expect school.status(id) == once_started
  })
}

test "a change of deadline that races a handover doesn't bring the message back" with scenarios {
  set_time_limit(5m)
  with_math_planned(school => {
    id = school.send("Lunch", "12:00", `"rooms":["gym"]`)
    held = ids_in(school.collect("gym"))
    lags = [each(lags_to_try), each(lags_to_try)]
    statuses = simulate(only: [], () => tasks.map_index(2, n => {
      scenarios.wait(lags[n])
      if n == 0 { return school.settle("gym", "handed_over", held).status() }
      school.try_deadline(id, "13:00").status()
    }))

    deadline = school.office.get("/messages/{id}").text_at("deadline")[11..16]
    expect statuses[0] == 204 and (statuses[1], deadline) is (200, "13:00") | (409, "12:00")
    expect school.status(id) == "handed_over" and school.deliver("gym") == []
  })
}

test "a change that races the old deadline leaves the new one watched" with scenarios {
  set_time_limit(5m)
  with_math_planned(school => {
    id = school.send("Lunch", "09:30", `"rooms":["gym"]`)
    set_clock("09:30")
    scenarios.move_clock(-3s)
    lag = each(-12ms, -4ms, -1ms, 0ms, 4ms)
    scenarios.wait(3s - 12ms)
    simulate(only: [], () => {
      scenarios.wait(12ms + lag)
      school.change_deadline(id, "10:00")
    })

    wait_until("09:59")
    misses = school.notices("missed").size
    expect misses == 1 or misses == 0 and lag < 0ms
    wait_until("10:00")
    expect school.notices("missed").size == misses + 1
  })
}

test "a pupil who is seated in one room as she's reopened in another tests in just one"
    with scenarios {
  set_time_limit(5m)
  with_math_planned(school => {
    expect school.record("gym/math", "start", `{"absent":["ann"]}`).status() == 204
    expect school.office.put("/rooms/lab", `{"name":"Lab","proctors":[]}`).status() == 200
    school.plan("lab/physics", "09:00", 30, ["ann"])
    school.start("lab/physics")
    school.finish("lab/physics")
    lags = [each(lags_to_try), each(lags_to_try)]
    events = [("gym/math", "seat"), ("lab/physics", "reopen")]
    statuses = simulate(only: [], () => tasks.map_index(2, n => {
      scenarios.wait(lags[n])
      school.record_for(events[n].0, events[n].1, ["ann"]).status()
    }))

    expect statuses.sorted() == [204, 409]
    expect school.room_of("ann") == if statuses[0] == 204 { "gym" } else { "lab" }
  })
}

// two_worlds finds no arguments for these by itself.
fn try_other_routes(outsider: TestClient, message: Str) {
  _ = outsider.post("/messages/{message}/interruption", "")
  _ = outsider.post("/messages/{message}/deadline", deadline_form("13:00"))
  _ = outsider.delete("/rooms/gym/sections/math")
  for event in ["seat", "reopen"] {
    _ = outsider.post("/rooms/gym/sections/math/{event}", `{"pupils":["ann"]}`)
  }

  _ = outsider.post("/rooms/gym/sections/math/move", move_form(["ann"], "lab"))
}

test "a proctor can't tell that a message was sent to another room" with scenarios {
  set_time_limit(5m)
  two_worlds.run(with_server, worlds => {
    school = scenes.open_school()
    school.plan("gym/math", "09:00", 60, ["ann"])
    school.plan("lab/physics", "09:00", 60, ["cy"])
    _ = school.send("Lunch", "12:00", `"rooms":["gym"]`)
    form = message_form("Call home", "12:00", `"rooms":["lab"],"pupils":["cy"],"is_emergency":true`)
    sent = worlds.secretly(
      owner: school.office,
      outsiders: [school.gym, scenarios.anonymous()],
      () => school.office.post("/messages", form),
    )
    try_other_routes(school.gym, sent.text_at("id"))
    try_other_routes(scenarios.anonymous(), sent.text_at("id"))
  })
}

test "a room that's testing can't tell that a routine message is waiting for it" with scenarios {
  set_time_limit(5m)
  two_worlds.run(
    with_server,
    worlds => {
      school = scenes.open_school()
      school.plan("gym/math", "09:00", 60, ["ann"])
      school.start("gym/math")
      form = message_form("Call home", "12:00", `"rooms":["gym"],"pupils":["ann"]`)
      sent = worlds.secretly(
        owner: school.office,
        outsiders: [school.gym],
        () => school.office.post("/messages", form),
      )
      try_other_routes(school.gym, sent.text_at("id"))
    },
    except: ["POST /rooms/:room/sections/:section/finish"],  // That's meant to let it in.
  )
}

// Here a customer is one room and its proctor. This takes a message through each of its states.
fn set_up_room(name: Str) -> Customer {
  principal = log_in("principal")
  (office, proctor, spare) = (
    hire(principal, "{name}-office", "office"),
    hire(principal, name, "proctor"),
    hire(principal, "{name}-spare", "proctor"),
  )
  proctors: List<Text> = [name, "{name}-spare"]
  room = "/rooms/{name}"
  expect office.put(room, json.object().put("name", name).put("proctors", proctors).finish())
      .status()
    == 200
  groups: List<Text> = [name]
  expect office.put(
    "/pupils/{name}",
    json.object().put("name", name).put("groups", groups).finish(),
  ).status() == 200
  pupils: List<Text> = [name, "{name}-twin"]
  expect office.put("/pupils/{name}-twin", json.object().put("name", name).finish()).status() == 200
  for section in ["math", "art"] {
    expect office.put("{room}/sections/{section}", section_form("09:00", 60, pupils)).status()
      == 204
  }

  absent = json.object().put("absent", pupils[..1]).finish()
  expect proctor.post("{room}/sections/art/start", absent).status() == 204
  named = json.object().put("pupils", pupils[..1]).finish()
  expect proctor.post("{room}/sections/art/seat", named).status() == 204
  expect proctor.post("{room}/sections/art/finish", "\{\"who\":{named}}").status() == 204
  expect proctor.post("{room}/sections/art/reopen", named).status() == 204
  annex = json.object().put("name", name).put("proctors", proctors).finish()
  expect office.put("{room}-annex", annex).status() == 200
  moved = proctor.post("{room}/sections/art/move", move_form([name], "{name}-annex"))
  opened = "{room}-annex/sections/{moved.text_at("section")}"
  expect proctor.post("{opened}/move", move_form([name], name)).status() == 200
  for event in ["pause", "resume"] {
    expect proctor.post("{room}/sections/art/{event}", "").status() == 204
  }

  to = "\"rooms\":[\"{name}\"],\"groups\":[\"{name}\"]"
  id = office.post("/messages", message_form("For {name}", "09:30", to)).text_at("id")
  _ = office.post("/messages", message_form("Still waiting for {name}", "09:30", to))
  expect office.post("/messages/{id}/deadline", deadline_form("09:40")).status() == 200
  expect office.post("/messages/{id}/interruption", "").status() == 200
  both = [0, 1].map(n => office.get("/messages/{id}").text_at("deliveries.{n}.id"))
  decision = json.object().put("decision", "authorize").put("deliveries", both).finish()
  expect principal.post("/interruptions/{id}", decision).status() == 200

  expect spare.post("{room}/bundle", "").status() == 200
  for outcome in ["returned", "handed_over"] {
    collected = ids_in(proctor.post("{room}/bundle", ""))
    expect proctor.post("{room}/handovers", json.object().put(outcome, collected).finish()).status()
      == 204
  }

  finish = json.object().object("who", json.object().put("pupils", pupils)).finish()
  expect proctor.post("{room}/sections/art/finish", finish).status() == 204

  Customer {
    people: [proctor],
    staff: [principal, office],
    staff_only: [
      "/staff/*",
      "/pupils/*",
      "/messages/*",
      "/notices",
      "/interruptions/*",
      "PUT DELETE /rooms/*",
    ],
    refused: [(office, "/staff/*"), (office, "/interruptions/*")],
    leavers: [(spare, principal.new_request("DELETE", "/staff/{name}-spare", ""))],
  }
}

test "each route keeps proctors to their own rooms" with scenarios {
  set_time_limit(5m)
  access_test.run(with_server, set_up_room)
}

test "no sequence of requests breaks a rule" (seed: request_search.Seed) with scenarios {
  set_time_limit(5m)
  request_search.run(with_server, seed, set_up_room)
}
