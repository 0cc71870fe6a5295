import server/scenarios { Reply, TestClient }
import ./scenes { School, set_clock, wait_until, with_school }

// The gym tests until 10:00 and the lab until 09:20. Returns a message for both that's due at
// 09:30.
fn message_at_risk(school: School) -> Text {
  school.plan("gym/math", "09:00", 60, ["ann"])
  school.plan("lab/physics", "09:00", 20, ["cy"])
  school.start("gym/math")
  school.start("lab/physics")
  school.send("Bus", "09:30", `"pupils":["ann","cy"]`)
}

fn ask_for(client: TestClient, id: Str) -> Reply { client.post("/messages/{id}/interruption", "") }

// Decides about the message's nth delivery.
fn rule_on(school: School, client: TestClient, id: Str, n: Int, decision: Str) -> Reply {
  rule_on_all(school, client, id, [n], decision)
}

fn rule_on_all(school: School, client: TestClient, id: Str, ns: [Int], decision: Str) -> Reply {
  deliveries = ns.map(n => school.office.get("/messages/{id}").text_at("deliveries.{n}.id"))
  client.post(
    "/interruptions/{id}",
    json.object().put("decision", decision).put("deliveries", deliveries).finish(),
  )
}

test "an authorized interruption reaches only the room that would have missed it" with scenarios {
  with_school(school => {
    id = message_at_risk(school)
    _ = school.send("Lunch", "09:30", `"rooms":["gym"]`)
    expect ask_for(school.office, id).json_at("recipients") == `[{"pupil":"ann"}]`
    expect school.deliver("gym") == []

    pending = school.principal.get("/interruptions")
    expect pending.text_at("requests.0.message") == id
      and pending.int_at("requests.0.waiting.size") == 1
    expect pending.text_at("requests.0.waiting.0.expected_at").starts_with("2027-03-01T10:00")
    expect rule_on(school, school.principal, id, 1, "authorize").text_at("error") == "not_requested"
    expect rule_on(school, school.principal, id, 0, "authorize").status() == 200

    expect school.notices("authorized") == [`Bus [{"pupil":"ann"}]`]
    expect school.principal.get("/interruptions").int_at("requests.size") == 0
    expect school.deliver("lab") == []
    expect school.deliver("gym") == ["Ann: Bus"]
  })
}

test "an interruption follows its pupil, and not the room that collected it" with scenarios {
  with_school(school => {
    school.plan("lab/physics", "09:00", 60, ["ann", "cy"])
    school.plan("gym/math", "09:01", 60, ["ann"])
    id = school.send("Call home", "09:30", `"pupils":["ann"]`)
    held = scenes.ids_in(school.collect("lab"))
    school.start("gym/math")
    expect school.record("lab/physics", "start", `{"absent":["ann"]}`).status() == 204

    expect ask_for(school.office, id).status() == 200
    expect school.lab.get("/rooms/lab/bundle").int_at("to_settle") == 0
    expect school.principal.get("/interruptions").text_at("requests.0.waiting.0.held_by") == "lab"
    expect rule_on(school, school.principal, id, 0, "authorize").status() == 200

    // The lab may have handed it over without saying so, so it's asked that and nothing else.
    expect school.lab.get("/rooms/lab/bundle").body
      == `{"is_testing":true,"ready":0,"interruptions":0,"to_settle":1}`
    bundle = school.collect("lab")
    expect bundle.text_at("to_settle.0.id") == held[0] and not bundle.contains("Call home")
    expect school.deliver("gym") == []

    expect school.settle("lab", "returned", held).status() == 204
    expect school.gym.get("/rooms/gym/bundle").int_at("interruptions") == 1
    expect school.deliver("gym") == ["Ann: Call home"]
  })
}

test "only the sender asks, and only the principal decides" with scenarios {
  with_school(school => {
    id = message_at_risk(school)
    colleague = scenes.hire(school.principal, "oscar", "office")
    for client in [colleague, school.gym, school.principal] {
      expect ask_for(client, id).status() == 403
    }

    expect rule_on(school, school.principal, id, 0, "authorize").text_at("error") == "not_requested"

    expect ask_for(school.office, id).status() == 200
    for client in [school.office, school.gym] {
      expect rule_on(school, client, id, 0, "authorize").status() == 403
    }

    expect school.deliver("gym") == []
  })
}

test "a declined message waits for its break, and its sender may ask again" with scenarios {
  with_school(school => {
    id = message_at_risk(school)
    expect ask_for(school.office, id).status() == 200
    expect rule_on(school, school.principal, id, 0, "decline").status() == 200
    expect school.notices("declined") == [`Bus [{"pupil":"ann"}]`]
    expect school.deliver("gym") == []
    expect ask_for(school.office, id).status() == 200
  })
}

test "nobody can ask to interrupt for a message that will be in time" with scenarios {
  with_school(school => {
    _ = message_at_risk(school)
    id = school.send("Lunch", "12:00", `"rooms":["gym"]`)
    expect ask_for(school.office, id).text_at("error") == "not_needed"
  })
}

test "an authorization lapses at the deadline" with scenarios {
  with_school(school => {
    id = message_at_risk(school)
    expect ask_for(school.office, id).status() == 200
    expect rule_on(school, school.principal, id, 0, "authorize").status() == 200
    wait_until("09:30")
    expect school.deliver("gym") == []
    expect ask_for(school.office, id).text_at("error") == "deadline_passed"
  })
}

fn authorize(school: School, id: Str) {
  expect ask_for(school.office, id).status() == 200
  expect rule_on(school, school.principal, id, 0, "authorize").status() == 200
}

fn interruptions_in_gym(school: School) -> Int {
  school.gym.get("/rooms/gym/bundle").int_at("interruptions")
}

test "an authorization lapses at the earliest deadline that its message has had since"
    with scenarios {
  with_school(school => {
    id = message_at_risk(school)
    authorize(school, id)
    (first, second, last_minute, lapse) = each(
      ("09:30", "09:30", "09:29", "09:30"),
      ("09:45", "09:50", "09:29", "09:30"),
      ("09:45", "09:20", "09:19", "09:20"),
      ("09:20", "09:45", "09:19", "09:20"),
    )

    for deadline in [first, second] { school.change_deadline(id, deadline) }
    wait_until(last_minute)
    expect interruptions_in_gym(school) == 1
    wait_until(lapse)
    expect school.deliver("gym") == []
  })
}

test "a new deadline doesn't bring back a lapsed authorization, but its sender may ask again"
    with scenarios {
  with_school(school => {
    id = message_at_risk(school)
    authorize(school, id)
    wait_until("09:31")
    warnings = school.notices("at_risk").size
    school.change_deadline(id, "09:50")
    expect school.deliver("gym") == []
    expect school.outlook(id) == (some("10:00"), true)
    wait_until("09:32")
    expect school.notices("at_risk").size == warnings + 1

    authorize(school, id)
    wait_until("09:49")
    expect school.deliver("gym") == ["Ann: Bus"]
  })
}

test "a sender may ask again if an authorization will lapse before its pupil can be reached"
    with scenarios {
  with_school(school => {
    school.plan("gym/math", "09:00", 120, ["cy"])
    school.plan("gym/art", "09:45", 60, ["ann"])
    school.start("gym/math")
    id = school.send("Bus", "09:30", `"pupils":["ann"]`)
    authorize(school, id)
    expect scenes.refusal(ask_for(school.office, id)) == "409 not_needed"
    school.change_deadline(id, "10:00")
    expect school.outlook(id).1

    authorize(school, id)
    expect school.outlook(id) == (some("09:40"), false)
    wait_until("09:40")
    expect school.deliver("gym") == ["Ann: Bus"]
  })
}

test "a request to interrupt outlasts a change of deadline" with scenarios {
  with_school(school => {
    id = message_at_risk(school)
    expect ask_for(school.office, id).status() == 200
    wait_until(each("09:10", "09:31"))
    school.change_deadline(id, "09:50")
    expect school.principal.get("/interruptions").text_at("requests.0.deadline")
      == scenes.at("09:50")
    expect school.deliver("gym") == []

    expect rule_on(school, school.principal, id, 0, "authorize").status() == 200
    wait_until("09:49")
    expect school.deliver("gym") == ["Ann: Bus"]
  })
}

test "the principal isn't asked about a withdrawn message that a room still holds" with scenarios {
  with_school(school => {
    school.plan("gym/math", "09:00", 60, ["ann"])
    id = school.send("Lunch", "09:30", `"rooms":["gym"]`)
    expect school.collect("gym").int_at("messages.size") == 1
    school.start("gym/math")
    expect ask_for(school.office, id).status() == 200

    expect school.office.post("/messages/{id}/withdrawal", "").status() == 204
    expect school.principal.get("/interruptions").int_at("requests.size") == 0
    expect rule_on(school, school.principal, id, 0, "authorize").text_at("error") == "withdrawn"
  })
}

test "a decision leaves out what has been handed over" with scenarios {
  with_school(school => {
    (decision, kind) = each(("decline", "declined"), ("authorize", "authorized"))
    school.plan("gym/math", "09:00", 60, ["ann"])
    school.plan("lab/physics", "09:00", 60, ["cy"])
    school.start("gym/math")
    school.start("lab/physics")
    id = school.send("Bus", "09:30", `"pupils":["ann","cy"]`)
    expect ask_for(school.office, id).int_at("recipients.size") == 2
    school.finish("gym/math")
    expect school.deliver("gym") == ["Ann: Bus"]

    refusal = rule_on(school, school.principal, id, 0, decision)
    expect refusal.status() == 409 and refusal.text_at("error") == "not_requested"
    expect rule_on_all(school, school.principal, id, [], decision).text_at("error")
      == "no_deliveries"
    expect school.notices(kind) == []

    expect rule_on_all(school, school.principal, id, [0, 1], decision).json_at("recipients")
      == `[{"pupil":"cy"}]`
    expect school.notices(kind) == [`Bus [{"pupil":"cy"}]`]
  })
}

test "a decision leaves out what has been handed over, even if nobody asked about it"
    with scenarios {
  with_school(school => {
    id = message_at_risk(school)
    expect ask_for(school.office, id).json_at("recipients") == `[{"pupil":"ann"}]`
    school.finish("lab/physics")
    expect school.deliver("lab") == ["Cy: Bus"]
    expect rule_on_all(school, school.principal, id, [0, 1], "decline").status() == 200
    expect school.notices("declined") == [`Bus [{"pupil":"ann"}]`]
  })
}

test "an interruption that another room holds isn't expected where its pupil is" with scenarios {
  with_school(school => {
    school.plan("lab/physics", "09:00", 5, ["ann"])
    school.plan("gym/math", "09:10", 60, ["ann"])
    id = school.send("Call home", "09:30", `"pupils":["ann"]`)
    expect scenes.ids_in(school.collect("lab")).size == 1
    school.start("lab/physics")
    school.finish("lab/physics")
    school.start("gym/math")
    expect ask_for(school.office, id).status() == 200
    expect rule_on(school, school.principal, id, 0, "authorize").status() == 200

    expect school.status(id) == "collected"
    expect school.outlook(id) == (none, true)
  })
}

// Ann tests in the gym, and the lab holds a message for her. An interruption is authorized until
// 09:20, and at 09:02 its sender puts the deadline off to 09:30 and asks again. Returns its id.
fn ask_again(school: School) -> Text {
  school.plan("lab/quiz", "08:30", 20, ["ann"])
  school.plan("gym/math", "09:00", 60, ["ann", "bo"])
  set_clock("08:30")
  school.start("lab/quiz")
  set_clock("08:50")
  school.finish("lab/quiz")
  set_clock("08:51")
  id = school.send("Bus", "09:20", `"pupils":["ann"]`)
  expect scenes.ids_in(school.collect("lab")).size == 1
  set_clock("09:00")
  school.start("gym/math")

  set_clock("09:01")
  authorize(school, id)
  set_clock("09:02")
  school.change_deadline(id, "09:30")
  expect ask_for(school.office, id).status() == 200
  expect school.shown(id, "urgency") == "authorized"
  expect school.principal.get("/interruptions").text_at("requests.0.message") == id
  id
}

fn return_from_lab(school: School, id: Str) {
  set_clock("09:05")
  delivery = school.office.get("/messages/{id}").text_at("deliveries.0.id")
  expect school.settle("lab", "returned", [delivery]).status() == 204
}

test "asking again leaves an authorization in force until it lapses" with scenarios {
  with_school(school => {
    id = ask_again(school)
    return_from_lab(school, id)
    scenarios.start([])
    expect interruptions_in_gym(school) == 1 and school.outlook(id) == (some("09:05"), false)

    // The principal is told when it would arrive if they declined.
    pending = school.principal.get("/interruptions")
    expect pending.text_at("requests.0.waiting.0.expected_at").starts_with("2027-03-01T10:30")

    set_clock("09:21")
    expect interruptions_in_gym(school) == 0 and school.shown(id, "urgency") == "requested"
    set_clock("09:22")
    expect rule_on(school, school.principal, id, 0, "authorize").status() == 200
    expect interruptions_in_gym(school) == 1 and school.shown(id, "urgency") == "authorized"
    expect school.principal.get("/interruptions").int_at("requests.size") == 0
  })
}

test "a decision on the new request replaces the earlier authorization" with scenarios {
  with_school(school => {
    (decision, urgency, interruptions) =
      each(("decline", "declined", 0), ("authorize", "authorized", 1))
    id = ask_again(school)
    set_clock("09:03")
    expect rule_on(school, school.principal, id, 0, decision).status() == 200
    return_from_lab(school, id)
    for time in ["09:05", "09:29"] {
      set_clock(time)
      expect interruptions_in_gym(school) == interruptions
        and school.shown(id, "urgency") == urgency
    }
  })
}

test "a delivery that was handed over under an authorization goes on showing it" with scenarios {
  with_school(school => {
    id = ask_again(school)
    if each(false, true) {
      expect rule_on(school, school.principal, id, 0, "authorize").status() == 200
    }

    return_from_lab(school, id)
    expect school.deliver("gym") == ["Ann: Bus"]
    expect school.principal.get("/interruptions").int_at("requests.size") == 0
    set_clock("09:45")
    expect school.shown(id, "urgency") == "authorized"
  })
}

test "an authorization that has lapsed shows as that, until its sender asks again" with scenarios {
  with_school(school => {
    school.plan("gym/math", "09:00", 60, ["ann", "bo"])
    school.start("gym/math")
    set_clock("09:10")
    id = school.send("Bus", "09:20", `"rooms":["gym"]`)
    authorize(school, id)
    set_clock("09:15")
    school.change_deadline(id, "09:30")
    set_clock("09:19")
    expect school.shown(id, "urgency") == "authorized"

    set_clock("09:21")
    expect school.shown(id, "urgency") == "lapsed" and school.outlook(id).1
    expect school.poll("gym", "ready") == 0
    expect ask_for(school.office, id).status() == 200
    expect school.shown(id, "urgency") == "requested" and school.poll("gym", "ready") == 0
  })
}
