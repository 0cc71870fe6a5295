// A sender changes a message's deadline. The gym's math runs from 09:00, and the lab is quiet.
import server/scenarios
import ./scenes {
  School, at, deadline_form, hire, ids_in, message_form, refusal, set_clock, wait_until,
  with_school,
}

// The scene begins at 09:10. Bo's extra time keeps the gym testing until 10:30.
fn during_math(scene: fn(School)) {
  with_school(school => {
    school.plan("gym/math", "09:00", 60, ["ann", "bo"])
    set_clock("09:00")
    school.start("gym/math")
    set_clock("09:10")
    scene(school)
  })
}

fn finish_math(school: School) {
  set_clock("10:30")
  school.finish("gym/math")
}

test "a later deadline takes a message out of risk, and the old one isn't missed" with scenarios {
  during_math(school => {
    sent = school.office.post("/messages", message_form("Bus", "10:15", `"pupils":["ann"]`))
    id = sent.text_at("id")
    expect school.outlook(id) == (some("10:30"), true)

    set_clock("09:20")
    changed = school.try_deadline(id, "11:00")
    expect changed.status() == 200 and changed.text_at("sent_at").starts_with("2027-03-01T09:10")
    expect changed.body == sent.body.replace(at("10:15"), at("11:00"))
    expect school.office.get("/messages").text_at("items.0.deadline") == at("11:00")
    expect school.outlook(id) == (some("10:30"), false)

    wait_until("10:15")
    finish_math(school)
    set_clock("10:31")
    expect school.deliver("gym") == ["Ann: Bus"]
    wait_until("11:05")
    expect school.notices("missed") == []
  })
}

test "an earlier deadline puts a message at risk, and is missed on time" with scenarios {
  during_math(school => {
    id = school.send("Bus", "11:00", `"rooms":["gym"]`)
    expect refusal(school.office.post("/messages/{id}/interruption", "")) == "409 not_needed"
    set_clock("09:20")
    school.change_deadline(id, "10:15")
    expect school.outlook(id) == (some("10:30"), true)
    expect school.office.post("/messages/{id}/interruption", "").status() == 200

    wait_until("10:15")
    expect school.notices("missed") == [`Bus [{"room":"gym"}]`]
    finish_math(school)
    expect school.collect("gym").json_at("messages.0.is_late") == "true"
  })
}

test "a room that has handed a message over isn't given it again" with scenarios {
  during_math(school => {
    id = school.send("Bus", "10:00", `"rooms":["gym","lab"]`)
    set_clock("09:15")
    expect school.deliver("lab") == ["Lab: Bus"]
    set_clock("09:20")
    school.change_deadline(id, "11:00")
    message = school.office.get("/messages/{id}")
    expect message.text_at("deliveries.1.status") == "handed_over"
    expect message.text_at("deliveries.1.handed_over_at").starts_with("2027-03-01T09:15")
    expect school.deliver("lab") == []

    finish_math(school)
    bundle = school.collect("gym")
    expect bundle.text_at("messages.0.deadline") == at("11:00")
    expect bundle.json_at("messages.0.is_late") == "false"
  })
}

test "a room keeps what it has collected, in the order of the new deadlines" with scenarios {
  during_math(school => {
    chess = school.send("Chess", "11:00", `"rooms":["lab"]`)
    choir = school.send("Choir", "12:00", `"rooms":["lab"]`)
    first = school.collect("lab")
    expect [0, 1].map(n => first.text_at("messages.{n}.text")) == ["Chess", "Choir"]
    set_clock("09:20")
    school.change_deadline(choir, "10:30")
    scenarios.kill()
    scenarios.start([])

    next = school.collect("lab")
    expect [0, 1].map(n => next.text_at("messages.{n}.text")) == ["Choir", "Chess"]
    expect next.text_at("messages.0.deadline") == at("10:30")
    expect [0, 1].all(n => next.json_at("messages.{n}.deliveries.0.is_repeat") == "true")
    expect school.settle("lab", "handed_over", ids_in(first)).status() == 204
    expect school.status(chess) == "handed_over" and school.status(choir) == "handed_over"
  })
}

test "an emergency whose deadline is changed twice goes out once" with scenarios {
  during_math(school => {
    id = school.send("Come now", "09:30", `"pupils":["bo"],"is_emergency":true`)
    set_clock("09:15")
    for _ in 0..2 { school.change_deadline(id, "09:45") }
    bundle = school.collect("gym")
    expect ids_in(bundle).size == 1 and bundle.json_at("messages.0.is_emergency") == "true"
    expect bundle.text_at("messages.0.deadline") == at("09:45")
  })
}

test "only the sender changes a deadline, to a time to come, while the message is on its way"
    with scenarios {
  during_math(school => {
    colleague = hire(school.principal, "oscar", "office")
    id = school.send("Bus", "11:00", `"rooms":["gym"]`)
    path = "/messages/{id}/deadline"
    set_clock("09:20")
    for client in [colleague, school.principal] {
      expect refusal(client.post(path, deadline_form("12:00"))) == "403 not_sender"
    }

    expect school.gym.post(path, deadline_form("12:00")).status() == 403
    expect school.try_deadline("unknown", "12:00").status() == 404
    for form in [deadline_form("09:15"), `{"deadline":"1999-01-01T00:00:00Z"}`] {
      expect refusal(school.office.post(path, form)) == "400 deadline_passed"
    }

    for form in [`{}`, `{"deadline":"soon"}`, `{"deadline":"3000-01-01T00:00:00Z"}`] {
      expect school.office.post(path, form).status() == 400
    }

    expect school.office.post("/messages/{id}/withdrawal", "").status() == 204
    expect refusal(school.try_deadline(id, "12:00")) == "409 withdrawn"
    expect school.office.get("/messages/{id}").text_at("deadline") == at("11:00")

    done = school.send("Keys", "11:00", `"rooms":["lab"]`)
    expect school.deliver("lab") == ["Lab: Keys"]
    expect refusal(school.try_deadline(done, "12:00")) == "409 not_needed"
  })
}

test "a change of deadline gets the first refusal that applies" with scenarios {
  during_math(school => {
    form = each(deadline_form("09:05"), "\{}")
    id = school.send("Keys", "11:00", `"rooms":["lab"]`)
    path = "/messages/{id}/deadline"
    expect school.deliver("lab") == ["Lab: Keys"]
    expect refusal(school.office.post(path, form)) == "409 not_needed"
    expect school.office.post("/messages/{id}/withdrawal", "").status() == 204
    expect refusal(school.office.post(path, form)) == "409 withdrawn"
    expect refusal(school.principal.post(path, form)) == "403 not_sender"
  })
}

test "a new deadline can be missed too, by those who are still without the message" with scenarios {
  during_math(school => {
    id = school.send("Bus", "09:30", `"rooms":["gym","lab"]`)
    wait_until("09:30")
    expect school.deliver("lab") == ["Lab: Bus"]  // That's late, but in time for the new deadline.
    school.change_deadline(id, "10:00")
    first = `Bus [{"room":"gym"},{"room":"lab"}]`
    wait_until("09:59")
    expect school.notices("missed") == [first]
    wait_until("10:00")
    expect school.notices("missed") == [`Bus [{"room":"gym"}]`, first]
  })
}

test "a miss is reported even if the deadline is changed before the timer has seen it"
    with scenarios {
  during_math(school => {
    id = school.send("Bus", "09:30", `"rooms":["gym"]`)
    set_clock("09:31")
    expect school.notices("missed") == []
    school.change_deadline(id, "11:00")
    expect school.notices("missed") == [`Bus [{"room":"gym"}]`]
    wait_until("09:32")
    expect school.notices("missed").size == 1
  })
}

test "each deadline that's out of reach gets one warning" with scenarios {
  during_math(school => {
    id = school.send("Bus", "10:00", `"rooms":["gym"]`)
    for (deadline, warnings) in [
      ("10:00", 1),
      ("10:00", 1),
      ("10:15", 2),
      ("11:00", 2),
      ("09:45", 3),
    ] {
      school.change_deadline(id, deadline)
      scenarios.wait(12s)
      expect school.notices("at_risk").size == warnings
    }
  })
}
