import server/scenarios
import ./scenes { at, message_form, wait_until, with_school }

test "a message has one delivery for each room and pupil, however often they're named"
    with scenarios {
  with_school(school => {
    id = school.send(
      "Bus at 3",
      "12:00",
      `"rooms":["lab","lab"],"groups":["bus","bus"],"pupils":["ann"]`,
    )
    message = school.principal.get("/messages/{id}")
    expect message.text_at("sender") == "olive" and message.int_at("deliveries.size") == 3
    expect [0, 1, 2].map(n => message.json_at("deliveries.{n}.to"))
      == [`{"room":"lab"}`, `{"pupil":"ann"}`, `{"pupil":"bo"}`]

    later = school.send("Lunch", "12:00", `"rooms":["gym"]`)
    expect school.office.get("/messages").text_at("items.0.id") == later
  })
}

test "a message needs real recipients and a deadline that's still to come" with scenarios {
  with_school(school => {
    for (deadline, to, code) in [
      ("08:59", `"rooms":["gym"]`, "deadline_passed"),
      ("12:00", `"rooms":[]`, "no_recipients"),
      ("12:00", `"rooms":["gym","attic"]`, "unknown_room"),
      ("12:00", `"pupils":["zed"]`, "unknown_pupil"),
      ("12:00", `"groups":["bus","choir"]`, "unknown_group"),
    ] {
      expect school.office.post("/messages", message_form("Hello", deadline, to)).text_at("error")
        == code
    }

    expect school.office.get("/messages").int_at("items.size") == 0
  })
}

test "a proctor can't send a message, or read one before it's delivered" with scenarios {
  with_school(school => {
    id = school.send("Lunch", "12:00", `"rooms":["gym"]`)
    expect school.gym.post("/messages", message_form("Hi", "12:00", `"rooms":["lab"]`)).status()
      == 403
    expect school.gym.get("/messages").status() == 403
    expect school.gym.get("/messages/{id}").status() == 403
  })
}

test "a message says when each recipient is expected to get it" with scenarios {
  with_school(school => {
    school.plan("gym/math", "09:05", 60, ["ann", "bo"])
    school.plan("lab/physics", "10:15", 30, ["ann"])
    wait_until("09:05")
    school.start("gym/math")
    id = school.send("Bus", "10:20", `"pupils":["ann","bo","cy"]`)
    message = school.office.get("/messages/{id}")
    expect message.text_at("deliveries.0.expected_at") == at("10:10")
    expect message.text_at("deliveries.1.expected_at").starts_with("2027-03-01T10:35")
    expect [0, 1, 2].map(n => message.json_at("deliveries.{n}.is_at_risk"))
      == ["false", "true", "true"]
  })
}

test "a withdrawn message isn't delivered, and misses no deadline" with scenarios {
  with_school(school => {
    id = school.send("Lunch", "09:30", `"rooms":["gym","lab"]`)
    expect school.deliver("lab") == ["Lab: Lunch"]
    colleague = scenes.hire(school.principal, "oscar", "office")
    expect colleague.post("/messages/{id}/withdrawal", "").status() == 403

    expect school.office.post("/messages/{id}/withdrawal", "").status() == 204
    message = school.office.get("/messages/{id}")
    expect [0, 1].map(n => message.text_at("deliveries.{n}.status")) == ["withdrawn", "handed_over"]
    expect school.deliver("gym") == []
    wait_until("09:31")
    expect school.notices("missed") == [] and school.notices("withdrawn") == []
  })
}

test "a sender is told once if the principal withdraws their message" with scenarios {
  with_school(school => {
    id = school.send("Lunch", "09:30", `"rooms":["gym","lab"]`)
    expect school.deliver("lab") == ["Lab: Lunch"]
    for _ in 0..2 {
      expect school.principal.post("/messages/{id}/withdrawal", "").status() == 204
    }

    expect school.notices("withdrawn") == [`Lunch [{"room":"gym"}]`]
  })
}

test "a proctor who holds a withdrawn message is shown that, and returns it for good"
    with scenarios {
  with_school(school => {
    id = school.send("Lunch", "09:30", `"rooms":["gym"]`)
    ids = scenes.ids_in(school.collect("gym"))
    expect school.principal.post("/messages/{id}/withdrawal", "").status() == 204
    expect school.collect("gym").json_at("messages.0.is_withdrawn") == "true"
    expect school.settle("gym", "returned", ids).status() == 204
    expect school.deliver("gym") == []
  })
}
