import server/scenarios
import ./scenes { at, message_form, wait_until, with_school }

test "a message has one delivery for each room and pupil, however often they're named"
    with scenarios {
  with_school(school => {
    id = school.send(
      "Bus at 3",
      "12:00",
      `"rooms":["lab","lab"],"groups":["bus","bus"],"pupils":["ann"]`,
    )
    message = school.principal.get("/messages/{id}")
    expect message.text_at("sender") == "olive" and message.int_at("deliveries.size") == 3
    expect [0, 1, 2].map(n => message.json_at("deliveries.{n}.to"))
      == [`{"room":"lab"}`, `{"pupil":"ann"}`, `{"pupil":"bo"}`]

    later = school.send("Lunch", "12:00", `"rooms":["gym"]`)
    expect school.office.get("/messages").text_at("items.0.id") == later
  })
}

test "a message needs real recipients and a deadline that's still to come" with scenarios {
  with_school(school => {
    for (deadline, to, code) in [
      ("08:59", `"rooms":["gym"]`, "deadline_passed"),
      ("12:00", `"rooms":[]`, "no_recipients"),
      ("12:00", `"rooms":["gym","attic"]`, "unknown_room"),
      ("12:00", `"pupils":["zed"]`, "unknown_pupil"),
      ("12:00", `"groups":["bus","choir"]`, "unknown_group"),
    ] {
      expect school.office.post("/messages", message_form("Hello", deadline, to)).text_at("error")
        == code
    }

    expect school.office.get("/messages").int_at("items.size") == 0
  })
}

test "a proctor can't send a message, or read one before it's delivered" with scenarios {
  with_school(school => {
    id = school.send("Lunch", "12:00", `"rooms":["gym"]`)
    expect school.gym.post("/messages", message_form("Hi", "12:00", `"rooms":["lab"]`)).status()
      == 403
    expect school.gym.get("/messages").status() == 403
    expect school.gym.get("/messages/{id}").status() == 403
  })
}

test "a message says when each recipient is expected to get it" with scenarios {
  with_school(school => {
    school.plan("gym/math", "09:05", 60, ["ann", "bo"])
    school.plan("lab/physics", "10:15", 30, ["ann"])
    wait_until("09:05")
    school.start("gym/math")
    id = school.send("Bus", "10:20", `"pupils":["ann","bo","cy"]`)
    message = school.office.get("/messages/{id}")
    expect message.text_at("deliveries.0.expected_at") == at("10:10")
    expect message.text_at("deliveries.1.expected_at").starts_with("2027-03-01T10:35")
    expect [0, 1, 2].map(n => message.json_at("deliveries.{n}.is_at_risk"))
      == ["false", "true", "true"]
  })
}
