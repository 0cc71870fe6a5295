import tasks
import server/scenarios
import ./delivery { Urgency }
import ./sample { PupilId, minute }
import ./scenes { ids_in, set_clock, wait_until, with_school }

test "messages wait through a pause and extra time, and come as one bundle" with scenarios {
  with_school(school => {
    school.plan("gym/math", "09:00", 60, ["ann", "bo"])
    school.start("gym/math")
    _ = school.send("Lunch", "13:00", `"rooms":["gym"]`)
    id = school.send("Bus", "12:00", `"groups":["bus"]`)
    expect school.deliver("gym") == []

    expect school.record("gym/math", "pause").status() == 204
    expect school.deliver("gym") == []
    expect school.record("gym/math", "resume").status() == 204

    wait_until("10:00")
    school.finish("gym/math", "standard_time")
    expect school.gym.get("/rooms/gym/bundle").int_at("ready") == 0
    expect school.deliver("gym") == []

    wait_until("10:30")
    school.finish("gym/math")
    expect school.gym.get("/rooms/gym/bundle").int_at("ready") == 3
    expect school.deliver("lab") == []
    expect school.deliver("gym") == ["Ann: Bus", "Bo: Bus", "Gym: Lunch"]
    expect school.deliver("gym") == []
    expect school.office.get("/messages/{id}").text_at("deliveries.1.status") == "handed_over"
  })
}

test "an emergency reaches a room that's testing, and brings nothing with it" with scenarios {
  with_school(school => {
    school.plan("gym/math", "09:00", 60, ["ann"])
    school.start("gym/math")
    _ = school.send("Lunch", "09:10", `"rooms":["gym"],"pupils":["ann"]`)
    _ = school.send("Come now", "09:30", `"pupils":["ann"],"is_emergency":true`)
    expect school.gym.get("/rooms/gym/bundle").int_at("interruptions") == 1
    expect school.deliver("gym") == ["Ann: Come now"]
  })
}

test "a message follows its pupil to the next room, and is handed over once" with scenarios {
  with_school(school => {
    school.plan("gym/math", "09:00", 60, ["ann", "bo"])
    school.plan("lab/physics", "10:10", 30, ["ann"])
    school.plan("gym/art", "11:00", 30, ["ann"])
    school.start("gym/math")
    _ = school.send("Bus", "12:00", `"groups":["bus"]`)

    wait_until("10:06")
    school.finish("gym/math", "standard_time")
    expect school.deliver("lab") == ["Ann: Bus"]
    school.start("lab/physics")

    wait_until("10:56")
    school.finish("lab/physics")
    school.finish("gym/math")
    expect school.deliver("gym") == ["Bo: Bus"]
  })
}

test "no other room gets what one has collected, until it's returned" with scenarios {
  with_school(school => {
    school.plan("gym/math", "09:00", 5, ["ann"])
    school.plan("lab/physics", "09:20", 30, ["ann"])
    _ = school.send("Call home", "12:00", `"pupils":["ann"]`)
    ids = ids_in(school.collect("gym"))
    expect school.collect("gym").json_at("messages.0.deliveries.0.is_repeat") == "true"

    school.start("gym/math")
    wait_until("09:16")
    school.finish("gym/math")
    expect school.deliver("lab") == []
    expect school.settle("lab", "handed_over", ids).text_at("error") == "not_held"

    expect school.settle("gym", "returned", ids).status() == 204
    expect school.deliver("gym") == []
    expect school.deliver("lab") == ["Ann: Call home"]
    expect school.settle("lab", "returned", ids).text_at("error") == "not_held"
  })
}

test "a room that holds a message for a pupil who has left is asked to settle it, without its text"
    with scenarios {
  with_school(school => {
    school.plan("gym/math", "09:00", 5, ["ann"])
    _ = school.send("Call home", "12:00", `"pupils":["ann"]` + each("", `,"is_emergency":true`))
    ids = ids_in(school.collect("gym"))
    school.start("gym/math")
    school.finish("gym/math")
    expect ids_in(school.collect("gym")) == ids

    wait_until("09:16")
    bundle = school.collect("gym")
    expect ids_in(bundle) == [] and not bundle.contains("Call home")
    expect bundle.text_at("to_settle.0.id") == ids[0]
      and bundle.text_at("to_settle.0.name") == "Ann"
    expect school.settle("gym", "handed_over", ids).status() == 204
    expect school.gym.get("/rooms/gym/bundle").int_at("to_settle") == 0
  })
}

test "a bundle can't be read again once testing begins, even by repeating its request"
    with scenarios {
  with_school(school => {
    school.plan("gym/math", "09:00", 60, ["ann"])
    _ = school.send("Lunch", "12:00", `"rooms":["gym"]`)
    repeater = school.gym.with_header("idempotency-key", "k")
    ids = ids_in(repeater.post("/rooms/gym/bundle", ""))

    school.start("gym/math")
    expect ids_in(repeater.post("/rooms/gym/bundle", "")) == []
    expect school.settle("gym", "handed_over", ids).status() == 204
  })
}

test "a proctor can't use another room's bundle" with scenarios {
  with_school(school => {
    _ = school.send("Lunch", "12:00", `"rooms":["gym"]`)
    form = json.object().put("handed_over", ids_in(school.collect("gym"))).finish()
    expect school.lab.get("/rooms/gym/bundle").status() == 404
    expect school.lab.post("/rooms/gym/bundle", "").status() == 404
    expect school.lab.post("/rooms/gym/handovers", form).status() == 404
    expect school.lab.post("/rooms/lab/handovers", form).text_at("error") == "not_held"
    expect school.settle("lab", "handed_over", ["unknown"]).text_at("error") == "not_held"
  })
}

test "when several people settle one delivery at once, only one does" with scenarios {
  with_school(school => {
    _ = school.send("Lunch", "12:00", `"rooms":["gym"]`)
    ids = ids_in(school.collect("gym"))
    outcomes = ["handed_over", "handed_over", "returned"]
    statuses = simulate(
      only: [],
      () => tasks.map_index(3, n => school.settle("gym", outcomes[n], ids).status()),
    )
    expect statuses.sorted() == [204, 409, 409]
  })
}

test "a full bundle keeps emergencies, then interruptions, then the nearest deadlines" {
  var ready = Map<Text, Delivery>()
  for (id, deadline, urgency) in [
    ("later", 50, Urgency.requested),
    ("lapsed", 5, :authorized("principal")),
    ("sooner", 20, :routine),
    ("authorized", 60, :authorized("principal")),
    ("emergency", 70, :emergency),
  ] {
    ready[id] = Delivery {
      message: id,
      recipient: :room("gym"),
      deadline: minute(deadline),
      urgency,
    }
  }

  expect most_urgent(ready, minute(10), 4).map(it => it.key)
    == ["emergency", "authorized", "lapsed", "sooner"]
}

test "a room that has started another section isn't interrupted for a pupil from the last one"
    with scenarios {
  with_school(school => {
    is_marked_absent = each(true, false)
    school.plan("gym/math", "09:00", 60, ["ann"])
    school.plan("gym/art", "10:05", 60, if is_marked_absent { ["ann", "cy"] } else { ["cy"] })
    school.start("gym/math")
    wait_until("10:00")
    school.finish("gym/math")
    wait_until("10:05")
    form = if is_marked_absent { `{"absent":["ann"]}` } else { `{}` }
    expect school.record("gym/art", "start", form).status() == 204

    _ = school.send("Come now", "10:30", `"pupils":["ann"],"is_emergency":true`)
    expect school.gym.get("/rooms/gym/bundle").int_at("interruptions") == 0
    expect school.deliver("gym") == []
    scenarios.wait(12s)
    expect school.notices("at_risk") == [`Come now [{"pupil":"ann"}]`]
  })
}

test "a correction is listed after what it corrects, and each says when it was sent"
    with scenarios {
  with_school(school => {
    school.plan("gym/math", "09:00", 60, ["ann"])
    school.start("gym/math")
    set_clock("10:00")
    school.finish("gym/math")
    for (time, text, deadline, to) in [
      ("10:01", "Take bus 12", "11:00", `"pupils":["ann"]`),
      ("10:02", "Everyone takes bus 14", "11:00", `"rooms":["gym"]`),
      ("10:03", "Chess", "10:30", `"rooms":["gym"]`),
    ] {
      set_clock(time)
      _ = school.send(text, deadline, to)
    }

    set_clock("10:04")
    for _ in 0..2 {
      bundle = school.collect("gym")
      expect [0, 1, 2].map(n => bundle.text_at("messages.{n}.text"))
        == ["Chess", "Take bus 12", "Everyone takes bus 14"]
      expect [0, 1, 2].map(n => copy bundle.text_at("messages.{n}.sent_at")[11..16])
        == ["10:03", "10:01", "10:02"]
      scenarios.start([])
    }
  })
}

test "a correction comes second even if the clock was put back before it was sent" with scenarios {
  with_school(school => {
    school.plan("gym/math", "09:00", 60, ["ann"])
    set_clock("09:30")
    _ = school.send("Take bus 12", "11:00", `"pupils":["ann"]`)
    set_clock("09:20")
    _ = school.send("Everyone takes bus 14", "11:00", `"rooms":["gym"]`)
    expect school.deliver("gym") == ["Ann: Take bus 12", "Gym: Everyone takes bus 14"]
  })
}

// A message with one delivery, for the gym unless it's for a pupil.
data Sent { pupil: PupilId?, is_due_soon: Bool, is_emergency: Bool, is_collected: Bool }

test "whoever they're for, messages that tie are listed in the order in which they were sent" (
  messages: List<Sent>,
) {
  var state = sample.school()
  sample.plan(edit state, ("gym", "math"), 0, 60, ["cy", "ann", "bo"])
  for n, it in messages {
    id = n.zero_pad(6)
    sample.send(
      edit state,
      id,
      if it.pupil is some(pupil) { :pupil(pupil.name) } else { :room("gym") },
      if it.is_due_soon { 30 } else { 60 },
    )
    expect state.deliveries.update(id, delivery => {
      if it.is_emergency { delivery.urgency = :emergency }
      if it.is_collected { delivery.progress = :collected("gym") }
    })
  }

  var expected = List<Text>()
  for kind in [(true, true), (true, false), (false, true), (false, false)] {
    for n, it in messages {
      if (it.is_emergency, it.is_due_soon) == kind { expected.push(n.zero_pad(6)) }
    }
  }

  bundle = take_bundle(edit state, "gym", minute(0))
  expect bundle.messages.map(it => copy it.deliveries[0].id) == expected
}
