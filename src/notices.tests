import server/scenarios { kill, start }
import ./sample { minute }
import ./scenes { School, ids_in, set_clock, wait_until, with_school }

test "at the deadline, the sender is told once who hasn't had the message" with scenarios {
  with_school(school => {
    school.plan("gym/math", "09:00", 60, ["ann"])
    school.start("gym/math")
    _ = school.send("Lunch", "09:30", `"rooms":["gym","lab"]`)
    _ = school.send("Keys", "09:30", `"rooms":["lab"]`)
    expect school.deliver("lab").size == 2

    wait_until("09:29")
    expect school.notices("missed") == []
    wait_until("09:30")
    expect school.notices("missed") == [`Lunch [{"room":"gym"}]`]
    expect school.principal.get("/notices").int_at("items.size") == 0

    wait_until("10:00")
    school.finish("gym/math")
    expect school.collect("gym").json_at("messages.0.is_late") == "true"
    expect school.notices("missed").size == 1
  })
}

test "a message that's collected and never handed over is missed" with scenarios {
  with_school(school => {
    _ = school.send("Lunch", "09:30", `"rooms":["gym"]`)
    expect ids_in(school.collect("gym")).size == 1
    wait_until("09:30")
    expect school.notices("missed") == [`Lunch [{"room":"gym"}]`]
  })
}

test "a deadline that passes while the server is down is reported when it's back" with scenarios {
  with_school(school => {
    _ = school.send("Lunch", "09:30", `"rooms":["gym"]`)
    kill()
    scenarios.wait(2h)
    start([])
    scenarios.wait(3s)
    expect school.notices("missed") == [`Lunch [{"room":"gym"}]`]
  })
}

test "a late handover is a miss, even if it's saved before the deadline is looked at" {
  var state = sample.school(), tx = saved_state.fake_tx("", minute(40))
  sample.send(edit state, "m", :room("gym"), 30)
  expect state.deliveries.update("m", it => { it.progress = :handed_over("gym", minute(31)) })
  close_deadline(edit state, edit tx, "m")
  expect state.notices.all().values().map(it => it.recipients) == [[:room("gym")]]
}

test "a pause that puts a deadline out of reach warns the sender, once" with scenarios {
  with_school(school => {
    school.plan("gym/math", "09:00", 60, ["ann"])
    school.start("gym/math")
    _ = school.send("Lunch", "10:10", `"rooms":["gym"]`)
    wait_until("09:20")
    expect school.record("gym/math", "pause").status() == 204

    wait_until("09:29")
    expect school.notices("at_risk") == []
    wait_until("09:31")
    expect school.notices("at_risk") == [`Lunch [{"room":"gym"}]`]
    wait_until("09:45")
    expect school.notices("at_risk").size == 1
  })
}

test "a room that overruns without a word warns the sender before the deadline" with scenarios {
  with_school(school => {
    school.plan("gym/math", "09:00", 60, ["ann"])
    school.start("gym/math")
    _ = school.send("Call home", "10:10", `"pupils":["ann"]`)
    wait_until("10:04")
    expect school.notices("at_risk") == []
    wait_until("10:06")
    expect school.notices("at_risk") == [`Call home [{"pupil":"ann"}]`]
  })
}

test "a delivery that recovers and slips again gets a second warning" with scenarios {
  with_school(school => {
    school.plan("gym/math", "09:00", 60, ["bo"])
    school.start("gym/math")
    _ = school.send("Lunch", "10:15", `"rooms":["gym"]`)
    for (extra_percent, warnings) in [(50, 1), (0, 1), (50, 2)] {
      form = json.object().put("name", "Bo").put("extra_percent", extra_percent).finish()
      expect school.office.put("/pupils/bo", form).status() == 200
      scenarios.wait(12s)
      expect school.notices("at_risk").size == warnings
    }
  })
}

test "a review that can't do everything starts with the nearest deadlines" {
  var state = sample.school()
  for (id, deadline) in [("a", 50), ("b", 30), ("c", 9), ("d", 40)] {
    sample.send(edit state, id, :pupil("ann"), deadline)  // She has no section, so it can't arrive.
  }

  expect out_of_date(state, minute(10), 2).map(it => it.0) == ["b", "d"]
  expect state.deliveries.update("b", it => { it.is_warned = true })
  expect out_of_date(state, minute(10), 2).map(it => it.0) == ["d", "a"]
}

test "one delay warns each sender of just their own recipients who are at risk" with scenarios {
  with_school(school => {
    other = scenes.School { ..school, office: scenes.hire(school.principal, "oscar", "office") }
    school.plan("gym/math", "09:00", 60, ["ann", "bo"])
    _ = school.send("Bus", "09:30", `"groups":["bus"],"rooms":["lab"]`)
    _ = other.send("Lunch", "09:30", `"rooms":["gym","lab"]`)
    school.start("gym/math")
    scenarios.wait(12s)
    expect school.notices("at_risk") == [`Bus [{"pupil":"ann"},{"pupil":"bo"}]`]
    expect other.notices("at_risk") == [`Lunch [{"room":"gym"}]`]
  })
}

test "a sender who goes through their notices a page at a time sees each once" with scenarios {
  with_school(school => {
    sent = [0, 1, 2, 3, 4].map(n => school.send("Lunch", "09:3{n}", `"rooms":["gym"]`))
    for n in 0..5 { wait_until("09:3{n}") }

    var seen = List<Text>(), from = ""
    loop {
      page = school.office.get("/notices?limit=2&from={from}")
      for n in 0..page.int_at("items.size") { seen.push(page.text_at("items.{n}.message")) }
      if page.json_at("next") == "null" { break }
      from = page.text_at("next")
    }

    expect seen == sent.reversed()
  })
}

test "an emergency for a pupil in no room is at risk, however far off its deadline is"
    with scenarios {
  with_school(school => {
    school.plan("gym/math", "11:00", 60, ["ann"])
    id = school.send("Come now", "13:00", `"pupils":["ann"],"is_emergency":true`)
    expect school.outlook(id) == (some("10:55"), true)
    scenarios.wait(12s)
    expect school.notices("at_risk") == [`Come now [{"pupil":"ann"}]`]

    wait_until("10:55")
    expect school.outlook(id) == (some("10:55"), false)
    expect school.deliver("gym") == ["Ann: Come now"]
    expect school.notices("at_risk").size == 1
  })
}

test "an emergency is at risk while a room that its pupil has left holds it" with scenarios {
  with_school(school => {
    school.plan("lab/physics", "09:00", 5, ["ann"])
    school.plan("gym/math", "09:10", 60, ["ann"])
    school.plan("lab/art", "11:00", 30, ["ann"])
    school.start("lab/physics")
    id = school.send("Come now", "13:00", `"pupils":["ann"],"is_emergency":true`)
    held = ids_in(school.collect("lab"))
    scenarios.wait(12s)
    expect school.notices("at_risk") == []

    school.finish("lab/physics")
    school.start("gym/math")
    scenarios.wait(12s)
    expect school.outlook(id) == (some("10:55"), true)
    expect school.notices("at_risk") == [`Come now [{"pupil":"ann"}]`]
    expect school.deliver("gym") == []

    expect school.settle("lab", "returned", held).status() == 204
    expect not school.outlook(id).1
    expect school.deliver("gym") == ["Ann: Come now"]
  })
}

// Ann has finished in the gym, where Bo tests until 10:30. The gym can't find her, and returns her
// emergency at 10:06. Returns its id.
fn lose_ann(school: School) -> Text {
  school.plan("gym/math", "09:00", 60, ["ann", "bo"])
  set_clock("09:00")
  school.start("gym/math")
  set_clock("10:00")
  school.finish("gym/math", "standard_time")
  set_clock("10:05")
  id = school.send("Come now", "11:00", `"pupils":["ann"],"is_emergency":true`)
  held = ids_in(school.collect("gym"))
  expect school.outlook(id) == (some("10:05"), false) and school.shown(id, "returned_by") is none

  set_clock("10:06")
  expect school.settle("gym", "returned", held).status() == 204
  expect school.outlook(id) == (some("10:06"), true) and school.shown(id, "returned_by") == "gym"
  expect school.poll("gym", "interruptions") == 1
  wait_until("10:07")
  expect school.notices("at_risk") == [`Come now [{"pupil":"ann"}]`]
  id
}

test "a returned emergency is at risk until it's handed over, even if it's collected again"
    with scenarios {
  with_school(school => {
    id = lose_ann(school)
    set_clock("10:08")
    held = ids_in(school.collect("gym"))
    scenarios.wait(12s)
    expect school.outlook(id).1 and school.shown(id, "returned_by") == "gym"

    set_clock("10:09")
    expect school.settle("gym", "handed_over", held).status() == 204
    expect not school.outlook(id).1 and school.shown(id, "returned_by") is none
    scenarios.wait(12s)
    expect school.notices("at_risk").size == 1
  })
}

test "a returned emergency recovers when its pupil moves on, and no other return is a risk"
    with scenarios {
  with_school(school => {
    school.plan("lab/quiz", "10:20", 10, ["ann"])
    id = lose_ann(school)
    set_clock("10:10")
    kill()
    start([])
    expect school.outlook(id).1 and school.shown(id, "returned_by") == "gym"

    wait_until("10:16")
    expect school.poll("lab", "ready") == 1 and school.poll("gym", "ready") == 0
    expect not school.outlook(id).1 and school.shown(id, "returned_by") is none

    routine = school.send("Bus", "11:00", `"pupils":["ann"]`)
    set_clock("10:17")
    expect school.settle("lab", "returned", ids_in(school.collect("lab"))).status() == 204
    expect not school.outlook(routine).1 and school.shown(routine, "returned_by") is none
    expect school.outlook(id).1 and school.shown(id, "returned_by") == "lab"
  })
}
