import json
import server/scenarios { Reply }
import ./scenes { School, ids_in, refusal, section_form, set_clock, with_school }

test "a room is testing until its last pupil finishes" with scenarios {
  with_school(school => {
    school.plan("gym/math", "09:00", 60, ["ann", "bo", "cy"])
    expect school.gym.get("/rooms/gym").json_at("is_testing") == "false"

    school.start("gym/math")
    expect school.record("gym/math", "finish", `{"who":{"pupils":["cy"]}}`).status() == 204
    school.finish("gym/math", "standard_time")
    expect school.record("gym/math", "pause").status() == 204
    room = school.gym.get("/rooms/gym")
    expect room.json_at("is_testing") == "true" and room.text_at("sections.0.status") == "paused"
    expect [0, 1, 2].map(n => room.text_at("sections.0.seats.{n}.status"))
      == ["finished", "testing", "finished"]

    school.finish("gym/math")
    expect school.gym.get("/rooms/gym").json_at("is_testing") == "false"
  })
}

fn statuses(school: School) -> List<Text> {
  room = school.gym.get("/rooms/gym")
  [0, 1, 2].map(n => room.text_at("sections.0.seats.{n}.status"))
}

fn finish_named(school: School, pupils: List<Text>) -> Reply {
  form = json.object().object("who", json.object().put("pupils", pupils))
  school.record("gym/math", "finish", form.finish())
}

test "one request finishes any two pupils, and the third keeps the room testing" with scenarios {
  with_school(school => {
    school.plan("gym/math", "09:00", 60, ["ann", "bo", "cy"])
    school.start("gym/math")
    _ = school.send("Lunch", "12:00", `"rooms":["gym"]`)
    last = each("ann", "bo", "cy")
    everyone: List<Text> = ["ann", "bo", "cy"]

    expect finish_named(school, everyone.filter(it => it != last).reversed()).status() == 204
    for n, status in statuses(school) {
      expect status == if everyone[n] == last { "testing" } else { "finished" }
    }

    expect school.deliver("gym") == []

    expect finish_named(school, [last, last]).status() == 204
    expect school.deliver("gym") == ["Gym: Lunch"]
  })
}

test "a request that names two pupils finishes both or neither" with scenarios {
  with_school(school => {
    school.plan("gym/math", "09:00", 60, ["ann", "bo", "cy"])
    expect school.record("gym/math", "start", `{"absent":["cy"]}`).status() == 204
    for other in ["cy", "zed"] {
      expect finish_named(school, ["ann", other]).text_at("error") == "not_testing"
      expect statuses(school) == ["testing", "testing", "absent"]
    }

    expect finish_named(school, ["ann", "bo"]).status() == 204
    expect statuses(school) == ["finished", "finished", "absent"]
    expect school.gym.get("/rooms/gym").json_at("is_testing") == "false"
  })
}

test "events that can't have happened are refused" with scenarios {
  with_school(school => {
    school.plan("gym/math", "09:00", 60, ["bo"])
    school.plan("gym/art", "11:00", 30, ["cy"])
    school.plan("lab/physics", "10:00", 30, ["ann", "bo"])
    expect school.lab.post("/rooms/gym/sections/math/start", `{}`).status() == 404
    expect school.record("gym/math", "pause").text_at("error") == "not_running"
    expect school.record("gym/math", "finish", `{"who":"everyone"}`).text_at("error")
      == "not_under_way"
    expect school.record("gym/math", "start", `{"absent":["cy"]}`).text_at("error") == "not_seated"

    school.start("gym/math")
    expect school.record("gym/math", "start").text_at("error") == "already_started"
    expect school.record("gym/math", "resume").text_at("error") == "not_paused"
    expect school.record("gym/math", "finish").status() == 400
    expect school.record("gym/math", "finish", `{"who":"standard_time"}`).text_at("error")
      == "not_testing"
    expect school.record("gym/art", "start").text_at("error") == "room_busy"
    expect school.record("lab/physics", "start").text_at("error") == "pupil_busy"
    expect school.record("lab/physics", "start", `{"absent":["bo"]}`).status() == 204
  })
}

test "the office can't plan away a section that's under way" with scenarios {
  with_school(school => {
    school.plan("gym/math", "09:00", 60, ["ann"])
    school.start("gym/math")
    expect school.office.put("/rooms/gym/sections/math", section_form("10:00", 60, ["ann"]))
        .status()
      == 409
    expect school.office.delete("/rooms/gym/sections/math").status() == 409
  })
}

test "a finish that was made by mistake is undone, and the room is testing again" with scenarios {
  with_school(school => {
    school.start_math()
    _ = school.send("Call home", "12:00", `"pupils":["ann"]`)
    set_clock("10:00")
    school.finish("gym/math")
    held = ids_in(school.collect("gym"))
    expect held.size == 1

    set_clock("10:05")
    expect school.record_for("gym/math", "reopen", ["bo"]).status() == 204
    for _ in 0..2 {
      expect school.field("gym/math", "status") == "running"
      expect school.seats("gym/math") == "ann finished, bo testing 1500, cy finished"
      scenarios.power_loss()
      scenarios.start([])
      set_clock("10:05")
    }

    lunch = school.send("Lunch", "12:00", `"rooms":["gym"]`)
    expect ids_in(school.collect("gym")) == []
    expect school.outlook(lunch) == (some("10:30"), false)
    expect school.settle("gym", "handed_over", held).status() == 204
  })
}

test "the time since a finish counts as worked, except while the section was paused"
    with scenarios {
  with_school(school => {
    school.start_math()
    set_clock("09:10")
    school.finish("gym/math", "standard_time")
    set_clock("09:15")
    expect school.record("gym/math", "pause").status() == 204
    set_clock("09:25")
    expect school.record_for("gym/math", "reopen", ["ann", "ann"]).status() == 204
    expect school.field("gym/math", "status") == "paused"
    expect school.seats("gym/math") == "ann testing 2700, bo testing 4500, cy finished"

    // The pause ends with the section.
    set_clock("09:30")
    school.finish("gym/math")
    set_clock("09:35")
    expect school.record_for("gym/math", "reopen", ["bo", "cy"]).status() == 204
    expect school.seats("gym/math") == "ann finished, bo testing 4200, cy testing 2400"
    school.finish("gym/math", "standard_time")
    expect school.seats("gym/math") == "ann finished, bo testing 4200, cy finished"
  })
}

test "only pupils who have finished are reopened, and only if they and the room are free"
    with scenarios {
  with_school(school => {
    school.start_math(absent: ["cy"])
    school.finish("gym/math", "standard_time")
    for other in ["bo", "cy", "zed"] {
      expect refusal(school.record_for("gym/math", "reopen", ["ann", other])) == "409 not_finished"
    }

    expect school.record_for("gym/math", "reopen", []).status() == 400
    expect school.lab.post("/rooms/gym/sections/math/reopen", `{"pupils":["ann"]}`).status() == 404

    school.finish("gym/math")
    school.plan("lab/physics", "09:00", 30, ["ann"])
    school.start("lab/physics")
    expect refusal(school.record_for("gym/math", "reopen", ["bo", "ann"])) == "409 pupil_busy"

    school.plan("gym/art", "09:00", 30, ["cy"])
    school.start("gym/art")
    expect refusal(school.record_for("gym/math", "reopen", ["bo"])) == "409 room_busy"
    expect school.seats("gym/math") == "ann finished, bo finished, cy absent"
  })
}

test "a late pupil has their full time, and keeps the room testing" with scenarios {
  with_school(school => {
    school.start_math(absent: ["cy"])
    set_clock("09:10")
    _ = school.send("Come now", "12:00", `"pupils":["cy"],"is_emergency":true`)
    lunch = school.send("Lunch", "10:35", `"rooms":["gym"]`)
    expect school.outlook(lunch) == (some("10:30"), false)
    expect school.deliver("gym") == []

    set_clock("09:40")
    expect school.record_for("gym/math", "seat", ["cy"]).status() == 204
    expect school.seats("gym/math") == "ann testing 1200, bo testing 3000, cy testing 3600"
    expect school.deliver("gym") == ["Cy: Come now"]
    expect school.outlook(lunch) == (some("10:40"), true)
    scenarios.wait(11s)
    expect school.notices("at_risk").has(`Lunch [{"room":"gym"}]`)

    set_clock("10:00")
    school.finish("gym/math", "standard_time")
    expect school.seats("gym/math") == "ann finished, bo testing 1800, cy testing 2400"
    expect finish_named(school, ["bo"]).status() == 204
    expect school.deliver("gym") == []

    // He's still late once he's reopened.
    school.finish("gym/math")
    expect school.record_for("gym/math", "reopen", ["ann", "cy"]).status() == 204
    school.finish("gym/math", "standard_time")
    expect school.seats("gym/math") == "ann finished, bo finished, cy testing 2400"
  })
}

test "a pause stops the clock of a pupil who comes during it" with scenarios {
  with_school(school => {
    school.start_math(absent: ["cy"])
    set_clock("09:10")
    expect school.record("gym/math", "pause").status() == 204
    set_clock("09:15")
    expect school.record_for("gym/math", "seat", ["cy"]).status() == 204
    set_clock("09:20")
    expect school.record("gym/math", "resume").status() == 204

    set_clock("09:30")
    expect school.seats("gym/math") == "ann testing 2400, bo testing 4200, cy testing 3000"
    expect school.office.put("/pupils/cy", `{"name":"Cy","extra_percent":25}`).status() == 200
    expect school.seats("gym/math") == "ann testing 2400, bo testing 4200, cy testing 3900"
    set_clock("10:15")
    expect school.seats("gym/math") == "ann testing -300, bo testing 1500, cy testing 1200"
  })
}

test "a late pupil has started the section, even if it had finished" with scenarios {
  with_school(school => {
    school.plan_yesterday("lab/physics", ["cy"])
    school.start_math(absent: ["ann", "bo", "cy"])
    expect school.field("gym/math", "status") == "finished" and school.room_of("cy") == "lab"

    set_clock("09:20")
    expect school.record_for("gym/math", "seat", ["cy", "cy"]).status() == 204
    expect school.field("gym/math", "status") == "running"
    expect school.seats("gym/math") == "ann absent, bo absent, cy testing 3600"
    school.finish("gym/math")
    expect school.field("lab/physics", "status") == "skipped" and school.room_of("cy") == "gym"
  })
}

test "only absent pupils are seated, and only if they and the room are free" with scenarios {
  with_school(school => {
    school.plan("gym/art", "09:00", 30, ["ann"])
    expect refusal(school.record_for("gym/art", "seat", ["ann"])) == "409 not_absent"

    school.start_math(absent: ["cy"])
    school.finish("gym/math", "standard_time")
    for other in ["ann", "bo", "zed"] {
      expect refusal(school.record_for("gym/math", "seat", ["cy", other])) == "409 not_absent"
    }

    expect school.record_for("gym/math", "seat", []).status() == 400
    expect school.lab.post("/rooms/gym/sections/math/seat", `{"pupils":["cy"]}`).status() == 404

    school.plan("lab/physics", "09:00", 30, ["cy"])
    school.start("lab/physics")
    expect refusal(school.record_for("gym/math", "seat", ["cy"])) == "409 pupil_busy"

    school.finish("lab/physics")
    school.finish("gym/math")
    school.start("gym/art")
    expect refusal(school.record_for("gym/math", "seat", ["cy"])) == "409 room_busy"
    expect school.seats("gym/math") == "ann finished, bo finished, cy absent"
  })
}
