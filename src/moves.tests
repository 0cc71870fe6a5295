import tasks
import server/scenarios
import ./scenes { School, move_form, refusal, set_clock, with_school }

// Ed's art starts in the lab, on time.
fn start_art(school: School, start: Str, minutes: Int) {
  expect school.office.put("/pupils/ed", `{"name":"Ed"}`).status() == 200
  school.plan("lab/art", start, minutes, ["ed"])
  set_clock(start)
  school.start("lab/art")
}

test "moving the last pupil to an empty room frees the class, and his messages follow him"
    with scenarios {
  with_school(school => {
    school.start_math()
    set_clock("10:00")
    school.finish("gym/math", "standard_time")
    expect school.outlook(school.send("Call home", "10:15", `"pupils":["ann"]`)).1

    set_clock("10:00")
    opened = school.move("gym/math", ["bo"], "lab")
    expect school.field("gym/math", "status") == "finished"
    expect school.seats("gym/math") == "ann finished, bo moved, cy finished"
    expect school.field(opened, "status") == "running" and school.field(opened, "title") == "A test"
    expect school.field(opened, "planned_start") == "09:00"
    expect school.seats(opened) == "bo testing 1800"

    lunch = school.send("Lunch", "12:00", `"rooms":["lab"]`)
    _ = school.send("Come now", "12:00", `"pupils":["bo"],"is_emergency":true`)
    expect school.outlook(lunch) == (some("10:30"), false)
    expect school.deliver("gym") == ["Ann: Call home"]
    expect school.deliver("lab") == ["Bo: Come now"]

    school.plan("gym/reading", "10:10", 30, ["ann", "bo", "cy"])
    set_clock("10:10")
    expect school.record("gym/reading", "start", `{"absent":["bo"]}`).status() == 204
    set_clock("10:20")
    expect refusal(school.record_for("gym/reading", "seat", ["bo"])) == "409 pupil_busy"
    set_clock("10:30")
    school.finish(opened)
    expect school.room_of("bo") == "lab"
    set_clock("10:35")
    expect school.record_for("gym/reading", "seat", ["bo"]).status() == 204
    expect school.seats("gym/reading") == "ann testing 300, bo testing 2700, cy testing 300"
  })
}

test "a pupil keeps her own time in another section, and back in her own" with scenarios {
  with_school(school => {
    school.start_math()
    start_art(school, "09:30", 20)
    set_clock("09:45")
    expect school.move("gym/math", ["ann", "ann"], "lab") == "lab/art"
    expect school.seats("lab/art") == "ed testing 300, ann testing 900"

    set_clock("09:50")
    school.finish("lab/art", "standard_time")
    expect school.seats("lab/art") == "ed finished, ann testing 600"
    expect school.lab.get("/rooms/lab").text_at("breaks.0.from")[11..16] == "10:00"

    set_clock("09:55")
    expect school.move("lab/art", ["ann"], "gym") == "gym/math"
    expect school.seats("gym/math") == "ann testing 300, bo testing 2100, cy testing 300"
    expect school.field("lab/art", "status") == "finished"

    set_clock("10:00")
    school.finish("gym/math", "standard_time")
    expect school.seats("gym/math") == "ann testing 0, bo testing 1800, cy finished"
  })
}

test "a pupil who joins a later section is still due at his next, after his own break"
    with scenarios {
  with_school(school => {
    school.start_math(break_minutes: 10)
    school.plan("gym/reading", "10:10", 30, ["bo"])
    set_clock("10:00")
    school.finish("gym/math", "standard_time")
    start_art(school, "10:15", 60)
    set_clock("10:20")
    _ = school.move("gym/math", ["bo"], "lab")
    expect school.field("gym/reading", "status") == "planned"
    expect school.field("gym/reading", "projected_start") == "10:40"

    set_clock("10:32")
    expect school.record("lab/art", "finish", `{"who":{"pupils":["bo"]}}`).status() == 204
    expect school.office.delete("/rooms/gym/sections/math").status() == 204
    expect school.field("gym/reading", "projected_start") == "10:42"
    expect school.room_of("bo") == "gym"
  })
}

test "a section that a move opens holds up its room's others, and skips none" with scenarios {
  with_school(school => {
    school.start_math()
    expect school.office.put("/pupils/ed", `{"name":"Ed"}`).status() == 200
    school.plan("lab/art", "08:50", 60, ["ed"])
    set_clock("10:00")
    school.finish("gym/math", "standard_time")
    opened = school.move("gym/math", ["bo"], "lab")
    expect school.field("lab/art", "status") == "planned"
    expect school.field("lab/art", "projected_start") == "10:30"
    set_clock("10:05")
    expect refusal(school.record("lab/art", "start")) == "409 room_busy"

    school.finish(opened)
    expect school.office.delete("/rooms/{opened.replace("/", "/sections/")}").status() == 204
    expect school.field("lab/art", "status") == "planned" and school.room_of("ed") == "lab"
  })
}

test "a pupil has still started the section that she left, and once she's back in it"
    with scenarios {
  with_school(school => {
    school.plan_yesterday("lab/physics", ["ann"])
    school.start_math()
    opened = school.move("gym/math", ["ann"], "lab")
    expect school.field("lab/physics", "status") == "skipped"
    expect school.move(opened, ["ann"], "gym") == "gym/math"
    school.finish("gym/math")
    expect school.field("lab/physics", "status") == "skipped" and school.room_of("ann") == "gym"
  })
}

test "those who linger in a room leave it when a move opens a section there" with scenarios {
  with_school(school => {
    school.start_math()
    start_art(school, "09:30", 20)
    school.finish("lab/art")
    set_clock("09:35")
    expect school.room_of("ed") == "lab"
    _ = school.move("gym/math", ["bo"], "lab")
    expect school.room_of("ed") is none
  })
}

test "a pupil who has moved is paused and reopened through the section that he joined"
    with scenarios {
  with_school(school => {
    school.start_math()
    set_clock("09:10")
    expect school.record("gym/math", "pause").status() == 204
    set_clock("09:20")
    opened = school.move("gym/math", ["bo"], "lab")
    set_clock("09:30")
    expect school.record(opened, "pause").status() == 204
    expect school.record("gym/math", "resume").status() == 204
    set_clock("09:40")
    expect school.move("gym/math", ["cy"], "lab") == opened
    set_clock("09:50")
    expect school.seats(opened) == "bo testing 4200, cy testing 2400"

    expect school.record(opened, "resume").status() == 204
    school.finish(opened)
    scenarios.power_loss()
    scenarios.start([])
    set_clock("09:55")
    expect refusal(school.record_for("gym/math", "reopen", ["cy"])) == "409 not_finished"
    expect school.record_for(opened, "reopen", ["cy"]).status() == 204
    expect school.seats(opened) == "bo finished, cy testing 2100"
  })
}

test "a move is refused as a whole" with scenarios {
  with_school(school => {
    school.start_math(absent: ["cy"])
    for other in ["cy", "zed"] {
      expect refusal(school.try_move("gym/math", ["bo", other], "lab")) == "409 not_testing"
    }

    expect refusal(school.try_move("gym/math", ["bo"], "gym")) == "409 already_seated"
    expect refusal(school.try_move("gym/math", ["ann", "bo"], "gym")) == "409 already_seated"
    expect school.try_move("gym/math", [], "lab").status() == 400
    expect school.try_move("gym/math", ["bo"], "attic").status() == 404
    for proctor in [school.gym, school.lab] {
      expect proctor.post("/rooms/gym/sections/math/move", move_form(["bo"], "lab")).status() == 404
    }

    expect school.lab.get("/rooms/lab").int_at("sections.size") == 0

    school.plan("lab/physics", "09:00", 30, ["bo", "cy"])
    expect school.record("lab/physics", "start", `{"absent":["bo"]}`).status() == 204
    expect refusal(school.try_move("gym/math", ["ann", "bo"], "lab")) == "409 already_seated"
    set_clock("09:10")
    expect school.seats("gym/math") == "ann testing 3000, bo testing 4800, cy absent"
    expect school.seats("lab/physics") == "bo absent, cy testing 1200"

    expect school.office.put("/rooms/lab", `{"name":"Lab","proctors":["gus"]}`).status() == 200
    expect school.record("gym/math", "move", move_form(["ann"], "lab")).status() == 200
  })
}

test "a move keeps to the limits on a pupil's sections and a room's" with scenarios {
  with_school(school => {
    school.start_math()
    for n in 0..98 {
      school.plan("lab/s{n}", "12:00", 1, [if n < 49 { "ann" } else { "bo" }])
    }

    expect refusal(school.try_move("gym/math", ["ann"], "lab")) == "409 too_many"

    school.plan("lab/s98", "12:00", 1, ["cy"])
    school.plan("lab/s99", "12:00", 1, ["cy"])
    expect refusal(school.try_move("gym/math", ["cy"], "lab")) == "409 too_many"

    // Moving back takes no new seat.
    expect school.office.delete("/rooms/lab/sections/s0").status() == 204
    opened = school.move("gym/math", ["ann", "cy"], "lab")
    expect school.move(opened, ["ann"], "gym") == "gym/math"
  })
}

test "pupils who are moved at the same time join one section, and each is moved once"
    with scenarios {
  set_time_limit(5m)
  with_school(school => {
    school.start_math()
    pupils: List<Text> = ["ann", "bo", "ann"]
    replies = simulate(
      only: [],
      () => tasks.map_index(3, n => school.try_move("gym/math", [pupils[n]], "lab")),
    )
    expect replies.map(it => it.status()).sorted() == [200, 200, 409]

    lab = school.lab.get("/rooms/lab")
    expect lab.int_at("sections.size") == 1 and lab.int_at("sections.0.seats.size") == 2
    for reply in replies {
      if reply.status() == 200 {
        expect reply.text_at("section") == lab.text_at("sections.0.id")
      }
    }
  })
}

test "whatever fails during a move, the pupil is testing in one room, with the same time"
    with scenarios {
  set_time_limit(5m)
  with_school(school => {
    school.start_math()
    reply = simulate(() => school.try_move("gym/math", ["bo"], "lab"))
    set_clock("09:30")
    lab = school.lab.get("/rooms/lab")
    if reply.end is :status(200) or lab.int_at("sections.size") > 0 {
      expect school.seats("lab/{lab.text_at("sections.0.id")}") == "bo testing 3600"
      expect school.seats("gym/math") == "ann testing 1800, bo moved, cy testing 1800"
    } else {
      expect school.seats("gym/math") == "ann testing 1800, bo testing 3600, cy testing 1800"
    }
  })
}
