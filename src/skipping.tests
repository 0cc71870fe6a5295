import server/scenarios
import ./projection { project }
import ./removal { remove_section }
import ./sample { Event, Plans, PupilId, RoomId }
import ./scenes { School, at, wait_until, with_school }
import ./section { Section }
import ./whereabouts { room_of, stays }

test "a pupil who has sat a later section isn't waiting at one that never ran" with scenarios {
  with_school(school => {
    school.plan_yesterday("lab/physics", ["ann", "cy"])
    school.plan("gym/math", "09:00", 60, ["ann", "bo"])
    school.start("gym/math")
    wait_until("10:00")
    school.finish("gym/math", "standard_time")
    id = school.send("Call home", "10:20", `"pupils":["ann"]`)

    expect school.room_of("ann") == "gym"
    expect school.deliver("lab") == []
    expect school.outlook(id) == (some("10:30"), true)
    expect school.office.post("/messages/{id}/interruption", "").status() == 200
    expect school.room_of("cy") == "lab"
    expect school.lab.get("/rooms/lab").text_at("sections.0.status") == "planned"
  })
}

// Yesterday's section for Cy never ran in the gym, and Ann has just started 20 minutes there.
fn skip_art(school: School) {
  school.plan_yesterday("gym/art", ["cy"])
  school.plan("gym/math", "09:00", 20, ["ann"])
  school.start("gym/math")
}

test "a section that its room has passed over holds up nothing, and can still be started"
    with scenarios {
  with_school(school => {
    skip_art(school)
    expect school.outlook(school.send("Lunch", "09:30", `"rooms":["gym"]`))
      == (some("09:20"), false)
    art = school.gym.get("/rooms/gym").json_at("sections.0")
    expect art.contains(`"status":"skipped"`)
    expect not art.contains(`"projected_start"`) and not art.contains(`"end"`)
    expect school.room_of("cy") is none

    school.finish("gym/math")
    school.start("gym/art")
    expect school.room_of("cy") == "gym"
    expect school.office.get("/pupils/cy").json_at("is_testing") == "true"
  })
}

test "a skipped section can be planned again or removed" with scenarios {
  with_school(school => {
    skip_art(school)
    expect school.office.delete("/rooms/gym/sections/art").status() == 204

    school.plan_yesterday("gym/art", ["cy"])
    expect school.room_of("cy") is none
    school.plan("gym/art", "09:30", 60, ["cy"])
    expect school.gym.get("/rooms/gym").text_at("sections.1.projected_start") == at("09:30")
    wait_until("09:25")
    expect school.room_of("cy") == "gym"
  })
}

test "clearing away a finished section doesn't send anyone back to one that it passed over"
    with scenarios {
  with_school(school => {
    school.plan_yesterday("lab/physics", ["ann", "bo"])
    skip_art(school)
    school.finish("gym/math")
    before = school.lab.get("/rooms/lab").json_at("sections.0.seats")
    expect school.office.delete("/rooms/gym/sections/math").status() == 204
    scenarios.start([])

    expect ["ann", "bo", "cy"].map(it => school.room_of(it)) == [some("gym"), some("lab"), none]
    expect school.gym.get("/rooms/gym").text_at("sections.0.status") == "skipped"
    expect school.lab.get("/rooms/lab").json_at("sections.0.seats") == before

    school.start("lab/physics")
    school.plan("gym/art", "09:00", 60, ["cy"])
    expect ["ann", "bo", "cy"].map(it => school.room_of(it) else "") == ["lab", "lab", "gym"]
  })
}

// Expects the week to go as if a pupil had no seat where they're no longer due. `whole` is the
// same school with no section removed.
fn expect_only_due_seats_count(state: State, whole: State, now: Moment) {
  var tidied = copy state
  for (key, section) in state.sections.all().to_list() {
    if section.phase is not :planned { continue }
    due = sample.still_due(whole, key)
    tidied.sections.remove(key)
    if not due.is_empty() { tidied.sections.put(key, Section(section.plan, due)) }
  }

  (week, tidy_week) = (project(state, now), project(tidied, now))
  expect week.starts == tidy_week.starts
  for room in RoomId.all { expect week.breaks(room.name) == tidy_week.breaks(room.name) }
  for pupil in PupilId.all {
    expect room_of(state, pupil.name, now) == room_of(tidied, pupil.name, now)
    expect stays(week, pupil.name) == stays(tidy_week, pupil.name)
  }
}

test "the week goes as if a pupil had no seat where they're no longer due" (
  plans: Plans,
  events: List<Event>,
) {
  (state, now) = sample.morning(plans, events)
  expect_only_due_seats_count(state, state, now)
  for key in state.sections.all().keys() {
    var after = copy state
    remove_section(edit after, key)
    expect_only_due_seats_count(after, state, now)
  }
}
