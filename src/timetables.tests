import server/scenarios
import ./scenes { at, set_clock, with_school }

test "a room's timetable has its projected times and breaks" with scenarios {
  with_school(school => {
    school.plan("gym/math", "10:00", 60, ["ann", "bo"], break_minutes: 10)
    school.plan("gym/art", "11:15", 30, ["ann"])
    room = school.gym.get("/rooms/gym")
    expect room.text_at("sections.0.end") == at("11:30")
    expect room.text_at("sections.1.projected_start") == at("11:40")
    expect room.text_at("breaks.1.from") == at("11:30")
      and room.text_at("breaks.1.until") == at("11:40")
    expect room.json_at("breaks.2") == `{"from":"2027-03-01T12:10:00.000Z"}`
  })
}

test "the office sees where a pupil is and will be" with scenarios {
  with_school(school => {
    school.plan("gym/math", "09:00", 60, ["ann"])
    school.plan("lab/physics", "13:00", 30, ["ann"])
    ann = school.office.get("/pupils/ann")
    expect ann.text_at("room") == "gym" and ann.text_at("stays.1.room") == "lab"
    expect ann.text_at("stays.1.from") == at("12:55")
      and ann.text_at("stays.1.until") == at("13:45")
    expect school.office.get("/pupils/zed").status() == 404
    expect school.gym.get("/pupils/ann").status() == 403
  })
}

test "each pupil who is testing shows the seconds that they have left" with scenarios {
  with_school(school => {
    school.plan("gym/math", "09:00", 60, ["ann", "bo", "cy"])
    expect school.seats("gym/math") == "ann expected, bo expected, cy expected"
    set_clock("09:00")
    expect school.record("gym/math", "start", `{"absent":["cy"]}`).status() == 204

    set_clock("09:10")
    expect school.record("gym/math", "pause").status() == 204
    set_clock("09:20")
    expect school.seats("gym/math") == "ann testing 3000, bo testing 4800, cy absent"
    expect school.record("gym/math", "resume").status() == 204

    set_clock("10:15")
    expect school.seats("gym/math") == "ann testing -300, bo testing 1500, cy absent"
    school.finish("gym/math", "standard_time")
    expect school.office.put("/pupils/bo", `{"name":"Bo","extra_percent":25}`).status() == 200
    expect school.seats("gym/math") == "ann finished, bo testing 600, cy absent"
  })
}
