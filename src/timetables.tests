import server/scenarios
import ./scenes { at, with_school }

test "a room's timetable has its projected times and breaks" with scenarios {
  with_school(school => {
    school.plan("gym/math", "10:00", 60, ["ann", "bo"], break_minutes: 10)
    school.plan("gym/art", "11:15", 30, ["ann"])
    room = school.gym.get("/rooms/gym")
    expect room.text_at("sections.0.end") == at("11:30")
    expect room.text_at("sections.1.projected_start") == at("11:40")
    expect room.text_at("breaks.1.from") == at("11:30")
      and room.text_at("breaks.1.until") == at("11:40")
    expect room.json_at("breaks.2") == `{"from":"2027-03-01T12:10:00.000Z"}`
  })
}

test "the office sees where a pupil is and will be" with scenarios {
  with_school(school => {
    school.plan("gym/math", "09:00", 60, ["ann"])
    school.plan("lab/physics", "13:00", 30, ["ann"])
    ann = school.office.get("/pupils/ann")
    expect ann.text_at("room") == "gym" and ann.text_at("stays.1.room") == "lab"
    expect ann.text_at("stays.1.from") == at("12:55")
      and ann.text_at("stays.1.until") == at("13:45")
    expect school.office.get("/pupils/zed").status() == 404
    expect school.gym.get("/pupils/ann").status() == 403
  })
}
