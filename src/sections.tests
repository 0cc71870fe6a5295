import server/scenarios
import ./scenes { at, section_form, with_school }

test "the office plans sections, and the room's proctor sees them in order" with scenarios {
  with_school(school => {
    school.plan("gym/art", "11:00", 30, ["ann"])
    school.plan("gym/math", "09:00", 60, ["ann", "bo", "ann"])
    timetable = school.gym.get("/rooms/gym")
    expect timetable.text_at("sections.0.planned_start") == at("09:00")
    expect timetable.int_at("sections.0.seats.size") == 2
    expect school.lab.get("/rooms/gym").status() == 404

    expect school.gym.delete("/rooms/gym/sections/math").status() == 403
    expect school.office.delete("/rooms/gym/sections/math").status() == 204
    expect school.gym.get("/rooms/gym").text_at("sections.0.id") == "art"
  })
}

test "a section needs a known room, known pupils and a real date" with scenarios {
  with_school(school => {
    form = section_form("09:00", 60, ["ann"])
    expect school.office.put("/rooms/attic/sections/math", form).status() == 404
    for bad in [
      form.replace("ann", "zed"),
      form.replace(`"ann"`, ""),
      form.replace("2027", "9999"),
    ] {
      expect school.office.put("/rooms/gym/sections/math", bad).status() == 400
    }
  })
}

test "a pupil has at most 50 sections, and a room 100" with scenarios {
  with_school(school => {
    for n in 0..100 {
      school.plan("gym/s{n}", "09:00", 1, [if n < 50 { "ann" } else { "bo" }])
    }

    expect school.office.put("/rooms/lab/sections/more", section_form("09:00", 1, ["ann"])).status()
      == 409
    expect school.office.put("/rooms/gym/sections/more", section_form("09:00", 1, ["cy"])).status()
      == 409
    school.plan("gym/s0", "10:00", 1, ["ann"])
  })
}

test "planning a section again keeps its break, unless that's given" with scenarios {
  with_school(school => {
    with_zero = section_form("11:30", 60, ["ann"])
    without = with_zero.replace(`"break_minutes":0,`, "")
    school.plan("lab/art", "11:00", 60, ["ann"], break_minutes: 10)
    for (form, status, kept) in [
      (copy without, 204, 10),
      (with_zero.replace(`"break_minutes":0`, `"break_minutes":null`), 400, 10),
      (with_zero, 204, 0),
    ] {
      expect school.office.put("/rooms/lab/sections/art", form).status() == status
      room = school.lab.get("/rooms/lab")
      expect room.text_at("sections.0.planned_start") == at("11:30")
      expect room.int_at("sections.0.break_minutes") == kept
    }

    expect school.office.put("/rooms/gym/sections/art", without).status() == 204
    expect school.gym.get("/rooms/gym").int_at("sections.0.break_minutes") == 0
  })
}
