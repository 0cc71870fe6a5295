import server/scenarios { anonymous }
import ./scenes { with_school }

test "only the office saves a room" with scenarios {
  with_school(school => {
    form = `{"name":"The hall","proctors":["gus"]}`
    expect school.office.put("/rooms/hall", form).text_at("proctors.0") == "gus"
    expect school.office.put("/rooms/HALL", form).status() == 404
    expect school.office.put("/rooms/hall", form.replace("gus", "nobody")).status() == 400
    expect school.gym.put("/rooms/lab", form).status() == 403
    expect anonymous().put("/rooms/lab", form).status() == 401
  })
}

test "a proctor lists only their own rooms" with scenarios {
  with_school(school => {
    expect school.office.get("/rooms").int_at("rooms.size") == 2
    expect school.lab.get("/rooms").json_at("rooms")
      == `[{"id":"lab","name":"Lab","proctors":["lena"]}]`
  })
}
