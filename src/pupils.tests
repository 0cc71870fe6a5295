import server/scenarios
import ./scenes { with_school }

test "the office keeps the list of pupils, and reads it in pages" with scenarios {
  with_school(school => {
    saved = school.office.put("/pupils/cy", `{"name":"Cyril","groups":["choir","choir"]}`)
    expect saved.json_at("groups") == `["choir"]`
    expect school.office.put("/pupils/di", `{"name":"Di","extra_percent":-1}`).status() == 400

    first = school.office.get("/pupils?limit=2")
    expect first.int_at("items.size") == 2 and first.int_at("items.1.extra_percent") == 50
    expect school.office.get("/pupils?from={first.text_at("next")}").text_at("items.0.name")
      == "Cyril"

    expect school.gym.get("/pupils").status() == 403
    expect school.gym.put("/pupils/di", `{"name":"Di"}`).status() == 403
  })
}

test "correcting a pupil's name keeps their extra time and their groups" with scenarios {
  with_school(school => {
    school.plan("gym/math", "09:00", 60, ["ann", "bo"])
    school.start("gym/math")
    expect school.office.put("/pupils/bo", `{"name":"Bo Li"}`).body
      == `{"id":"bo","name":"Bo Li","extra_percent":50,"groups":["bus"]}`
    school.finish("gym/math", "standard_time")
    expect school.office.get("/pupils/bo").json_at("is_testing") == "true"

    expect school.office.put("/pupils/bo", `{"name":"Bo Li","extra_percent":0}`).body
      == `{"id":"bo","name":"Bo Li","extra_percent":0,"groups":["bus"]}`
    expect school.office.put("/pupils/bo", `{"name":"Bo Li","groups":[]}`).json_at("groups") == "[]"
    for field in ["extra_percent", "groups"] {
      expect school.office.put("/pupils/bo", "\{\"name\":\"Bo\",\"{field}\":null}").status() == 400
    }
  })
}
