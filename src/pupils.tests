import server/scenarios
import ./scenes { log_in, with_school, with_server }

test "the office keeps the list of pupils, and reads it in pages" with scenarios {
  with_school(school => {
    saved = school.office.put("/pupils/cy", `{"name":"Cyril","groups":["choir","choir"]}`)
    expect saved.json_at("groups") == `["choir"]`
    expect school.office.put("/pupils/di", `{"name":"Di","extra_percent":-1}`).status() == 400

    first = school.office.get("/pupils?limit=2")
    expect first.int_at("items.size") == 2 and first.int_at("items.1.extra_percent") == 50
    expect school.office.get("/pupils?from={first.text_at("next")}").text_at("items.0.name")
      == "Cyril"

    expect school.gym.get("/pupils").status() == 403
    expect school.gym.put("/pupils/di", `{"name":"Di"}`).status() == 403
  })
}

test "correcting a pupil's name keeps their extra time and their groups" with scenarios {
  with_school(school => {
    school.plan("gym/math", "09:00", 60, ["ann", "bo"])
    school.start("gym/math")
    expect school.office.put("/pupils/bo", `{"name":"Bo Li"}`).body
      == `{"id":"bo","name":"Bo Li","extra_percent":50,"groups":["bus"]}`
    school.finish("gym/math", "standard_time")
    expect school.office.get("/pupils/bo").json_at("is_testing") == "true"

    expect school.office.put("/pupils/bo", `{"name":"Bo Li","extra_percent":0}`).body
      == `{"id":"bo","name":"Bo Li","extra_percent":0,"groups":["bus"]}`
    expect school.office.put("/pupils/bo", `{"name":"Bo Li","groups":[]}`).json_at("groups") == "[]"
    for field in ["extra_percent", "groups"] {
      expect school.office.put("/pupils/bo", "\{\"name\":\"Bo\",\"{field}\":null}").status() == 400
    }
  })
}

// Each field that's none is left out of the request.
data Put { is_bo: Bool, extra_percent: ExtraPercent?, takes_bus: Bool? }
type Puts = List<Put> where it.size <= 8

test "a pupil has the extra time and the groups that were last sent for them" (puts: Puts)
    with scenarios {
  with_server(() => {
    office = log_in("principal")
    for n, put in puts {
      id = if put.is_bo { "bo" } else { "ann" }
      var form = json.object().put("name", "Pupil {n}")
      if put.extra_percent is some(percent) { form = form.put("extra_percent", percent) }
      if put.takes_bus is some(takes_bus) { form = form.put("groups", groups_for(takes_bus)) }
      reply = office.put("/pupils/{id}", form.finish())

      own = puts[..=n].filter(it => it.is_bo == put.is_bo)
      expect reply.text_at("name") == "Pupil {n}"
      expect reply.int_at("extra_percent") == (own.filter_map(it => it.extra_percent).last() else 0)
      expect reply.json_at("groups")
        == json.encode(groups_for(own.filter_map(it => it.takes_bus).last() else false))
      expect office.get("/pupils").body.contains(reply.body)
    }
  })
}

fn groups_for(takes_bus: Bool) -> List<Text> {
  if takes_bus { ["bus"] } else { [] }
}
