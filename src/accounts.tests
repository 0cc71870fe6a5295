import server/scenarios
import ./scenes { with_school }

test "only the principal adds and dismisses staff" with scenarios {
  with_school(school => {
    form = `{"name":"mallory","password":"a long password","role":"principal"}`
    expect school.office.post("/staff", form).status() == 403
    expect school.office.delete("/staff/gus").status() == 403
    expect school.principal.delete("/staff/principal").status() == 403

    expect school.principal.delete("/staff/gus").status() == 204
    expect school.gym.get("/rooms").status() == 401
    expect school.office.get("/rooms").int_at("rooms.0.proctors.size") == 0
  })
}

test "a new password ends the old sessions" with scenarios {
  with_school(school => {
    reply = school.gym.post(
      "/password",
      `{"old_password":"gus password","new_password":"only gus knows"}`,
    )
    expect reply.status() == 200
    expect school.gym.get("/rooms").status() == 401
    expect scenarios.as_user("gus").with_login(reply).get("/rooms").status() == 200
  })
}
