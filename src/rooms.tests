import server/scenarios { anonymous }
import ./scenes { log_in, with_server }

test "the principal adds a room, and a stranger can't" with scenarios {
  with_server(() => {
    principal = log_in("principal")
    expect principal.put("/rooms/gym", `{"name":"The gym"}`).text_at("name") == "The gym"
    expect principal.put("/rooms/GYM", `{"name":"The gym"}`).status() == 404
    expect anonymous().put("/rooms/lab", `{"name":"Lab"}`).status() == 401
  })
}
