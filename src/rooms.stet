// The routes for rooms.
import error
import json { Json }
import server/http { Request, Response, Staff }
import server/verbs { Verbs }
import ./names { Id, Name }
import ./state { Room, database }

const max_rooms = 500

pub fn add_routes(edit router: http.Router<Text>) { router.write("PUT /rooms/:room", save) }

data RoomForm is Json { name: Name }
data RoomView is Json { id: Text, name: Text }

fn save(caller: Staff<Text>, request: Request, room: Id, form: RoomForm) -> Response {
  database.write(request, caller, (state, _) => {
    if not state.rooms.has(room) and state.rooms.size() >= max_rooms {
      fail error.conflict("a school has at most {max_rooms} rooms", code: "too_many")
    }

    state.rooms.put(room, Room { name: form.name })
    http.json_of(200, RoomView { id: room, name: form.name })
  })
}
