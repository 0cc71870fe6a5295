// The routes for rooms.
import error
import json { Json }
import server/http { Request, Response, SignedIn }
import server/members { Members }
import server/verbs { Verbs }
import ./access { Office }
import ./accounts
import ./names { Id, Name }
import ./state { Room, database }

const max_rooms = 500

pub fn add_routes(edit router: http.Router<Text>) {
  router.read("GET /rooms", list)
  router.write("PUT /rooms/:room", save)
}

data RoomView is Json { id: Text, name: Text, proctors: List<Text> }
data RoomList is Json { rooms: List<RoomView> }

fn view(id: Str, room: Room, staff: Members) -> RoomView {
  // Earlier versions removed a dismissed proctor's account, and left its id here.
  RoomView {
    id,
    name: room.name,
    proctors: room.proctors.filter_map(proctor => staff.get(proctor)?.name),
  }
}

fn list(caller: SignedIn<Text>, request: Request) -> RoomList {
  staff = database.members()
  database.read(request, state => {
    own = state.rooms.all()
      .to_list()
      .filter(((_, room)) => access.may_proctor(caller.id, caller.role, room))
    RoomList { rooms: own.map(((id, room)) => view(id, room, staff)) }
  })
}

type ProctorNames = List<Text> where it.size <= 20
data RoomForm is Json { name: Name, proctors: ProctorNames }

fn save(office: Office, request: Request, room: Id, form: RoomForm) -> Response {
  database.write(request, office.caller, (state, tx) => {
    access.require_role(tx.role, :office)
    if not state.rooms.has(room) and state.rooms.size() >= max_rooms {
      fail error.conflict("a school has at most {max_rooms} rooms", code: "too_many")
    }

    var proctors = List<Text>()
    for at, name in form.proctors {
      member = accounts.employed(tx.members, name)
        else fail error.bad_request("proctors[{at}] has no account", code: "unknown_proctor")
      proctors.push_unique(member.id)
    }

    saved = Room { name: form.name, proctors }
    state.rooms.put(room, saved)
    http.json_of(200, view(room, saved, tx.members))
  })
}
