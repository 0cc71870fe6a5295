// The routes for rooms.
import error
import json { Json }
import server/http { Request, Response, SignedIn }
import server/members { Members }
import server/verbs { Verbs }
import ./access { Office }
import ./names { Id, Name }
import ./section { Phase, Plan, Seat, Section }
import ./state { Pupil, Room, State, database }

const max_rooms = 500

pub fn add_routes(edit router: http.Router<Text>) {
  router.read("GET /rooms", list)
  router.read("GET /rooms/:room", show)
  router.write("PUT /rooms/:room", save)
}

data RoomView is Json { id: Text, name: Text, proctors: List<Text> }
data RoomList is Json { rooms: List<RoomView> }

fn view(id: Str, room: Room, staff: Members) -> RoomView {
  // A proctor who has been dismissed has no account, and is left out.
  RoomView {
    id,
    name: room.name,
    proctors: room.proctors.filter_map(proctor => staff.get(proctor)?.name),
  }
}

fn list(caller: SignedIn<Text>, request: Request) -> RoomList {
  staff = database.members()
  database.read(request, state => {
    own = state.rooms.all()
      .to_list()
      .filter(((_, room)) => access.may_proctor(caller.id, caller.role, room))
    RoomList { rooms: own.map(((id, room)) => view(id, room, staff)) }
  })
}

table phase_word(phase: Phase) -> Str {
  :planned     => "planned"
  :running(_)  => "running"
  :paused(_)   => "paused"
  :finished(_) => "finished"
}

table seat_word(seat: Seat) -> Str {
  :expected    => "expected"
  :testing     => "testing"
  :finished(_) => "finished"
  :absent      => "absent"
}

data SeatView is Json { pupil: Text, name: Text, extra_percent: Int, status: Text }

data SectionView is Json {
  id: Text,
  title: Text,
  status: Text,
  planned_start: Moment,
  minutes: Int,
  break_minutes: Int,
  seats: List<SeatView>,
}

data Timetable is Json { is_testing: Bool, sections: List<SectionView> }

fn section_view(state: State, id: Str, section: Section) -> SectionView {
  seats = section.seats.map((pupil, seat) => {
    Pupil { name, extra_percent, .. } = state.pupil(pupil)
    SeatView { pupil, name, extra_percent, status: seat_word(seat) }
  })

  Plan { title, start, minutes, break_minutes } = section.plan
  SectionView {
    id,
    title,
    status: phase_word(section.phase),
    planned_start: start,
    minutes,
    break_minutes,
    seats,
  }
}

fn show(caller: SignedIn<Text>, request: Request, room: Id) -> Timetable {
  database.read(request, state => {
    _ = access.room(state, caller.id, caller.role, room)
    sections =
      state.sections.all().under(room).map(row => section_view(state, row.key().1, row.value()))
    Timetable {
      is_testing: state.is_testing_in(room),
      sections: sections.sorted_by(section => section.planned_start),
    }
  })
}

type ProctorNames = List<Text> where it.size <= 20
data RoomForm is Json { name: Name, proctors: ProctorNames }

fn save(office: Office, request: Request, room: Id, form: RoomForm) -> Response {
  database.write(request, office.caller, (state, tx) => {
    if not state.rooms.has(room) and state.rooms.size() >= max_rooms {
      fail error.conflict("a school has at most {max_rooms} rooms", code: "too_many")
    }

    var proctors = List<Text>()
    for at, name in form.proctors {
      member = tx.members.by_name(name)
        else fail error.bad_request("proctors[{at}] has no account", code: "unknown_proctor")
      proctors.push_unique(member.id)
    }

    saved = Room { name: form.name, proctors }
    state.rooms.put(room, saved)
    http.json_of(200, view(room, saved, tx.members))
  })
}
