// The route by which pupils go on testing in another room.
import json { Json }
import server/http { Request, Response, SignedIn }
import server/verbs { Verbs }
import ./access
import ./clocks { Named }
import ./names { Id }
import ./section { Section }
import ./sections
import ./state { SectionKey, State, database }

pub fn add_routes(edit router: http.Router<Text>) {
  router.write("POST /rooms/:room/sections/:section/move", move)
}

// They join the room's section that's under way, or else one that opens with `new_id`. Returns its
// id.
pub fn move_pupils(
  edit state: State,
  from: SectionKey,
  pupils: [Text],
  room: Str,
  new_id: Str,
  now: Moment,
) -> Text {
  var left = state.section(from)
  papers = left.leave(pupils, now)

  under_way = state.under_way_in(room)
  var joined = if under_way is some(id) {
    state.section((room, id))
  } else {
    Section.for_move(left.plan)
  }

  joined.join(papers, now)

  state.sections.put(from, left)
  if under_way is some(id) {
    state.sections.put((room, id), joined)
  } else {
    state.sections.insert((room, new_id), joined)
  }

  under_way else new_id
}

data MoveForm is Json { pupils: Named, to: Text }
data Moved is Json { section: Text }

fn move(
  caller: SignedIn<Text>,
  request: Request,
  room: Id,
  section: Id,
  form: MoveForm,
) -> Response {
  database.write(request, caller, (state, tx) => {
    _ = clocks.own_section(state, tx, room, section)
    _ = access.room(state, tx.user_id, tx.role, form.to)
    pupils = Set.of(form.pupils).keys()
    joined = move_pupils(
      edit state,
      (room, section),
      pupils,
      form.to,
      tx.new_id(),
      tx.now,
    ) catch refusal {
      fail clocks.explain(refusal)
    }

    sections.check_quotas(state, (form.to, joined))
    http.json_of(200, Moved { section: joined })
  })
}
