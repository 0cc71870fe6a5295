// The route by which pupils go on testing in another room.
import json { Json }
import server/http { Request, Response, SignedIn }
import server/verbs { Verbs }
import ./access
import ./clocks { Named }
import ./names { Id }
import ./section { Section, sets_seats }
import ./sections
import ./skipping { is_due_at }
import ./state { SectionKey, State, database }

pub fn add_routes(edit router: http.Router<Text>) {
  router.write("POST /rooms/:room/sections/:section/move", move)
}

// Whether just those pupils have gone from testing in one section to testing in the other, with the
// same time.
spec fn is_move(
  before: State,
  after: State,
  from: SectionKey,
  to: SectionKey,
  pupils: [Text],
  now: Moment,
) -> Bool {
  from != to
    and (every key: SectionKey {
      key == from or key == to or identical(after.sections.row(key), before.sections.row(key))
    })
    and before.sections.row(from) is some(was)
    and after.sections.row(from) is some(left)
    and after.sections.row(to) is some(joined)
    and sets_seats(was, left, pupils, :moved)
    and identical(left.own_clocks, was.own_clocks)
    and every pupil: Text {
      if pupils.has(pupil) {
        was.is_testing(pupil)
          and joined.is_testing(pupil)
          and joined.own_clocks.has(pupil)
          and joined.paper(pupil, now) == was.paper(pupil, now)
          and (if before.sections.row(to) is some(it) {
            it.seats.get(pupil) is none | some(:moved)
          })
      } else if before.sections.row(to) is some(it) {
        joined.seats.get(pupil) == it.seats.get(pupil)
          and joined.own_clocks.has(pupil) == it.own_clocks.has(pupil)
      } else {
        not joined.seats.has(pupil)
      }
    }
}

// They join the room's section that's under way, or else one that opens with `new_id`. Returns its
// id.
pub fn move_pupils(
  edit state: State,
  from: SectionKey,
  pupils: [Text],
  room: Str,
  new_id: Str,
  now: Moment,
) -> Text {
  claim if succeeds { is_move(old state, state, from, (room, result), pupils, now) }

  // It makes no difference to who is due at any section.
  claim if succeeds {
    every key: SectionKey {
      every pupil: Text {
        is_due_at(state, key, pupil) == is_due_at(old state, key, pupil)
      }
    }
  }

  var left = state.section(from)
  papers = left.leave(pupils, now)

  under_way = state.under_way_in(room)
  var joined = if under_way is some(id) {
    state.section((room, id))
  } else {
    Section.for_move(left.plan)
  }

  prove every _, paper in papers { paper.worked >= 0s }
  joined.join(papers, now)
  prove every pupil: Text { papers.keys().has(pupil) == pupils.has(pupil) }
  prove every pupil in pupils {
    joined.paper(pupil, now) == state.section(from).paper(pupil, now)
  }

  state.sections.put(from, left)
  if under_way is some(id) {
    state.sections.put((room, id), joined)
  } else {
    state.sections.insert((room, new_id), joined)
  }

  under_way else new_id
}

data MoveForm is Json { pupils: Named, to: Text }
data Moved is Json { section: Text }

fn move(
  caller: SignedIn<Text>,
  request: Request,
  room: Id,
  section: Id,
  form: MoveForm,
) -> Response {
  database.write(request, caller, (state, tx) => {
    _ = clocks.own_section(state, tx, room, section)
    _ = access.room(state, tx.user_id, tx.role, form.to)
    pupils = Set.of(form.pupils).keys()
    joined = move_pupils(
      edit state,
      (room, section),
      pupils,
      form.to,
      tx.new_id(),
      tx.now,
    ) catch refusal {
      fail clocks.explain(refusal)
    }

    sections.check_quotas(state, (form.to, joined))
    http.json_of(200, Moved { section: joined })
  })
}
