// The route by which pupils go on testing in another room.
import json { Json }
import server/http { Request, Response, SignedIn }
import server/verbs { Verbs }
import ./access
import ./clocks { Named }
import ./names { Id }
import ./section { Section, sets_seats }
import ./sections
import ./skipping { is_due_at }
import ./state { SectionKey, State, brings_nobody_back, database }

pub fn add_routes(edit router: http.Router<Text>) {
  router.write("POST /rooms/:room/sections/:section/move", move)
}

// Whether just those pupils have stopped testing in the section, and their seats show that they
// moved.
spec fn have_left(before: Section?, after: Section?, pupils: [Text]) -> Bool {
  before is some(was)
    and after is some(it)
    and sets_seats(was, it, pupils, :moved)
    and identical(it.own_clocks, was.own_clocks)
    and every pupil in pupils { was.is_testing(pupil) }
}

// Whether just those pupils have begun testing in the section, each with their own clock.
spec fn have_joined(before: Section?, after: Section?, pupils: [Text]) -> Bool {
  after is some(it) and every pupil: Text {
    seat = before?.seats.get(pupil)
    if pupils.has(pupil) {
      seat is none | some(:moved) and it.is_testing(pupil) and it.own_clocks.has(pupil)
    } else {
      it.seats.get(pupil) == seat
        and it.own_clocks.has(pupil) == (before is some(was) and was.own_clocks.has(pupil))
    }
  }
}

// They join the room's section that's under way, or else one that opens with `new_id`. Returns its
// id.
pub fn move_pupils(
  edit state: State,
  from: SectionKey,
  pupils: [Text],
  room: Str,
  new_id: Str,
  now: Moment,
) -> Text {
  claim if succeeds {
    have_left((old state).sections.row(from), state.sections.row(from), pupils)
  }

  claim if succeeds {
    have_joined(
      (old state).sections.row((room, result)),
      state.sections.row((room, result)),
      pupils,
    )
  }

  claim if succeeds {
    every key: SectionKey {
      key == from
        or key == (room, result)
        or identical(state.sections.row(key), (old state).sections.row(key))
    }
  }

  // They keep their minutes, their break and the time that they've worked.
  claim if succeeds {
    (old state).sections.row(from) is some(was)
      and state.sections.row((room, result)) is some(it)
      and every pupil in pupils { it.paper(pupil, now) == was.paper(pupil, now) }
  }

  // It makes no difference to who is due at any section.
  claim if succeeds {
    every key: SectionKey {
      every pupil: Text {
        is_due_at(state, key, pupil) == is_due_at(old state, key, pupil)
      }
    }
  }

  // Nobody who has left either room comes back to it.
  claim if succeeds { brings_nobody_back(old state, state, now) }

  var left = state.section(from)
  papers = left.leave(pupils, now)

  under_way = state.under_way_in(room)
  var joined = if under_way is some(id) {
    state.section((room, id))
  } else {
    Section.for_move(left.plan)
  }

  prove every _, paper in papers { paper.worked >= 0s }
  joined.join(papers, now)

  // A move within one room has been refused by now, since they're already seated there.
  prove papers.has(pupils[0])
  prove if under_way is some(id) { (room, id) != from }
  prove every pupil: Text { papers.keys().has(pupil) == pupils.has(pupil) }
  prove every pupil in pupils {
    joined.paper(pupil, now) == state.section(from).paper(pupil, now)
  }

  state.sections.put(from, left)
  if under_way is some(id) {
    state.sections.put((room, id), joined)
  } else {
    state.sections.insert((room, new_id), joined)
  }

  under_way else new_id
}

data MoveForm is Json { pupils: Named, to: Text }
data Moved is Json { section: Text }

fn move(
  caller: SignedIn<Text>,
  request: Request,
  room: Id,
  section: Id,
  form: MoveForm,
) -> Response {
  database.write(request, caller, (state, tx) => {
    _ = clocks.own_section(state, tx, room, section)
    _ = access.room(state, tx.user_id, tx.role, form.to)
    pupils = Set.of(form.pupils).keys()
    joined = move_pupils(
      edit state,
      (room, section),
      pupils,
      form.to,
      tx.new_id(),
      tx.now,
    ) catch refusal {
      fail clocks.explain(refusal)
    }

    sections.check_quotas(state, (form.to, joined))
    http.json_of(200, Moved { section: joined })
  })
}
