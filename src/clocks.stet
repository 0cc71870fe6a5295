// The routes by which a proctor records a section's start, pauses and finish, seats a late pupil,
// or undoes a finish.
import error
import json { Json }
import server/http { Request, Response, SignedIn }
import server/saved_state { Tx }
import server/verbs { Verbs }
import ./access
import ./names { Id }
import ./section { Refusal, Section }
import ./state { SectionKey, State, database }
import ./whereabouts

pub fn add_routes(edit router: http.Router<Text>) {
  router.write("POST /rooms/:room/sections/:section/start", start)
  router.write("POST /rooms/:room/sections/:section/pause", pause)
  router.write("POST /rooms/:room/sections/:section/resume", resume)
  router.write("POST /rooms/:room/sections/:section/finish", finish)
  router.write("POST /rooms/:room/sections/:section/seat", seat_late)
  router.write("POST /rooms/:room/sections/:section/reopen", reopen)
}

pub table explain(refusal: Refusal) -> error.Error {
  :already_started => error.conflict("it has already started", code: "already_started")
  :not_running     => error.conflict("it isn't running", code: "not_running")
  :not_paused      => error.conflict("it isn't paused", code: "not_paused")
  :not_under_way   => error.conflict("it isn't under way", code: "not_under_way")
  :not_seated      => error.conflict("one of those pupils has no seat in it", code: "not_seated")
  :not_testing     => error.conflict("name only pupils who are testing, and at least one", code: "not_testing")
  :not_finished    => error.conflict("name only pupils who have finished it", code: "not_finished")
  :not_absent      => error.conflict("name only pupils who are absent from it", code: "not_absent")
  :already_seated  => error.conflict("one of those pupils has a seat in that room's section", code: "already_seated")
}

pub fn own_section(state: State, tx: Tx, room: Str, section: Str) -> Section {
  _ = access.room(state, tx.user_id, tx.role, room)
  error.found(state.sections.get((room, section)))
}

fn require_room(state: State, key: SectionKey) {
  if state.under_way_in(key.0) is some(id) and id != key.1 {
    fail error.conflict("another section is under way in this room", code: "room_busy")
  }
}

data StartForm is Json { absent: List<Text> = [] }

fn start(
  caller: SignedIn<Text>,
  request: Request,
  room: Id,
  section: Id,
  form: StartForm,
) -> Response {
  database.write(request, caller, (state, tx) => {
    var sitting = own_section(state, tx, room, section)
    sitting.start(form.absent, tx.now) catch refusal { fail explain(refusal) }
    require_room(state, (room, section))
    if sitting.seats.any((pupil, seat) => seat is :testing and state.is_pupil_testing(pupil)) {
      fail error.conflict(
        "a pupil is still testing in another room: wait, or list them as absent",
        code: "pupil_busy",
      )
    }

    state.sections.put((room, section), sitting)
    http.empty(204)
  })
}

fn pause(caller: SignedIn<Text>, request: Request, room: Id, section: Id) -> Response {
  database.write(request, caller, (state, tx) => {
    var sitting = own_section(state, tx, room, section)
    sitting.pause(tx.now) catch refusal { fail explain(refusal) }
    state.sections.put((room, section), sitting)
    http.empty(204)
  })
}

fn resume(caller: SignedIn<Text>, request: Request, room: Id, section: Id) -> Response {
  database.write(request, caller, (state, tx) => {
    var sitting = own_section(state, tx, room, section)
    sitting.resume(tx.now) catch refusal { fail explain(refusal) }
    state.sections.put((room, section), sitting)
    http.empty(204)
  })
}

// `who` has no default, so that calling time on the class can't end someone's extra time by
// mistake.
type Who = standard_time | everyone | pupils(List<Text>)
data FinishForm is Json { who: Who }

fn finishers(state: State, section: Section, who: Who) -> List<Text> {
  // Calling time on the class ends nobody's extra time.
  claim if who is :standard_time {
    every pupil in result { state.pupils.row(pupil)?.extra_percent == 0 }
  }

  // Nor does it finish anyone who has a clock of their own.
  claim if who is :standard_time {
    every pupil in result { not section.own_clocks.has(pupil) }
  }

  testing = section.seats.keys().filter(pupil => section.is_testing(pupil))
  match who {
    :standard_time => testing.filter(pupil => {
      state.pupil(pupil).extra_percent == 0 and not section.own_clocks.has(pupil)
    })
    :everyone => testing
    :pupils(named) => named
  }
}

fn finish(
  caller: SignedIn<Text>,
  request: Request,
  room: Id,
  section: Id,
  form: FinishForm,
) -> Response {
  database.write(request, caller, (state, tx) => {
    var sitting = own_section(state, tx, room, section)
    sitting.finish(finishers(state, sitting, form.who), tx.now) catch refusal {
      fail explain(refusal)
    }

    state.sections.put((room, section), sitting)
    http.empty(204)
  })
}

pub type Named = List<Text> where not it.is_empty(), "must name at least one pupil"
data PupilsForm is Json { pupils: Named }

fn require_free(state: State, pupils: [Text]) {
  if pupils.any(pupil => state.is_pupil_testing(pupil)) {
    fail error.conflict("a pupil is still testing in another room", code: "pupil_busy")
  }
}

fn seat_late(
  caller: SignedIn<Text>,
  request: Request,
  room: Id,
  section: Id,
  form: PupilsForm,
) -> Response {
  database.write(request, caller, (state, tx) => {
    var sitting = own_section(state, tx, room, section)
    pupils = Set.of(form.pupils).keys()
    whereabouts.end_stays(state, room, edit sitting, tx.now)
    sitting.seat_late(pupils, tx.now) catch refusal { fail explain(refusal) }
    require_room(state, (room, section))
    require_free(state, pupils)
    state.sections.put((room, section), sitting)
    http.empty(204)
  })
}

fn reopen(
  caller: SignedIn<Text>,
  request: Request,
  room: Id,
  section: Id,
  form: PupilsForm,
) -> Response {
  database.write(request, caller, (state, tx) => {
    var sitting = own_section(state, tx, room, section)
    pupils = Set.of(form.pupils).keys()
    whereabouts.end_stays(state, room, edit sitting, tx.now)
    sitting.reopen(pupils, tx.now) catch refusal { fail explain(refusal) }
    require_room(state, (room, section))
    require_free(state, pupils)
    state.sections.put((room, section), sitting)
    http.empty(204)
  })
}
