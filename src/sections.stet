// The routes by which the office plans sections.
import error
import json { Json }
import server/http { Request, Response }
import server/verbs { Verbs }
import ./access { Office }
import ./names { Id, Name, Time }
import ./removal
import ./section { BreakMinutes, Minutes, Plan, Section }
import ./skipping { has_begun, is_due_at, listed_passes_over, spares_new_plans }
import ./state { SectionKey, State, database }

const max_sections = 10_000
const max_sections_per_room = 100
const max_sections_per_pupil = 50
const max_seats = 500

pub fn add_routes(edit router: http.Router<Text>) {
  router.write("PUT /rooms/:room/sections/:section", plan)
  router.write("DELETE /rooms/:room/sections/:section", remove)
}

type Seated = List<Id> where 1 <= it.size <= max_seats

// If `break_minutes` is left out, it keeps its saved value. A null is refused, as it is for a
// pupil.
data PlanForm {
  title: Name,
  start: Time,
  minutes: Minutes,
  break_minutes: BreakMinutes?,
  pupils: Seated,
}

PlanForm is Json { null_is_none = false }

fn plan(office: Office, request: Request, room: Id, section: Id, form: PlanForm) -> Response {
  database.write(request, office.caller, (state, tx) => {
    access.require_role(tx.role, :office)
    _ = access.room(state, tx.user_id, tx.role, room)
    for at, pupil in form.pupils {
      error.check(state.pupils.has(pupil), "pupils[{at}] isn't a pupil", code: "unknown_pupil")
    }

    saved = state.sections.get((room, section))
    if saved is some(earlier) and earlier.phase is not :planned {
      fail error.conflict("it has already started", code: "already_started")
    }

    PlanForm { title, start, minutes, pupils, .. } = form
    break_minutes = form.break_minutes else saved?.plan.break_minutes else 0

    // These steps show `State.rules` that whoever was testing still is.
    spec before = state
    prove every pupil: Text { not before.is_testing_at((room, section), pupil) }
    save_plan(edit state, (room, section), Plan { title, start, minutes, break_minutes }, pupils)
    prove every key: SectionKey {
      every pupil: Text {
        state.is_testing_at(key, pupil) == before.is_testing_at(key, pupil)
      }
    }

    prove every key: SectionKey {
      if before.sections.row(key) is some(was) {
        every pupil, seat in was.seats {
          seat is not :testing
            or state.sections.row(key) is some(it) and it.seats.get(pupil) == some(:testing)
        }
      }
    }

    check_quotas(state, (room, section))
    http.empty(204)
  })
}

pub fn save_plan(edit state: State, key: SectionKey, planned: Plan, pupils: [Text]) {
  // Whatever has been removed, only a section that's still listed keeps anyone from being due.
  claim every pupil in pupils {
    is_due_at(state, key, pupil) == not listed_passes_over(state, key.0, pupil, planned.start)
  }

  // It makes no difference to who is due at any other, unless it replaces one that has begun.
  claim if not ((old state).sections.row(key) is some(it) and has_begun(it)) {
    every other: SectionKey {
      every pupil: Text {
        other == key or is_due_at(state, other, pupil) == is_due_at(old state, other, pupil)
      }
    }
  }

  claim spares_new_plans(old state, state)

  removal.reserve_traces(edit state, key, pupils)
  removal.make_way(edit state, key.0, pupils, planned.start)
  state.sections.put(key, Section(planned, pupils))
}

// For a section that has just been saved. These bound the work of projecting the whole school.
pub fn check_quotas(state: State, key: SectionKey) {
  pupils = state.section(key).seats.keys()
  if pupils.size > max_seats {
    fail error.conflict("a section has at most {max_seats} pupils", code: "too_many")
  }

  if state.sections.size() > max_sections {
    fail error.conflict("a school has at most {max_sections} sections", code: "too_many")
  }

  if state.sections.count_under(key.0) > max_sections_per_room {
    fail error.conflict("a room has at most {max_sections_per_room} sections", code: "too_many")
  }

  if pupils.any(pupil => state.sections.count_by(it => it.pupil, pupil) > max_sections_per_pupil) {
    fail error.conflict("a pupil has at most {max_sections_per_pupil} sections", code: "too_many")
  }
}

fn remove(office: Office, request: Request, room: Id, section: Id) -> Response {
  database.write(request, office.caller, (state, tx) => {
    access.require_role(tx.role, :office)
    _ = access.room(state, tx.user_id, tx.role, room)
    if error.found(state.sections.get((room, section))).phase.is_under_way() {
      fail error.conflict("it's under way", code: "under_way")
    }

    // This lets it grow by a few KB, which is enough for its room's trace. Its pupils have theirs.
    tx.allow_when_full()
    removal.remove_section(edit state, (room, section))
    http.empty(204)
  })
}
