// Who is still due at a section that hasn't started. Nobody records that one was given up, so it's
// taken to have been once a section that was planned for later has started.
import ./section { Section }
import ./state { SectionKey, State }

// A move isn't a start, for the room or for the pupil.
spec fn room_began(section: Section) -> Bool {
  section.phase is not :planned and not section.is_opened_by_move
}

spec fn pupil_began(section: Section, pupil: Str) -> Bool {
  section.seats.get(pupil) is some(:testing | :finished(_) | :moved)
    and not section.guests.has(pupil)
}

pub spec fn has_begun(section: Section) -> Bool {
  room_began(section) or any pupil: Text { pupil_began(section, pupil) }
}

// Whether the room or the pupil has started a section that was planned for after `start`, and is
// still listed.
pub spec fn listed_passes_over(state: State, room: Str, pupil: Str, start: Moment) -> Bool {
  any key: SectionKey {
    state.sections.row(key) is some(later)
      and later.plan.start > start
      and (pupil_began(later, pupil) or key.0 == room and room_began(later))
  }
}

// The same, for a removed section whose start is still in their trace.
pub spec fn trace_passes_over(state: State, room: Str, pupil: Str, start: Moment) -> Bool {
  state.room_trace(room).started_through > start or state.pupil_trace(pupil).started_through > start
}

// Whether the pupil has yet to sit that section, and no other has passed it over.
pub spec fn is_due_at(state: State, key: SectionKey, pupil: Str) -> Bool {
  state.sections.row(key) is some(section)
    and section.seats.get(pupil) is some(:expected)
    and not trace_passes_over(state, key.0, pupil, section.plan.start)
    and not listed_passes_over(state, key.0, pupil, section.plan.start)
}

// Whether a removed section passes over only seats that had the same plan before, and weren't due.
pub spec fn spares_new_plans(before: State, after: State) -> Bool {
  every key: SectionKey {
    every pupil: Text {
      if after.sections.row(key) is some(it)
          and (it.seats.get(pupil) is some(:released)
            or it.seats.get(pupil) is some(:expected)
              and trace_passes_over(after, key.0, pupil, it.plan.start)) {
        before.sections.row(key) is some(was)
          and was.plan == it.plan
          and was.seats.has(pupil)
          and not is_due_at(before, key, pupil)
      }
    }
  }
}

// Whether the room has started a section that was planned for after `start`.
fn has_passed_over(state: State, room: Str, start: Moment) -> Bool {
  claim result
    == (state.room_trace(room).started_through > start or any id: Text {
      state.sections.row((room, id)) is some(it) and room_began(it) and it.plan.start > start
    })

  for row in state.sections.all_with_key(it => it.started_in, room) {
    prove row.key() == (room, row.key().1)
    if row.read(section => section.plan.start > start) { return true }
  }

  state.room_trace(room).started_through > start
}

// Returns each section that expects the pupil, with its planned start, unless they've started one
// that was planned for later.
fn still_to_sit(state: State, pupil: Str) -> List<(Moment, SectionKey)> {
  claim every (start, key) in result { expects(state, key, pupil, start) }
  claim every (start, _) in result { not has_sat_later(state, pupil, start) }
  claim every key: SectionKey {
    if state.sections.row(key) is some(it) and is_due_at(state, key, pupil) {
      result.has((it.plan.start, key))
    }
  }

  var expected = List<(Moment, SectionKey)>(), started = List<Moment>()
  for row in state.sections.all_with_key(it => it.pupil, pupil) {
    invariant every key: SectionKey {
      if state.sections.row(key) is some(it) and not _rest.rows_left().has(key) {
        (if it.seats.get(pupil) is some(:expected) { expected.has((it.plan.start, key)) })
          and if pupil_began(it, pupil) { started.has(it.plan.start) }
      }
    }

    invariant every (start, key) in expected { expects(state, key, pupil, start) }
    invariant every start in started {
      any key: SectionKey {
        state.sections.row(key) is some(it) and pupil_began(it, pupil) and it.plan.start == start
      }
    }

    (seat, has_started, start) = row.read(
      section => (section.seats.get(pupil), section.was_started_by(pupil), section.plan.start)
    )
    if seat is some(:expected) { expected.push((start, row.key())) }
    if has_started { started.push(start) }
  }

  traced = state.pupil_trace(pupil).started_through
  latest = max(started.max() else traced, traced)
  expected.retain(((start, _)) => start >= latest)
  expected
}

spec fn expects(state: State, key: SectionKey, pupil: Str, start: Moment) -> Bool {
  state.sections.row(key) is some(it)
    and it.seats.get(pupil) is some(:expected)
    and it.plan.start == start
}

spec fn has_sat_later(state: State, pupil: Str, start: Moment) -> Bool {
  state.pupil_trace(pupil).started_through > start or any key: SectionKey {
    state.sections.row(key) is some(it) and pupil_began(it, pupil) and it.plan.start > start
  }
}

// Returns the first section at which the pupil is due, with its planned start.
pub fn next_due(state: State, pupil: Str) -> (Moment, SectionKey)? {
  claim if result is some((start, key)) {
    is_due_at(state, key, pupil) and expects(state, key, pupil, start)
  }

  claim every key: SectionKey {
    if state.sections.row(key) is some(it) and is_due_at(state, key, pupil) {
      result is some((start, _)) and start <= it.plan.start
    }
  }

  var sections = still_to_sit(state, pupil)
  sections.sort_by(((start, _)) => start)
  for (start, key) in sections {
    if not has_passed_over(state, key.0, start) { return (start, key) }
  }

  none
}
