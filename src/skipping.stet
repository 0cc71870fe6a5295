// Who is still due at a section that hasn't started. Nobody records that one was given up, so it's
// taken to have been once a section that was planned for later has started.
import ./section { Section }
import ./state { SectionKey, State }

// A move isn't a start, for the room or for the pupil.
spec fn room_began(section: Section) -> Bool {
  section.phase is not :planned and not section.is_opened_by_move
}

spec fn pupil_began(section: Section, pupil: Str) -> Bool {
  section.seats.get(pupil) is some(:testing | :finished(_) | :moved)
    and not section.guests.has(pupil)
}

// Whether the pupil has yet to sit that section, and neither they nor its room have started one
// that was planned for later.
pub spec fn is_due_at(state: State, key: SectionKey, pupil: Str) -> Bool {
  state.sections.row(key) is some(section)
    and section.seats.get(pupil) is some(:expected)
    and every other: SectionKey {
      if state.sections.row(other) is some(later) and later.plan.start > section.plan.start {
        not pupil_began(later, pupil) and not (other.0 == key.0 and room_began(later))
      }
    }
}

// Whether the room has started a section that was planned for after `start`.
fn has_passed_over(state: State, room: Str, start: Moment) -> Bool {
  claim result == any id: Text {
    state.sections.row((room, id)) is some(it) and room_began(it) and it.plan.start > start
  }

  for row in state.sections.all_with_key(it => it.started_in, room) {
    prove row.key() == (room, row.key().1)
    if row.read(section => section.plan.start > start) { return true }
  }

  false
}

// Returns each section that expects the pupil, with its planned start, unless they've started one
// that was planned for later.
fn still_to_sit(state: State, pupil: Str) -> List<(Moment, SectionKey)> {
  claim every (start, key) in result { expects(state, key, pupil, start) }
  claim every (start, _) in result { not has_sat_later(state, pupil, start) }
  claim every key: SectionKey {
    if state.sections.row(key) is some(it) and is_due_at(state, key, pupil) {
      result.has((it.plan.start, key))
    }
  }

  var expected = List<(Moment, SectionKey)>(), started = List<Moment>()
  for row in state.sections.all_with_key(it => it.pupil, pupil) {
    invariant every key: SectionKey {
      if state.sections.row(key) is some(it) and not _rest.rows_left().has(key) {
        (if it.seats.get(pupil) is some(:expected) { expected.has((it.plan.start, key)) })
          and if pupil_began(it, pupil) { started.has(it.plan.start) }
      }
    }

    invariant every start in started {
      any key: SectionKey {
        state.sections.row(key) is some(it) and pupil_began(it, pupil) and it.plan.start == start
      }
    }

    (seat, has_started, start) = row.read(
      section => (section.seats.get(pupil), section.was_started_by(pupil), section.plan.start)
    )
    if seat is some(:expected) { expected.push((start, row.key())) }
    if has_started { started.push(start) }
  }

  latest = started.max() else return expected
  expected.retain(((start, _)) => start >= latest)
  expected
}

spec fn expects(state: State, key: SectionKey, pupil: Str, start: Moment) -> Bool {
  state.sections.row(key) is some(it)
    and it.seats.get(pupil) is some(:expected)
    and it.plan.start == start
}

spec fn has_sat_later(state: State, pupil: Str, start: Moment) -> Bool {
  any key: SectionKey {
    state.sections.row(key) is some(it) and pupil_began(it, pupil) and it.plan.start > start
  }
}

// Returns the first section at which the pupil is due, with its planned start.
pub fn next_due(state: State, pupil: Str) -> (Moment, SectionKey)? {
  claim if result is some((start, key)) {
    is_due_at(state, key, pupil) and expects(state, key, pupil, start)
  }

  claim every key: SectionKey {
    if state.sections.row(key) is some(it) and is_due_at(state, key, pupil) {
      result is some((start, _)) and start <= it.plan.start
    }
  }

  var sections = still_to_sit(state, pupil)
  sections.sort_by(((start, _)) => start)
  for (start, key) in sections {
    if not has_passed_over(state, key.0, start) { return (start, key) }
  }

  none
}

// Whether the pupil is expected at `earlier`, and is no longer due there because of `later`.
spec fn is_passed_over(earlier: Section, later: Section, is_same_room: Bool, pupil: Str) -> Bool {
  earlier.seats.get(pupil) is some(:expected)
    and later.plan.start > earlier.plan.start
    and (pupil_began(later, pupil) or is_same_room and room_began(later))
}

fn passed_over(earlier: Section, later: Section, is_same_room: Bool) -> Set<Text> {
  claim every pupil: Text {
    result.has(pupil) == is_passed_over(earlier, later, is_same_room, pupil)
  }

  if later.plan.start <= earlier.plan.start { return Set() }
  is_by_room = is_same_room and later.was_started()
  Set.of(earlier.seats.keys().filter(pupil => {
    earlier.seats.get(pupil) is some(:expected) and (is_by_room or later.was_started_by(pupil))
  }))
}

// Whether `after` is `before` with just the seats that `later` passed over released.
spec fn is_released(before: Section?, after: Section?, later: Section, is_same_room: Bool) -> Bool {
  before is some(was)
    and after is some(it)
    and it.differs_only_in_seats(was)
    and every pupil: Text {
      it.seats.get(pupil)
        == if is_passed_over(was, later, is_same_room, pupil) {
          some(:released)
        } else {
          was.seats.get(pupil)
        }
    }
}

// A section that has started is the only record of the seats that it passed over, so this releases
// those.
pub fn remove_section(edit state: State, key: SectionKey) {
  // It makes no difference to who is due at any other.
  claim every other: SectionKey {
    every pupil: Text {
      is_due_at(state, other, pupil) == (other != key and is_due_at(old state, other, pupil))
    }
  }

  removed = state.sections.get(key) else return
  state.sections.remove(key)
  others = state.sections.all().keys()
  for done, other in others {
    invariant state.sections.row(key) is none
    invariant every it: SectionKey {
      if others[..done].has(it) {
        is_released((old state).sections.row(it), state.sections.row(it), removed, it.0 == key.0)
      } else {
        it == key or identical(state.sections.row(it), (old state).sections.row(it))
      }
    }

    pupils = state.sections.read(other, it => passed_over(it, removed, other.0 == key.0))
      else panic("it was just listed")
    if pupils.is_empty() { continue }

    // `State.rules` lets the office change only the sections of a room that exists.
    if not state.rooms.has(other.0) { panic("rooms are never removed") }
    _ = state.sections.update(other, it => it.release(pupils))
  }
}
