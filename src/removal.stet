// What's left of sections once they're removed. One that has run goes on placing its pupils,
// keeping its break and passing over earlier ones that were planned before its removal. Only the
// latest of each of those counts, so a room or a pupil has one trace, however many of their
// sections are removed.
import ./names { Time }
import ./section { BreakMinutes, Section, only_releases }
import ./skipping { is_due_at, trace_passes_over }
import ./state { SectionKey, State }
import ./whereabouts { has_tested_since }

pub data KeptBreak { from: Moment = Moment.epoch(), minutes: BreakMinutes = 0 }

// The machine's clock may have been set back since it began.
pub fn KeptBreak.until(self, now: Moment) -> Moment { min(@from, now) + 1m * @minutes }

fn KeptBreak.or_later(self, other: KeptBreak) -> KeptBreak {
  if @from + 1m * @minutes > other.from + 1m * other.minutes { self } else { other }
}

// `started_through` is the latest planned start of those that the room had started, until
// `make_way` clears it. `end` is when the last of them finished.
pub data RoomTrace {
  started_through: Moment = Moment.epoch(),
  kept_break: KeptBreak = KeptBreak {},
  end: Moment? = none,
}

// The pupil finished at `done`, and everyone had by `end`. `is_gone` means that the section ran
// again once their stay was over.
pub data LastSat { room: Text, done: Moment, end: Moment, is_gone: Bool }

pub data PupilTrace {
  started_through: Moment = Moment.epoch(),
  kept_break: KeptBreak = KeptBreak {},
  last: LastSat? = none,
}

fn RoomTrace.add(edit self, section: Section) {
  if section.was_started() { @started_through = max(@started_through, section.plan.start) }

  :finished(end) = section.phase else return
  @kept_break = @kept_break.or_later(KeptBreak { from: end, minutes: section.plan.break_minutes })
  @end = max(@end else end, end)
}

fn PupilTrace.add(edit self, room: Str, section: Section, pupil: Str) {
  if section.was_started_by(pupil) { @started_through = max(@started_through, section.plan.start) }

  (some(:finished(done)), :finished(end)) = (section.seats.get(pupil), section.phase) else return
  minutes = section.paper(pupil, done).break_minutes
  @kept_break = @kept_break.or_later(KeptBreak { from: done, minutes })
  if @last is some(other) and other.done > done { return }
  @last = LastSat { room, done, end, is_gone: section.gone.has(pupil) }
}

// Makes sure that each pupil who is about to get a seat in that section has a trace, since memory
// may be full when it's removed. One who already has that seat in older data is left without, or
// planning it again would need room too.
pub fn reserve_traces(edit state: State, key: SectionKey, pupils: [Text]) {
  claim every pupil: Text { state.pupil_trace(pupil) == (old state).pupil_trace(pupil) }

  for pupil in pupils {
    if state.pupil_traces.has(pupil) { continue }
    is_seated = state.sections.read(key, it => it.seats.has(pupil)) else false
    if not is_seated { state.pupil_traces.put(pupil, PupilTrace {}) }
  }
}

pub fn remove_section(edit state: State, key: SectionKey) {
  // It makes no difference to who is due at any other.
  claim every other: SectionKey {
    every pupil: Text {
      is_due_at(state, other, pupil) == (other != key and is_due_at(old state, other, pupil))
    }
  }

  // Nor to whether a room has moved on from a class that finished there.
  claim if not ((old state).sections.row(key) is some(it) and it.phase.is_under_way()) {
    every room: Text {
      every end: Moment {
        has_tested_since(state, room, end) == has_tested_since(old state, room, end)
      }
    }
  }

  removed = state.sections.get(key) else return
  state.sections.remove(key)
  if removed.phase is not :planned {
    var trace = state.room_trace(key.0)
    trace.add(removed)
    state.room_traces.put(key.0, trace)
  }

  for pupil, seat in removed.seats {
    invariant every it: Text {
      was = (old state).pupil_trace(it).started_through
      state.pupil_trace(it).started_through
        == if removed.was_started_by(it) and not _rest.has(it) {
          max(was, removed.plan.start)
        } else {
          was
        }
    }

    if seat is :expected | :absent | :released { continue }
    var trace = state.pupil_trace(pupil)
    trace.add(key.0, removed, pupil)
    state.pupil_traces.put(pupil, trace)
  }
}

// Returns the pupils who are expected at that room's section, and whom a trace passes over.
fn passed_over(state: State, room: Str, section: Section) -> Set<Text> {
  claim every pupil: Text {
    result.has(pupil)
      == (section.seats.get(pupil) is some(:expected)
        and trace_passes_over(state, room, pupil, section.plan.start))
  }

  start = section.plan.start
  is_by_room = state.room_trace(room).started_through > start
  var pupils = Set<Text>()
  for pupil, seat in section.seats {
    if seat is :expected and (is_by_room or state.pupil_trace(pupil).started_through > start) {
      pupils.add(pupil)
    }
  }

  pupils
}

// Whether the section is as it was, but for released seats, and the same pupils are due at it.
spec fn keeps_section(before: State, after: State, key: SectionKey) -> Bool {
  match (before.sections.row(key), after.sections.row(key)) {
    (some(was), some(it)) => only_releases(was, it) and every pupil: Text {
      is_waited_for(before, key.0, was, pupil) == is_waited_for(after, key.0, it, pupil)
    }
    (was, it) => was is none and it is none
  }
}

spec fn is_waited_for(state: State, room: Str, section: Section, pupil: Str) -> Bool {
  opaque
  section.seats.get(pupil) is some(:expected)
    and not trace_passes_over(state, room, pupil, section.plan.start)
}

// Whether it would make no difference to that section if the traces had no starts.
spec fn needs_no_trace(state: State, key: SectionKey) -> Bool {
  opaque
  every pupil: Text {
    if state.sections.row(key) is some(it) and it.seats.get(pupil) is some(:expected) {
      not trace_passes_over(state, key.0, pupil, it.plan.start)
    }
  }
}

fn release_seats(edit state: State, keys: Set<SectionKey>) {
  claim every key: SectionKey { keeps_section(old state, state, key) }
  claim every key: SectionKey {
    if keys.has(key) { needs_no_trace(state, key) }
  }

  for key in keys {
    invariant every it: SectionKey { keeps_section(old state, state, it) }
    invariant every it: SectionKey {
      if keys.has(it) and not _rest.has(it) { needs_no_trace(state, it) }
    }

    pupils =
      state.sections.read(key, it => passed_over(state, key.0, it)) else panic("it was just listed")
    if pupils.is_empty() { continue }

    // `State.rules` lets the office change only the sections of a room that exists.
    if not state.rooms.has(key.0) { panic("rooms are never removed") }
    _ = state.sections.update(key, it => it.release(pupils))
  }
}

// Returns the sections in which any of those pupils has a seat.
fn sections_of(state: State, pupils: [Text]) -> Set<SectionKey> {
  claim every pupil in pupils {
    every key: SectionKey {
      if state.sections.row(key) is some(it) and it.seats.has(pupil) { result.has(key) }
    }
  }

  var keys = Set<SectionKey>()
  for pupil in pupils {
    keys.extend(state.sections.all_with_key(it => it.pupil, pupil).keys())
  }

  keys
}

fn clear_starts(edit state: State, pupils: [Text]) {
  claim every pupil: Text {
    state.pupil_trace(pupil).started_through
      == if pupils.has(pupil) {
        Moment.epoch()
      } else {
        (old state).pupil_trace(pupil).started_through
      }
  }

  for done, pupil in pupils {
    invariant every it: Text {
      state.pupil_trace(it).started_through
        == if pupils[..done].has(it) {
          Moment.epoch()
        } else {
          (old state).pupil_trace(it).started_through
        }
    }

    _ = state.pupil_traces.update(pupil, it => it.started_through = Moment.epoch())
  }
}

// Clears each start in those traces that would pass over a new plan. The seats that it has already
// passed over are released first, so they stay skipped. A removal can't do this, since it has to be
// small enough to work when memory is full.
pub fn make_way(edit state: State, room: Str, pupils: [Text], start: Time) {
  claim every pupil in pupils { not trace_passes_over(state, room, pupil, start) }
  claim every key: SectionKey { keeps_section(old state, state, key) }

  is_room_ahead = state.room_trace(room).started_through > start
  ahead = pupils.filter(pupil => state.pupil_trace(pupil).started_through > start)
  var keys = sections_of(state, ahead)
  if is_room_ahead { keys.extend(state.sections.all().under(room).keys()) }
  release_seats(edit state, keys)

  prove every key: SectionKey {
    every pupil: Text {
      if state.sections.row(key) is some(it)
          and it.seats.get(pupil) is some(:expected)
          and (ahead.has(pupil) or is_room_ahead and key.0 == room) {
        keys.has(key)
      }
    }
  }

  clear_starts(edit state, ahead)
  if is_room_ahead {
    _ = state.room_traces.update(room, it => it.started_through = Moment.epoch())
  }
}
