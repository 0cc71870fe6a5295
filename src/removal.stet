// What's left of sections once they're removed. One that has run goes on placing its pupils,
// keeping its break and passing over earlier ones. Only the latest of each of those counts, so a
// room or a pupil has one trace, however many of their sections are removed.
import ./section { BreakMinutes, Section }
import ./skipping { is_due_at }
import ./state { SectionKey, State }
import ./whereabouts { has_tested_since }

pub data KeptBreak { from: Moment = Moment.epoch(), minutes: BreakMinutes = 0 }

// The machine's clock may have been set back since it began.
pub fn KeptBreak.until(self, now: Moment) -> Moment { min(@from, now) + 1m * @minutes }

fn KeptBreak.or_later(self, other: KeptBreak) -> KeptBreak {
  if @from + 1m * @minutes > other.from + 1m * other.minutes { self } else { other }
}

// `started_through` is the latest planned start of those that the room had started, and `end` is
// when the last of them finished.
pub data RoomTrace {
  started_through: Moment = Moment.epoch(),
  kept_break: KeptBreak = KeptBreak {},
  end: Moment? = none,
}

// The pupil finished at `done`, and everyone had by `end`. `is_gone` means that the section ran
// again once their stay was over.
pub data LastSat { room: Text, done: Moment, end: Moment, is_gone: Bool }

pub data PupilTrace {
  started_through: Moment = Moment.epoch(),
  kept_break: KeptBreak = KeptBreak {},
  last: LastSat? = none,
}

fn RoomTrace.add(edit self, section: Section) {
  if section.was_started() { @started_through = max(@started_through, section.plan.start) }

  :finished(end) = section.phase else return
  @kept_break = @kept_break.or_later(KeptBreak { from: end, minutes: section.plan.break_minutes })
  @end = max(@end else end, end)
}

fn PupilTrace.add(edit self, room: Str, section: Section, pupil: Str) {
  if section.was_started_by(pupil) { @started_through = max(@started_through, section.plan.start) }

  (some(:finished(done)), :finished(end)) = (section.seats.get(pupil), section.phase) else return
  minutes = section.paper(pupil, done).break_minutes
  @kept_break = @kept_break.or_later(KeptBreak { from: done, minutes })
  if @last is some(other) and other.done > done { return }
  @last = LastSat { room, done, end, is_gone: section.gone.has(pupil) }
}

pub fn remove_section(edit state: State, key: SectionKey) {
  // It makes no difference to who is due at any other.
  claim every other: SectionKey {
    every pupil: Text {
      is_due_at(state, other, pupil) == (other != key and is_due_at(old state, other, pupil))
    }
  }

  // Nor to whether a room has moved on from a class that finished there.
  claim if not ((old state).sections.row(key) is some(it) and it.phase.is_under_way()) {
    every room: Text {
      every end: Moment {
        has_tested_since(state, room, end) == has_tested_since(old state, room, end)
      }
    }
  }

  removed = state.sections.get(key) else return
  state.sections.remove(key)
  if removed.phase is not :planned {
    var trace = state.room_trace(key.0)
    trace.add(removed)
    state.room_traces.put(key.0, trace)
  }

  for pupil, seat in removed.seats {
    invariant every it: Text {
      was = (old state).pupil_trace(it).started_through
      state.pupil_trace(it).started_through
        == if removed.was_started_by(it) and not _rest.has(it) {
          max(was, removed.plan.start)
        } else {
          was
        }
    }

    if seat is :expected | :absent | :released { continue }
    var trace = state.pupil_trace(pupil)
    trace.add(key.0, removed, pupil)
    state.pupil_traces.put(pupil, trace)
  }
}
