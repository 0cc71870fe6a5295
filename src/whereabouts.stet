// Where each pupil is, and will be. Proctors record only what happens in a section, so between
// sections a pupil is taken to follow the timetable.
import json { Json }
import ./delivery { Recipient }
import ./projection { Projection, Span }
import ./section { Phase, Section }
import ./skipping { is_due_at, next_due }
import ./state { SectionKey, State }

// Pupils come to a room this long before their section's planned start. While it's testing another
// class, they stay in the room that they came from for as long as they can.
const gathering = 5m

// With nowhere else to be, they stay this long after its last pupil has finished, unless another
// section gets under way there.
const lingering = 15m

// Whether the pupil is due at that section, and it's time to gather for it.
spec fn is_called_to(state: State, key: SectionKey, pupil: Str, now: Moment) -> Bool {
  is_due_at(state, key, pupil)
    and state.sections.row(key) is some(section)
    and now >= section.plan.start - 5m
}

// Whether the pupil is sitting that section, has finished it and stayed while others haven't, or is
// called to it.
spec fn is_there_for(state: State, key: SectionKey, pupil: Str, now: Moment) -> Bool {
  state.sections.row(key) is some(section) and match section.seats.get(pupil) {
    some(:testing) => true
    some(:finished(_)) => section.phase is not :finished(_) and not section.gone.has(pupil)
    some(:expected) => is_called_to(state, key, pupil, now)
    some(:absent | :released | :moved) | none => false
  }
}

// Whether the pupil sat that section and stayed, and it ended less than 15 minutes ago.
spec fn has_just_sat(state: State, key: SectionKey, pupil: Str, now: Moment) -> Bool {
  state.sections.row(key) is some(section)
    and section.seats.get(pupil) is some(:finished(_))
    and not section.gone.has(pupil)
    and section.phase is :finished(end)
    and now - end < 15m
}

// The same, for a section of that room that has been removed.
spec fn has_just_sat_removed(state: State, room: Str, pupil: Str, now: Moment) -> Bool {
  state.pupil_trace(pupil).last is some(last)
    and last.room == room
    and not last.is_gone
    and now - last.end < 15m
}

spec fn is_free(state: State, pupil: Str) -> Bool {
  every key: SectionKey { not state.is_testing_at(key, pupil) }
}

// Whether that's the last section that the pupil finished, and they'd still be in its room if they
// had nowhere else to be.
spec fn could_stay_after(state: State, key: SectionKey, pupil: Str, now: Moment) -> Bool {
  state.sections.row(key) is some(section)
    and section.seats.get(pupil) is some(:finished(done))
    and not section.gone.has(pupil)
    and (every other: SectionKey {
      if other != key
          and state.sections.row(other) is some(it)
          and it.seats.get(pupil) is some(:finished(at)) {
        at < done
      }
    })
    and not (state.pupil_trace(pupil).last is some(last) and last.done >= done)
    and not is_stay_over(state, key.0, section.phase, now)
}

// The same, for a section of that room that has been removed.
spec fn could_stay_after_removed(state: State, room: Str, pupil: Str, now: Moment) -> Bool {
  state.pupil_trace(pupil).last is some(last)
    and last.room == room
    and not last.is_gone
    and (every other: SectionKey {
      if state.sections.row(other) is some(it) and it.seats.get(pupil) is some(:finished(at)) {
        at < last.done
      }
    })
    and not is_stay_over(state, room, :finished(last.end), now)
}

// Whether a section of that room in that phase has been finished for 15 minutes, or another has got
// under way there.
pub spec fn is_stay_over(state: State, room: Str, phase: Phase, now: Moment) -> Bool {
  phase is :finished(end) and (now - end >= 15m or has_tested_since(state, room, end))
}

pub spec fn has_tested_since(state: State, room: Str, end: Moment) -> Bool {
  state.has_anyone_testing(room)
    or state.room_trace(room).end is some(last) and last > end
    or any id: Text {
      state.sections.row((room, id)) is some(it) and it.phase is :finished(at) and at > end
    }
}

// Whether the pupil is called to that section, and is due at no other that's planned as early.
spec fn is_called_first_to(state: State, key: SectionKey, pupil: Str, now: Moment) -> Bool {
  is_called_to(state, key, pupil, now)
    and state.sections.row(key) is some(section)
    and every other: SectionKey {
      if other != key and is_due_at(state, other, pupil) and state.sections.row(other) is some(it) {
        it.plan.start > section.plan.start
      }
    }
}

// A pupil finished a section at `done`. `phase` is the section's, and `is_gone` means that it ran
// again once their stay was over.
data Finish { room: Text, done: Moment, phase: Phase, is_gone: Bool }

// Returns the room that the pupil is in now, if any. This needs no projection, so it's cheap.
pub fn room_of(state: State, pupil: Str, now: Moment) -> Text? {
  // However late they are for their next section, a pupil who is testing is where they're testing.
  claim if any key: SectionKey { state.is_testing_at(key, pupil) } {
    any key: SectionKey { state.is_testing_at(key, pupil) and result == key.0 }
  }

  // Nobody is taken to be in a room where they have no seat.
  claim if result is some(room) { state.has_seat_in(room, pupil) }

  // No test is interrupted for someone who is absent, or whose section there is over.
  claim if result is some(room) and state.has_anyone_testing(room) {
    any id: Text { is_there_for(state, (room, id), pupil, now) }
  }

  // Nobody waits for a section that they or its room have passed over.
  claim if result is some(room) {
    has_just_sat_removed(state, room, pupil, now) or any id: Text {
      is_there_for(state, (room, id), pupil, now) or has_just_sat(state, (room, id), pupil, now)
    }
  }

  // Passing one over doesn't lose a pupil who is called to another.
  claim if any key: SectionKey { is_called_to(state, key, pupil, now) } { result is not none }

  // No other class is interrupted for a pupil who could stay in the room that they came from.
  claim every key: SectionKey {
    if could_stay_after(state, key, pupil, now) and is_free(state, pupil) {
      result is some(room) and (room == key.0 or not state.has_anyone_testing(room))
    }
  }

  claim every from: Text {
    if could_stay_after_removed(state, from, pupil, now) and is_free(state, pupil) {
      result is some(room) and (room == from or not state.has_anyone_testing(room))
    }
  }

  // They don't stay behind once their next room is quiet.
  claim every key: SectionKey {
    if is_called_first_to(state, key, pupil, now)
        and not state.has_anyone_testing(key.0)
        and is_free(state, pupil) {
      result == key.0
    }
  }

  traced = state.pupil_trace(pupil).last.map(it => Finish {
    room: it.room,
    done: it.done,
    phase: :finished(it.end),
    is_gone: it.is_gone,
  })

  var last = copy traced
  for row in state.sections.all_with_key(it => it.pupil, pupil) {
    invariant every key: SectionKey {
      if state.is_testing_at(key, pupil) { _rest.rows_left().has(key) }
    }

    invariant every key: SectionKey {
      if state.sections.row(key) is some(it)
          and it.seats.get(pupil) is some(:finished(at))
          and not _rest.rows_left().has(key) {
        last is some(finish) and finish.done >= at
      }
    }

    invariant if traced is some(it) { last is some(finish) and finish.done >= it.done }
    invariant last == traced
      or last is some(finish) and any id: Text {
        state.sections.row((finish.room, id)) is some(it)
          and it.seats.get(pupil) == some(:finished(finish.done))
          and it.phase == finish.phase
          and it.gone.has(pupil) == finish.is_gone
      }

    room = row.key().0
    prove state.sections.row((room, row.key().1)) is some(section) and section.seats.has(pupil)
    (seat, phase, is_gone) =
      row.read(section => (section.seats.get(pupil), section.phase, section.gone.has(pupil)))
    match seat else panic("the index lists only those with a seat") {
      :testing => return room
      :finished(at) => if not (last is some(finish) and finish.done > at) {
        last = Finish { room, done: at, phase, is_gone }
      }
      :expected | :absent | :released | :moved => {}
    }
  }

  came_from: Text? = if last is some(finish)
      and not finish.is_gone
      and can_linger(state, finish.room, finish.phase, now) {
    finish.room
  } else {
    none
  }

  (start, (next, _)) = next_due(state, pupil) else return came_from
  if now < start - gathering { return came_from }
  if came_from is not none and state.is_testing_in(next) { came_from } else { next }
}

// Whether a pupil who has finished a section that's now in this phase may still be in its room.
fn can_linger(state: State, room: Str, phase: Phase, now: Moment) -> Bool {
  claim result == not is_stay_over(state, room, phase, now)

  :finished(end) = phase else return true
  now - end < lingering and not has_moved_on(state, room, end)
}

// Call this before a section runs again, since it then no longer shows that its class had left.
pub fn end_stays(state: State, room: Str, edit section: Section, now: Moment) {
  if not can_linger(state, room, section.phase, now) { section.see_off() }
}

// Whether the room has had another section under way since the one that finished at `end`.
fn has_moved_on(state: State, room: Str, end: Moment) -> Bool {
  claim result == has_tested_since(state, room, end)

  if state.is_testing_in(room) { return true }
  for row in state.sections.all().under(room) {
    if row.read(section => section.phase is :finished(at) and at > end) {
      prove state.sections.row((room, row.key().1)) is some(it)
        and it.phase is :finished(at)
        and at > end
      return true
    }
  }

  state.room_trace(room).end is some(last) and last > end
}

pub spec fn is_in(state: State, recipient: Recipient, room: Str, now: Moment) -> Bool {
  match recipient {
    :room(id) => id == room
    :pupil(id) => room_of(state, id, now) == room
  }
}

pub data Stay is Json { room: Text, from: Moment, until: Moment }

// Returns where the pupil is projected to be from now on, in order.
pub fn stays(week: Projection, pupil: Str) -> List<Stay> {
  itinerary = week.itinerary(pupil)
  var found = List<Stay>(), free_at = week.now
  if itinerary.latest is some(visit) and not visit.is_gone {
    found.push(Stay {
      room: visit.room,
      from: week.now,
      until: gone_by(week, visit.room, visit.end),
    })

    free_at = max(free_at, visit.done)
  }

  for visit in itinerary.upcoming {
    var from = max(visit.planned_start - gathering, free_at)
    if found.pop() is some(previous) {
      found.push(Stay { ..previous, until: min(previous.until, from) })

      // While each class that's ahead of them tests, they linger in the previous room if they can.
      for ahead in week.sittings(visit.room) {
        if ahead.until >= visit.end { break }
        held = Span { from: max(ahead.from, from), until: min(ahead.until, previous.until) }
        if held.from >= held.until { continue }
        found.push(Stay { room: visit.room, from, until: held.from })
        found.push(Stay { room: previous.room, from: held.from, until: held.until })
        from = held.until
      }
    }

    found.push(Stay { room: visit.room, from, until: gone_by(week, visit.room, visit.end) })
    free_at = visit.done
  }

  found.retain(stay => stay.from < stay.until)
  joined(found)
}

// Returns when a pupil with nowhere else to be leaves the room, after a section that ends at `end`.
fn gone_by(week: Projection, room: Str, end: Moment) -> Moment {
  min(end + lingering, week.next_start(room, end))
}

// Makes one stay of those that follow on in the same room, so that a break isn't cut in two.
fn joined(take pieces: List<Stay>) -> List<Stay> {
  var whole = List<Stay>()
  for piece in take pieces {
    if edit whole.last() is some(previous)
        and previous.room == piece.room
        and previous.until == piece.from {
      previous.until = piece.until
    } else {
      whole.push(piece)
    }
  }

  whole
}
