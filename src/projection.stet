// Works out how the rest of the week will go, from what the proctors have recorded so far. Nothing
// here is stored, since a paused or overdue room slips with every minute.
import ./removal { LastSat, PupilTrace, RoomTrace }
import ./section { Section, allowance }
import ./state { ExtraPercent, SectionKey, State }

// A gap that's shorter than this leaves no time to hand anything over.
pub const shortest_break = 2m

const longest_overrun = 15m

// When a room's last break ends.
pub const end_of_time = Moment.from_seconds(576_460_752_303)

pub data Span { from: Moment, until: Moment }

// `starts` has only the sections that haven't started, and neither it nor `ends` has one that's
// skipped.
pub type Projection {
  pub readonly now: Moment,
  pub readonly starts: Map<SectionKey, Moment> = Map(),
  ends: Map<SectionKey, Moment> = Map(),
  rooms: Map<Text, RoomTrack> = Map(),
  pupils: Map<Text, PupilTrack> = Map(),
}

// A room as of the sections that have been placed so far. `gaps` ends before `quiet_from`, and
// `ready_at` is the soonest that it can start another section. `sittings` has each section's time,
// in which one that has already started is given as starting now. `started_through` is the latest
// planned start of those that no move opened, and nobody is due at a section that was planned for
// before it.
type RoomTrack {
  is_testing: Bool = false,
  started_through: Moment = Moment.epoch(),
  gaps: List<Span> = [],
  sittings: List<Span> = [],
  quiet_from: Moment,
  ready_at: Moment,
}

// A pupil's part in one section. `done` is when they finish, and `end` is when everyone has.
pub data Visit { room: Text, planned_start: Moment, done: Moment, end: Moment }

// `latest` is the section that the pupil is testing in, or else the last that they finished.
pub data Itinerary { latest: LastSat? = none, upcoming: List<Visit> = [] }

// `started_through` is like a room's, for the sections that the pupil has started.
type PupilTrack {
  extra_percent: ExtraPercent,
  started_through: Moment = Moment.epoch(),
  ready_at: Moment,
  itinerary: Itinerary = Itinerary {},
}

// Someone who is past their time is expected to overrun by as much again. If they were always
// expected to finish at once, no deadline would look doubtful until it had passed.
fn time_to_finish(left: Duration) -> Duration {
  claim result > 0s

  if left > 0s { left } else { (-left).clamp(1ms, longest_overrun) }
}

pub fn project(state: State, now: Moment) -> Projection {
  var projection = Projection { now }, planned = List<(Moment, SectionKey)>()
  for room in state.rooms.all().keys() {
    projection.rooms[room] = RoomTrack { quiet_from: now, ready_at: now }
  }

  for row in state.pupils.all() {
    projection.pupils[row.key()] = PupilTrack {
      extra_percent: row.value().extra_percent,
      ready_at: now,
    }
  }

  for row in state.room_traces.all() { projection.place_room_trace(row.key(), row.value()) }
  for row in state.pupil_traces.all() { projection.place_pupil_trace(row.key(), row.value()) }
  for row in state.sections.all() {
    row.read(section => {
      if section.phase is :planned {
        planned.push((section.plan.start, row.key()))
      } else {
        projection.place_started(row.key(), section)
      }
    })
  }

  // In this order, everything that a section waits for has been placed before it.
  planned.sort()
  for (_, key) in planned {
    state.sections.read(key, section => projection.place_planned(key, section))
      else panic("it was just listed")
  }

  projection
}

fn Projection.room(self, id: Str) -> edit RoomTrack {
  @rooms.get(id) else panic("rooms are never removed")
}

fn Projection.pupil(self, id: Str) -> edit PupilTrack {
  @pupils.get(id) else panic("pupils are never removed")
}

// A trace is placed before any section.
fn Projection.place_room_trace(edit self, id: Str, trace: RoomTrace) {
  now = @now
  edit room = @room(id)
  room.started_through = trace.started_through
  room.ready_at = max(now, trace.kept_break.until(now))
  if trace.end is some(end) { room.sittings.push(Span { from: now, until: min(end, now) }) }
}

fn Projection.place_pupil_trace(edit self, id: Str, trace: PupilTrace) {
  now = @now
  edit pupil = @pupil(id)
  pupil.started_through = trace.started_through
  pupil.ready_at = max(now, trace.kept_break.until(now))
  pupil.itinerary.latest =
    trace.last.map(it => LastSat { ..it, done: min(it.done, now), end: min(it.end, now) })
}

fn Projection.place_started(edit self, key: SectionKey, section: Section) {
  now = @now
  var end = if section.phase is :finished(at) { min(at, now) } else { now }
  var finishes = List<(Str, Moment)>()
  for id, seat in section.seats {
    if seat is :expected | :absent | :released { continue }

    // This is `was_started_by`, without looking the seat up again.
    edit pupil = @pupil(id)
    if not section.guests.has(id) {
      pupil.started_through = max(pupil.started_through, section.plan.start)
    }

    paper = section.paper(id, now)
    done = match seat {
      // A paused section is expected to resume at once.
      :testing => now + time_to_finish(paper.time_left(pupil.extra_percent))
      :finished(at) => min(at, now)  // The machine's clock may have been set back.
      :expected | :absent | :released | :moved => continue
    }

    pupil.ready_at = max(pupil.ready_at, done + paper.rest())
    finishes.push((id, done))
    end = max(end, done)
  }

  for (id, done) in finishes {
    edit pupil = @pupil(id)
    if pupil.itinerary.latest is some(other) and other.done > done { continue }
    pupil.itinerary.latest = LastSat { room: key.0, done, end, is_gone: section.gone.has(id) }
  }

  edit room = @room(key.0)
  if section.was_started() {
    room.started_through = max(room.started_through, section.plan.start)
  }

  @book_room(key, section, now, end)
}

// A section starts when it's planned to, or once its room and all the pupils who are due at it have
// had their break. With nobody due, it's skipped.
fn Projection.place_planned(edit self, key: SectionKey, section: Section) {
  if section.plan.start < @room(key.0).started_through { return }

  var due = List<Str>(), start = section.plan.start, most_extra: ExtraPercent = 0
  for id, seat in section.seats {
    pupil = @pupil(id)
    if seat is :released or section.plan.start < pupil.started_through { continue }
    due.push(id)
    start = max(start, pupil.ready_at)
    most_extra = max(most_extra, pupil.extra_percent)
  }

  if due.is_empty() { return }

  edit room = @room(key.0)
  start = max(start, room.ready_at)
  if start - room.quiet_from >= shortest_break {
    room.gaps.push(Span { from: room.quiet_from, until: start })
  }

  end = start + allowance(section.plan.minutes, most_extra)
  for id in due {
    edit pupil = @pupil(id)
    done = start + allowance(section.plan.minutes, pupil.extra_percent)
    pupil.ready_at = done + section.plan.rest()
    pupil.itinerary.upcoming.push(Visit {
      room: key.0,
      planned_start: section.plan.start,
      done,
      end,
    })
  }

  @starts[key] = start

  // One that's overdue is still to come, so the pupils from before it haven't left yet.
  @book_room(key, section, max(start, @now + 1ms), end)
}

fn Projection.book_room(edit self, key: SectionKey, section: Section, start: Moment, end: Moment) {
  edit room = @room(key.0)
  room.sittings.push(Span { from: start, until: end })
  if section.phase.is_under_way() { room.is_testing = true }
  room.quiet_from = max(room.quiet_from, end)
  room.ready_at = max(room.ready_at, end + section.plan.rest())
  @ends[key] = end
}

pub fn Projection.is_testing_in(self, room: Str) -> Bool { @room(room).is_testing }

// Returns the room's breaks from now on, in order. The last one never ends.
pub fn Projection.breaks(self, room: Str) -> List<Span> {
  track = @room(room)
  track.gaps + [Span { from: track.quiet_from, until: end_of_time }]
}

// Returns the times of the room's sections, in order. One that has started is given as starting
// now.
pub fn Projection.sittings(self, room: Str) -> [Span] { @room(room).sittings }

// Returns when the room starts a section after the one that ends at `end`, or now if it already
// has.
pub fn Projection.next_start(self, room: Str, end: Moment) -> Moment {
  @room(room).sittings.first_where(it => it.until > end)?.from else end_of_time
}

// Returns when the section's last pupil finishes, or finished, or none if it's skipped.
pub fn Projection.end(self, key: SectionKey) -> Moment? { @ends.get(key) }

pub fn Projection.itinerary(self, pupil: Str) -> read Itinerary { @pupil(pupil).itinerary }
