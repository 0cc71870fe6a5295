// Where each pupil is, and will be. Proctors record only starts, pauses and finishes, so between
// sections a pupil is taken to follow the timetable.
import json { Json }
import ./projection { Projection }
import ./section { Minutes, Phase, Seat }
import ./state { SectionKey, State }

// Pupils come to a room this long before their section's planned start, even if the room is late.
const gathering = 5m

// With nowhere else to be, they stay this long after its last pupil has finished.
const lingering = 15m

// What matters of a section to one of its pupils.
type Visit { key: SectionKey, seat: Seat, phase: Phase, planned_start: Moment, minutes: Minutes }

// `latest` is the section that the pupil is testing in, or else the last that they finished.
type Itinerary { latest: Visit?, upcoming: List<Visit> }

fn itinerary(state: State, pupil: Str) -> Itinerary {
  var testing: Visit? = none, finished = List<(Moment, Visit)>(), upcoming = List<Visit>()
  for row in state.sections.all_with_key(it => it.pupil, pupil) {
    section = row.value()
    seat = section.seats.get(pupil) else panic("the index lists only those with a seat")
    visit = Visit {
      key: row.key(),
      seat,
      phase: section.phase,
      planned_start: section.plan.start,
      minutes: section.plan.minutes,
    }

    match seat {
      :expected => upcoming.push(visit)
      :testing => testing = visit
      :finished(at) => finished.push((at, visit))
      :absent => {}
    }
  }

  upcoming.sort_by(visit => visit.planned_start)
  Itinerary {
    latest: testing else finished.max_by(((at, _)) => at).map(((_, visit)) => visit),
    upcoming,
  }
}

// Returns the room that the pupil is in now, if any.
pub fn room_of(state: State, pupil: Str, now: Moment) -> Text? {
  Itinerary { latest, upcoming } = itinerary(state, pupil)
  if latest is some(visit) and visit.seat is :testing { return visit.key.0 }
  if upcoming.first() is some(next) and now >= next.planned_start - gathering { return next.key.0 }

  last = try latest
  if last.phase is :finished(at) and now - at >= lingering { none } else { last.key.0 }
}

pub data Stay is Json { room: Text, from: Moment, until: Moment }

// Returns where the pupil is projected to be from now on, in order.
pub fn stays(state: State, week: Projection, pupil: Str) -> List<Stay> {
  Itinerary { latest, upcoming } = itinerary(state, pupil)
  extra_percent = state.pupil(pupil).extra_percent
  var visits = upcoming
  if latest is some(visit) { visits.insert(0, visit) }

  var found = List<Stay>(), free_at = week.now
  for visit in visits {
    from = if visit.seat is :expected {
      max(visit.planned_start - gathering, free_at)
    } else {
      week.now
    }

    if edit found.last() is some(previous) { previous.until = min(previous.until, from) }
    found.push(Stay { room: visit.key.0, from, until: week.end(visit.key) + lingering })
    if visit.seat is :expected | :testing {
      free_at =
        week.time_up(visit.key, visit.phase, projection.allowance(visit.minutes, extra_percent))
    }
  }

  joined(found.filter(stay => stay.from < stay.until))
}

// Makes one stay of those that follow on in the same room, so that a break isn't cut in two.
fn joined(pieces: [Stay]) -> List<Stay> {
  var whole = List<Stay>()
  for piece in pieces {
    if edit whole.last() is some(previous)
        and previous.room == piece.room
        and previous.until == piece.from {
      previous.until = piece.until
    } else {
      whole.push(piece)
    }
  }

  whole
}
