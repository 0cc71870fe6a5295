// The routes that show how the day is projected to go.
import error
import json { Json }
import server/http { Request, SignedIn }
import server/verbs { Verbs }
import ./access { Office }
import ./names { Id }
import ./projection { Projection, end_of_time }
import ./section { Phase, Plan, Seat, Section }
import ./state { Pupil, SectionKey, State, database }
import ./whereabouts { Stay }

pub fn add_routes(edit router: http.Router<Text>) {
  router.read("GET /rooms/:room", show_room)
  router.read("GET /pupils/:pupil", show_pupil)
}

table phase_word(phase: Phase) -> Str {
  :planned     => "planned"
  :running(_)  => "running"
  :paused(_)   => "paused"
  :finished(_) => "finished"
}

table seat_word(seat: Seat) -> Str {
  :expected    => "expected"
  :testing     => "testing"
  :finished(_) => "finished"
  :absent      => "absent"
  :released    => "expected"
  :moved       => "moved"
}

// Only a pupil who is testing has `seconds_left`.
data SeatView is Json {
  pupil: Text,
  name: Text,
  extra_percent: Int,
  status: Text,
  seconds_left: Int?,
}

fn nearest_second(time: Duration) -> Int { (time + 500ms).round_down(1s).seconds() }

expect [1499ms, 1500ms, 499ms, -499ms, -501ms, -1499ms].map(it => nearest_second(it))
  == [1, 2, 0, 0, -1, -1]

// A section has a `projected_start` until it starts. Once it has finished, `end` is when it did.
// One that's skipped has neither.
data SectionView is Json {
  id: Text,
  title: Text,
  status: Text,
  planned_start: Moment,
  minutes: Int,
  break_minutes: Int,
  projected_start: Moment?,
  end: Moment?,
  seats: List<SeatView>,
}

data BreakView is Json { from: Moment, until: Moment? }

data RoomTimetable is Json {
  is_testing: Bool,
  sections: List<SectionView>,
  breaks: List<BreakView>,
}

fn section_view(state: State, week: Projection, key: SectionKey, section: Section) -> SectionView {
  seats = section.seats.map((pupil, seat) => {
    Pupil { name, extra_percent, .. } = state.pupil(pupil)
    seconds_left: Int? = if seat is :testing {
      nearest_second(section.paper(pupil, week.now).time_left(extra_percent))
    } else {
      none
    }

    SeatView { pupil, name, extra_percent, status: seat_word(seat), seconds_left }
  })

  Plan { title, start, minutes, break_minutes } = section.plan
  end = week.end(key)
  SectionView {
    id: key.1,
    title,
    status: if end is none { "skipped" } else { phase_word(section.phase) },
    planned_start: start,
    minutes,
    break_minutes,
    projected_start: week.starts.get(key),
    end,
    seats,
  }
}

fn show_room(caller: SignedIn<Text>, request: Request, room: Id) -> RoomTimetable {
  now = Clock.now()
  database.read(request, state => {
    _ = access.room(state, caller.id, caller.role, room)
    week = projection.project(state, now)
    sections =
      state.sections.all().under(room).map(row => section_view(state, week, row.key(), row.value()))
    RoomTimetable {
      is_testing: state.is_testing_in(room),
      sections: sections.sorted_by(section => section.planned_start),
      breaks: week.breaks(room).map(gap => BreakView {
        from: gap.from,
        until: if gap.until == end_of_time { none } else { gap.until },
      }),
    }
  })
}

data PupilTimetable is Json { name: Text, room: Text?, is_testing: Bool, stays: List<Stay> }

fn show_pupil(_: Office, request: Request, pupil: Id) -> PupilTimetable {
  now = Clock.now()
  database.read(request, state => {
    PupilTimetable {
      name: error.found(state.pupils.get(pupil)).name,
      room: whereabouts.room_of(state, pupil, now),
      is_testing: state.is_pupil_testing(pupil),
      stays: whereabouts.stays(projection.project(state, now), pupil),
    }
  })
}
