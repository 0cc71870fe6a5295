// Runs generated days through the whole server, beside proctors who keep a stopwatch for each
// pupil.
import json
import server/scenarios { Reply }
import ./sample { Few, PupilId, RoomId }
import ./scenes { School, refusal, set_clock, with_school }

// A number picks one of the sections.
type Action =
  | start(RoomId, absent: PupilId?)
  | seat(PupilId, Few)
  | reopen(PupilId, Few)
  | move(PupilId, RoomId)
  | finish(PupilId)
  | call_time(RoomId)
  | pause_or_resume(RoomId)
  | give_extra(PupilId)
  | crash

type Actions = List<Action> where it.size <= 24
type Status = absent | testing | finished | moved

// Its times are in minutes.
type Stopwatch { status: Status, minutes: Int, worked: Int = 0, is_late_or_moved: Bool = false }

type Sitting {
  room: RoomId,
  path: Text,
  minutes: Int,
  seats: Map<PupilId, Stopwatch> = Map(),
  is_paused: Bool = false,
}

fn Sitting.status_of(self, pupil: PupilId) -> Status? { @seats.get(pupil)?.status }
fn Sitting.is_under_way(self) -> Bool { @seats.any((_, it) => it.status is :testing) }

// `now` is in minutes after 09:00.
type Day { school: School, now: Int = 0, sittings: List<Sitting> = [], extra: Map<PupilId, Int> }

fn Day.clock(self) -> Text { "{(9 + @now / 60).zero_pad(2)}:{(@now % 60).zero_pad(2)}" }

fn Day.under_way_in(self, room: RoomId) -> Size? {
  @sittings.find_where(it => it.room == room and it.is_under_way())
}

fn Day.testing_in(self, pupil: PupilId) -> Size? {
  @sittings.find_where(it => it.status_of(pupil) is some(:testing))
}

fn Day.watch(self, at: Size, pupil: PupilId) -> edit Stopwatch {
  @sittings[at].seats.get(pupil) else panic("they have a seat")
}

fn outcome(reply: Reply) -> Text {
  if reply.status() < 300 { "done" } else { refusal(reply) }
}

fn Day.start(edit self, room: RoomId, absent: PupilId?) {
  if @under_way_in(room) is not none { return }
  n = @sittings.size
  var sitting = Sitting { room, path: "{room.name}/s{n}", minutes: 20 + n }

  // Cy has no seat in the lab, so that he can join its sections.
  for pupil in PupilId.all.filter(it => room is :gym or it is not :cy) {
    status: Status = if absent == pupil or @testing_in(pupil) is not none {
      :absent
    } else {
      :testing
    }

    sitting.seats[pupil] = Stopwatch { status, minutes: sitting.minutes }
  }

  @school.plan(sitting.path, @clock(), sitting.minutes, sitting.seats.map((it, _) => it.name))
  away =
    sitting.seats.keys().filter(it => sitting.status_of(it) is some(:absent)).map(it => it.name)
  expect @school.record(sitting.path, "start", json.object().put("absent", away).finish()).status()
    == 204
  @sittings.push(sitting)
}

// Seats or reopens the pupil, in one of the sections where they have that status.
fn Day.admit(edit self, event: Str, status: Status, pupil: PupilId, n: Few) {
  choices = @sittings.filter(it => it.status_of(pupil) == status)
  if choices.is_empty() { return }
  at = @sittings.find_where(it => it.path == choices[n % choices.size].path)
    else panic("it's there")
  expected = if @under_way_in(@sittings[at].room) is some(other) and other != at {
    "409 room_busy"
  } else if @testing_in(pupil) is not none {
    "409 pupil_busy"
  } else {
    "done"
  }

  expect outcome(@school.record_for(@sittings[at].path, event, [pupil.name])) == expected
  if expected != "done" { return }
  edit watch = @watch(at, pupil)
  watch.status = :testing
  if status is :absent { watch.is_late_or_moved = true }
}

fn Day.move(edit self, pupil: PupilId, room: RoomId) {
  from = @testing_in(pupil) else return
  reply = @school.try_move(@sittings[from].path, [pupil.name], room.name)
  if @under_way_in(room) is some(at)
      and @sittings[at].status_of(pupil) is not (none | some(:moved)) {
    expect outcome(reply) == "409 already_seated"
    return
  }

  path = "{room.name}/{reply.text_at("section")}"
  to = @under_way_in(room) else @sittings.size
  if to == @sittings.size {
    @sittings.push(Sitting { room, path, minutes: @sittings[from].minutes })
  }

  expect @sittings[to].path == path
  carried = Stopwatch { ..@watch(from, pupil), is_late_or_moved: true }
  @sittings[to].seats[pupil] = carried
  @watch(from, pupil).status = :moved
}

fn Day.call_time(edit self, room: RoomId) {
  at = @under_way_in(room) else return
  done = @sittings[at].seats.keys().filter(pupil => {
    watch = @watch(at, pupil)
    watch.status is :testing and not watch.is_late_or_moved and not @extra.has(pupil)
  })

  expect outcome(@school.record(@sittings[at].path, "finish", `{"who":"standard_time"}`))
    == if done.is_empty() { "409 not_testing" } else { "done" }
  for pupil in done { @watch(at, pupil).status = :finished }
}

fn Day.act(edit self, action: Action) {
  match action {
    :start(room, absent) => @start(room, absent)
    :seat(pupil, n) => @admit("seat", :absent, pupil, n)
    :reopen(pupil, n) => @admit("reopen", :finished, pupil, n)
    :move(pupil, room) => @move(pupil, room)
    :finish(pupil) => if @testing_in(pupil) is some(at) {
      form = "\{\"who\":\{\"pupils\":[\"{pupil.name}\"]}}"
      expect @school.record(@sittings[at].path, "finish", form).status() == 204
      @watch(at, pupil).status = :finished
    }
    :call_time(room) => @call_time(room)
    :pause_or_resume(room) => if @under_way_in(room) is some(at) {
      event = if @sittings[at].is_paused { "resume" } else { "pause" }
      expect @school.record(@sittings[at].path, event).status() == 204
      @sittings[at].is_paused = not @sittings[at].is_paused
    }
    :give_extra(pupil) => {
      expect @school.office.put("/pupils/{pupil.name}", `{"name":"A pupil","extra_percent":25}`)
          .status()
        == 200
      @extra[pupil] = 25
    }
    :crash => {
      scenarios.power_loss()
      scenarios.start([])
    }
  }
}

fn Day.wait(edit self, minutes: Int) {
  @now += minutes
  set_clock(@clock())
  for edit sitting in @sittings {
    if not sitting.is_under_way() { sitting.is_paused = false }
    for _, edit watch in sitting.seats {
      if watch.status is :testing | :finished and not sitting.is_paused { watch.worked += minutes }
    }
  }
}

fn Day.compare(self) {
  for sitting in @sittings {
    shown = sitting.seats.map((pupil, watch) => {
      left = watch.minutes * 60 * (100 + (@extra.get(pupil) else 0)) / 100 - watch.worked * 60
      "{pupil.name} {watch.status.name}" + if watch.status is :testing { " {left}" } else { "" }
    })

    expect @school.seats(sitting.path) == shown.join(", ")
  }

  for room in RoomId.all {
    is_offered_lunch =
      @school.proctor(room.name).get("/rooms/{room.name}/bundle").int_at("ready") > 0
    expect is_offered_lunch == (@under_way_in(room) is none)
  }

  for pupil in PupilId.all {
    if @testing_in(pupil) is some(at) {
      expect @school.room_of(pupil.name) == @sittings[at].room.name
    }
  }
}

test "on any day, each pupil has the time that their stopwatch shows, and isn't disturbed" (
  actions: Actions,
) with scenarios {
  set_time_limit(5m)
  with_school(school => {
    _ = school.send("Lunch", "12:00", `"rooms":["gym","lab"]`)
    var day = Day { school, extra: Map.of_pairs([(PupilId.bo, 50)]) }
    set_clock("09:00")
    opening: List<Action> = [:start(:gym, some(:cy))]
    for action in opening + actions {
      day.act(action)
      day.wait(3)
      day.compare()
    }
  })
}
