import server/scenarios
import ./sample { Event, Plans, PupilId, minute, plan, record }
import ./scenes { School, set_clock, wait_until, with_school }

const math: SectionKey = ("gym", "math")
const art: SectionKey = ("gym", "art")
const physics: SectionKey = ("lab", "physics")

fn stay(room: Str, from: Int, until: Int) -> Stay {
  Stay { room, from: minute(from), until: minute(until) }
}

test "a pupil moves on to their next room, while one with extra time stays behind" {
  var state = sample.school()
  plan(edit state, math, 0, 60, ["ann", "bo"])
  plan(edit state, physics, 75, 30, ["ann"])
  week = projection.project(state, minute(-30))
  expect stays(week, "ann") == [stay("gym", -5, 70), stay("lab", 70, 120)]
  expect stays(week, "bo") == [stay("gym", -5, 105)]
  expect stays(week, "cy") == []

  expect room_of(state, "ann", minute(-6)) is none
  expect room_of(state, "ann", minute(-5)) == "gym"
  record(edit state, math, section => section.start([], minute(0)))
  expect room_of(state, "ann", minute(80)) == "gym"  // She's due in the lab, but is still testing.

  record(edit state, math, section => section.finish(["ann"], minute(60)))
  expect room_of(state, "ann", minute(69)) == "gym"
  expect room_of(state, "ann", minute(70)) == "lab"

  record(edit state, math, section => section.finish(["bo"], minute(90)))
  expect room_of(state, "bo", minute(104)) == "gym"
  expect room_of(state, "bo", minute(105)) is none
}

test "an absent pupil isn't in the room" {
  var state = sample.school()
  plan(edit state, math, 0, 60, ["ann", "bo"])
  record(edit state, math, section => section.start(["bo"], minute(0)))
  expect room_of(state, "bo", minute(1)) is none
}

test "a pupil leaves when their room starts another section, and doesn't come back after it" {
  var state = sample.school()
  plan(edit state, math, 0, 60, ["ann"])
  plan(edit state, art, 65, 5, ["cy"])
  expect stays(projection.project(state, minute(0)), "ann") == [stay("gym", 0, 65)]

  record(edit state, math, section => section.start([], minute(0)))
  record(edit state, math, section => section.finish(["ann"], minute(60)))
  expect room_of(state, "ann", minute(67)) == "gym"  // Art is late.
  expect stays(projection.project(state, minute(67)), "ann").map(it => it.from) == [minute(67)]

  record(edit state, art, section => section.start([], minute(67)))
  expect room_of(state, "ann", minute(67)) is none
  record(edit state, art, section => section.finish(["cy"], minute(72)))
  expect room_of(state, "ann", minute(72)) is none
  expect stays(projection.project(state, minute(72)), "ann") == []
}

test "a pupil is in their next room between the classes that are ahead of them" {
  var state = sample.school()
  plan(edit state, math, 0, 60, ["ann"])
  plan(edit state, physics, 0, 63, ["cy"], break_minutes: 3)
  plan(edit state, ("lab", "chemistry"), 60, 5, ["cy"])
  plan(edit state, ("lab", "art"), 65, 30, ["ann"])
  expect stays(projection.project(state, minute(0)), "ann")
    == [stay("gym", 0, 63), stay("lab", 63, 66), stay("gym", 66, 71), stay("lab", 71, 116)]
}

test "a pupil's stays begin where they are now, and never overlap" (
  plans: Plans,
  events: List<Event>,
  pupil: PupilId,
) {
  (state, now) = sample.morning(plans, events)
  found = stays(projection.project(state, now), pupil.name)
  expect found.first_where(it => it.from <= now)?.room == room_of(state, pupil.name, now)
  for n in 1..found.size { expect found[n - 1].until <= found[n].from }
}

// A caretaker who watches the doors, and never lets anyone back in unless they're to test.
// `staying` has the section that each pupil last tested in, until they leave its room.
type Caretaker { staying: Map<Text, SectionKey> = Map(), begun: Set<SectionKey> = Set() }

fn Caretaker.look(edit self, state: State, now: Moment) {
  for (key, section) in state.sections.all().to_list() {
    if section.phase is :planned { continue }
    if section.phase.is_under_way() or not @begun.has(key) {
      @staying.retain((_, it) => it == key or it.0 != key.0)
    }

    @begun.add(key)
    for pupil, seat in section.seats {
      if seat is :testing { @staying[pupil] = key }
    }

    if section.phase is :finished(end) and now - end >= 15m {
      @staying.retain((_, it) => it != key)
    }
  }
}

// Leaves out the sections that haven't started, so that nobody is called to one.
fn with_nothing_to_come(take state: State) -> State {
  for (key, section) in state.sections.all().to_list() {
    if section.phase is :planned { state.sections.remove(key) }
  }

  state
}

test "a pupil stays until their stay is over, and comes back only to test" (
  plans: Plans,
  events: List<Event>,
) {
  (planned, start) = sample.morning(plans, [])
  var state = planned, now = start, caretaker = Caretaker {}

  // Few generated mornings would get as far as a finished section by themselves.
  opening: List<Event> = [:start(0, none)] + PupilId.all.map(it => Event.finish(0, it))
  for step, event in opening + events {
    now += max(event.length(), 1ms)  // Requests are recorded one after another.
    event.happen(edit state, state.sections.all().keys(), step, now)
    caretaker.look(state, now)

    so_far = with_nothing_to_come(copy state)
    week = projection.project(so_far, now)
    for pupil in PupilId.all {
      seen_in = caretaker.staying.get(pupil.name)?.0
      expect room_of(so_far, pupil.name, now) == seen_in
      expect stays(week, pupil.name).first()?.room == seen_in
    }
  }
}

// It's 10:02. Ann finished in the gym at 10:00 and is due in the lab, where Cy tests until 11:30.
fn lab_running_late(school: School) {
  school.plan("gym/math", "09:00", 60, ["ann"])
  school.plan("lab/physics", "09:00", 150, ["cy"])
  school.plan("lab/art", "10:05", 30, ["ann"])
  school.start("gym/math")
  school.start("lab/physics")
  wait_until("10:00")
  school.finish("gym/math")
  wait_until("10:02")
}

test "a pupil stays where they were while their next room tests another class" with scenarios {
  with_school(school => {
    lab_running_late(school)
    ann = school.office.get("/pupils/ann")
    expect ann.text_at("room") == "gym" and ann.text_at("stays.0.room") == "gym"
    expect ann.text_at("stays.0.until").starts_with("2027-03-01T10:15")
    expect ann.text_at("stays.1.room") == "lab"
      and ann.text_at("stays.1.from") == ann.text_at("stays.0.until")

    expect school.outlook(school.send("Bus", "10:30", `"pupils":["ann"]`)) == (some("10:02"), false)
    _ = school.send("Come now", "10:30", `"pupils":["ann"],"is_emergency":true`)
    expect school.deliver("lab") == []
    expect school.deliver("gym") == ["Ann: Come now", "Ann: Bus"]

    wait_until("10:16")
    expect school.room_of("ann") == "lab"
  })
}

test "a pupil who is kept waiting moves on as soon as their next room finishes" with scenarios {
  with_school(school => {
    lab_running_late(school)
    wait_until("10:08")
    expect school.room_of("ann") == "gym"
    school.finish("lab/physics")
    expect school.room_of("ann") == "lab"
    expect school.office.get("/pupils/ann").text_at("stays.0.room") == "lab"
  })
}

// Math is for Ann and Cy, who is absent. It finishes at 10:00.
fn math_without_cy(school: School) {
  school.plan("gym/math", "09:00", 60, ["ann", "cy"])
  set_clock("09:00")
  expect school.record("gym/math", "start", `{"absent":["cy"]}`).status() == 204
  set_clock("10:00")
  school.finish("gym/math")
}

fn seat_cy(school: School, time: Str) {
  set_clock(time)
  expect school.record_for("gym/math", "seat", ["cy"]).status() == 204
}

test "a make-up doesn't bring back a class that has left" with scenarios {
  with_school(school => {
    math_without_cy(school)
    set_clock("10:20")
    id = school.send("Come now", "12:00", `"pupils":["ann"],"is_emergency":true`)
    expect school.outlook(id) == (none, true)

    seat_cy(school, "10:25")
    scenarios.start([])
    expect school.room_of("ann") is none and school.poll("gym", "ready") == 0
    expect school.outlook(id) == (none, true)

    set_clock("11:25")
    school.finish("gym/math")
    set_clock("11:26")
    expect school.room_of("cy") == "gym" and school.room_of("ann") is none
    expect school.outlook(id) == (none, true)
  })
}

test "a class that hasn't left yet stays through a make-up" with scenarios {
  with_school(school => {
    math_without_cy(school)
    seat_cy(school, "10:10")
    set_clock("10:20")
    id = school.send("Come now", "12:00", `"pupils":["ann"],"is_emergency":true`)
    expect school.room_of("ann") == "gym" and not school.outlook(id).1
    expect school.deliver("gym") == ["Ann: Come now"]
  })
}

test "once a room has moved on, a reopening brings back only the pupils that it names"
    with scenarios {
  with_school(school => {
    school.plan("gym/math", "09:00", 60, ["ann", "bo"])
    school.plan("gym/art", "10:02", 3, ["cy"])
    for (section, start, end) in [("gym/math", "09:00", "10:00"), ("gym/art", "10:02", "10:05")] {
      set_clock(start)
      school.start(section)
      set_clock(end)
      school.finish(section)
    }

    set_clock("10:06")
    expect school.record_for("gym/math", "reopen", ["bo"]).status() == 204
    expect ["ann", "bo", "cy"].map(it => school.room_of(it)) == [none, some("gym"), none]

    // Ann comes back when she's named, and then stays like anyone who finishes early.
    expect school.record_for("gym/math", "reopen", ["ann"]).status() == 204
    school.finish("gym/math", "standard_time")
    expect school.room_of("ann") == "gym"
  })
}
