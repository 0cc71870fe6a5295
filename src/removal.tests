// The office removes a section that has finished.
import server/scenarios
import ./offers { offer_for }
import ./projection { project }
import ./sample { Event, Few, Planned, Plans, PupilId, RoomId }
import ./scenes { School, set_clock, with_school }
import ./sections
import ./skipping { next_due }
import ./whereabouts { room_of, stays }

test "a removed section's pupils stay in its room, and its break is kept" with scenarios {
  with_school(school => {
    school.plan("gym/math", "09:00", 60, ["ann", "bo"])
    school.plan("lab/quiz", "09:35", 10, ["ann"], break_minutes: 20)
    school.plan("lab/art", "09:50", 30, ["cy"])
    set_clock("09:00")
    school.start("gym/math")
    set_clock("09:30")
    expect school.record("gym/math", "finish", `{"who":{"pupils":["ann"]}}`).status() == 204
    school.run("lab/quiz", "09:35", "09:45")
    expect school.field("lab/art", "projected_start") == "10:05"

    set_clock("09:46")
    id = school.send("Come now", "10:20", `"pupils":["ann"],"is_emergency":true`)
    set_clock("09:47")
    school.remove("lab/quiz")
    for _ in 0..2 {
      expect school.lab.get("/rooms/lab").int_at("sections.size") == 1
      expect school.field("lab/art", "projected_start") == "10:05"
      expect school.room_of("ann") == "lab" and not school.outlook(id).1
      expect school.poll("lab", "ready") == 1 and school.poll("gym", "ready") == 0
      scenarios.power_loss()
      scenarios.start([])
    }

    set_clock("10:01")
    expect school.room_of("bo") == "gym" and school.room_of("ann") is none
    expect school.poll("lab", "ready") == 0 and school.poll("gym", "ready") == 0
    expect school.outlook(id).1
  })
}

test "removing a section doesn't bring back the class before it" with scenarios {
  with_school(school => {
    expect school.office.put("/pupils/ed", `{"name":"Ed"}`).status() == 200
    school.plan("gym/math", "09:00", 60, ["ann"])
    school.plan("gym/art", "10:02", 30, ["ed"])
    school.run("gym/math", "09:00", "10:00")
    school.run("gym/art", "10:02", "10:05")
    set_clock("10:06")
    school.remove("gym/art")

    set_clock("10:07")
    expect school.room_of("ann") is none and school.room_of("ed") == "gym"
    set_clock("10:21")
    expect school.room_of("ed") is none
  })
}

test "a removed section passes over an earlier one only if that was planned before its removal"
    with scenarios {
  with_school(school => {
    school.plan("gym/math", "09:30", 10, ["ann"])
    school.run("gym/math", "09:30", "09:40")
    (path, pupil) = each(("gym/art", "cy"), ("lab/art", "ann"))
    (start, status) = each(("09:29", "skipped"), ("09:30", "planned"))
    school.plan(path, start, 10, [pupil])
    school.remove("gym/math")
    expect school.field(path, "status") == status

    school.plan(path, start, 10, [pupil])
    expect school.field(path, "status") == "planned"
  })
}

test "a removed section's break is no longer than it was, if the clock is put back" with scenarios {
  with_school(school => {
    school.plan("gym/math", "09:00", 60, ["ann"], break_minutes: 20)
    school.plan("gym/art", "09:10", 30, ["cy"])
    school.run("gym/math", "11:00", "12:00")
    school.remove("gym/math")
    set_clock("10:00")
    expect school.field("gym/art", "projected_start") == "10:20"
  })
}

test "removing a finished section frees its id, and its place in the limits" with scenarios {
  with_school(school => {
    for n in 0..99 {
      school.plan("gym/s{n}", "12:00", 1, [if n < 49 { "ann" } else { "bo" }])
    }

    school.plan("gym/math", "09:00", 60, ["ann"])
    school.run("gym/math", "09:00", "10:00")
    school.remove("gym/math")
    expect school.office.delete("/rooms/gym/sections/math").status() == 404
    expect school.record_for("gym/math", "reopen", ["ann"]).status() == 404

    school.plan("gym/math", "11:00", 60, ["ann"])
    expect school.seats("gym/math") == "ann expected" and school.room_of("ann") == "gym"
  })
}

// A number picks one of the sections that are still listed.
type Step = record(Event) | plan(Planned) | run(Few) | remove(Few)

fn Step.events(self) -> List<Event> {
  match self {
    :record(event) => [event]
    :run(n) => [Event.start(n, none)] + PupilId.all.map(it => Event.finish(n, it))
    :plan(_) | :remove(_) => []
  }
}

// A forecast depends only on the stays, the breaks and which rooms are testing.
fn expect_same_week(kept: State, cleared: State, now: Moment) {
  (week, cleared_week) = (project(kept, now), project(cleared, now))
  expect cleared_week.starts == week.starts
  for room in RoomId.all.map(it => it.name) {
    expect cleared_week.breaks(room) == week.breaks(room)
    expect cleared_week.is_testing_in(room) == week.is_testing_in(room)
    expect offer_for(cleared, room, now) == offer_for(kept, room, now)
  }

  for pupil in PupilId.all.map(it => it.name) {
    expect room_of(cleared, pupil, now) == room_of(kept, pupil, now)
    expect stays(cleared_week, pupil) == stays(week, pupil)
  }
}

// Puts a new plan off until no removed section would pass it over, since only a kept one does that.
fn not_passed_over(drawn: Planned, kept: State, cleared: State) -> Planned {
  var planned = copy drawn
  for (key, it) in kept.sections.all().to_list() {
    is_shared = key.0 == drawn.room.name and it.was_started()
      or [drawn.first, drawn.second].any(pupil => it.was_started_by(pupil.name))
    if cleared.sections.has(key) or not is_shared { continue }
    while sample.minute(planned.start * 3) < it.plan.start { planned.start += 1 }
  }

  planned
}

test "a school that removes its finished sections has the same week as one that keeps them" (
  plans: Plans,
  steps: List<Step>,
) {
  (school, start) = sample.morning(plans, [])
  var kept = school, now = start, count = 0
  for pupil in PupilId.all { sample.send(edit kept, pupil.name, :pupil(pupil.name), 600) }
  var cleared = copy kept

  for step in steps {
    count += 1
    if step is :plan(drawn) {
      it = not_passed_over(drawn, kept, cleared)
      it.add_to(edit kept, "p{count}")
      it.add_to(edit cleared, "p{count}")
    }

    listed = cleared.sections.all().keys()
    if listed.is_empty() { continue }
    for event in step.events() {
      now += max(event.length(), 1ms)  // Requests are recorded one after another.
      event.happen(edit kept, listed, count, now)
      event.happen(edit cleared, listed, count, now)
    }

    finished = listed.filter(key => cleared.section(key).phase is :finished(_))
    if step is :remove(n) and not finished.is_empty() {
      remove_section(edit cleared, finished[n % finished.size])
    }

    for later in [0m, 14m, 15m] { expect_same_week(kept, cleared, now + later) }
  }
}

// A number picks one of the sections that haven't started, to be planned again as it is. A mistake
// is planned, run and removed, with nothing in between.
type Turn = step(Step) | plan_again(Few) | mistake(Planned)

// Writes down who is due whenever a section is planned, and crosses them off once a listed one has
// passed it over. Nothing else brings anyone back, and the clerk never hears of what's removed.
type Clerk {
  state: State = sample.school(),
  now: Moment = sample.minute(0),
  due: Map<SectionKey, List<Text>> = Map(),
}

fn Clerk.note_plan(edit self, key: SectionKey) { @due[key] = @state.section(key).seats.keys() }

fn Clerk.check(edit self) {
  @due.retain((key, _) => @state.sections.get(key)?.phase == some(:planned))
  for key, edit pupils in @due {
    left = sample.still_due(@state, key)
    pupils.retain(pupil => left.has(pupil))
  }

  week = project(@state, @now)
  for key, pupils in @due { expect week.starts.has(key) == not pupils.is_empty() }
  for pupil in PupilId.all.map(it => it.name) {
    var to_sit = List<(Moment, SectionKey)>()
    for key, pupils in @due {
      if pupils.has(pupil) { to_sit.push((@state.section(key).plan.start, key)) }
    }

    to_sit.sort()
    expect next_due(@state, pupil) == to_sit.first()
    expect week.itinerary(pupil).upcoming.map(it => (it.planned_start, it.room))
      == to_sit.map(((start, key)) => (start, key.0))
  }
}

// The step's number picks one of `keys`.
fn Clerk.follow(edit self, step: Step, keys: [SectionKey], count: Int) {
  if step is :plan(it) {
    it.add_to(edit @state, "p{count}")
    @note_plan((it.room.name, "p{count}"))
  } else if not keys.is_empty() {
    for event in step.events() {
      @now += event.length()
      event.happen(edit @state, keys, count, @now)
    }

    if step is :remove(n) and not @state.section(keys[n % keys.size]).phase.is_under_way() {
      remove_section(edit @state, keys[n % keys.size])
    }
  }

  @check()
}

test "a pupil is due from when a section is planned until a listed one passes it over" (
  turns: List<Turn>,
) {
  var clerk = Clerk {}
  for count, turn in turns {
    match turn {
      :step(step) => clerk.follow(step, clerk.state.sections.all().keys(), count)
      :mistake(it) => for step in [Step.plan(it), :run(0), :remove(0)] {
        clerk.follow(step, [(it.room.name, "p{count}")], count)
      }
      :plan_again(n) => if not clerk.due.is_empty() {
        key = clerk.due.keys()[n % clerk.due.size]
        section = clerk.state.section(key)
        sections.save_plan(edit clerk.state, key, section.plan, section.seats.keys())
        clerk.note_plan(key)
        clerk.check()
      }
    }
  }
}

test "no removal adds a row for a pupil, since memory may be full" (
  plans: Plans,
  events: List<Event>,
) {
  (state, _) = sample.morning(plans, events)
  for key in state.sections.all().keys() {
    var after = copy state
    remove_section(edit after, key)
    expect after.pupil_traces.size() == state.pupil_traces.size()
  }
}
