import ./projection
import ./sample { minute }
import ./whereabouts

// Builds a section as the last version saved it, with none of the newer fields.
fn saved_earlier(ann: Seat, bo: Seat, phase: Phase) -> Section {
  var seats = Map<Text, Seat>()
  seats["ann"] = ann
  seats["bo"] = bo
  Section {
    plan: Plan { title: "Math", start: minute(0), minutes: 60, break_minutes: 0 },
    seats,
    phase,
  }
}

test "a section that was under way in older data keeps its time" {
  for (phase, worked) in [(Phase.running(minute(7)), 23m), (Phase.paused(12m), 12m)] {
    var section = saved_earlier(:finished(minute(10)), :testing, phase)
    section.reopen(["ann"], minute(30))
    for pupil in ["ann", "bo"] { expect section.paper(pupil, minute(30)).worked == worked }
  }
}

test "one that had finished is taken to have run from its planned start, or its end if that's sooner" {
  for (end, worked) in [(60, 65m), (-10, 75m)] {
    var section = saved_earlier(:finished(minute(end)), :absent, :finished(minute(end)))
    section.reopen(["ann"], minute(65))
    section.seat_late(["bo"], minute(65))
    expect section.paper("ann", minute(65)).worked == worked
    expect section.paper("bo", minute(66)).worked == 1m
  }
}

test "nobody is due at a seat that older data had released" {
  var state = sample.school()
  state.sections.put(("gym", "math"), saved_earlier(:released, :expected, :planned))
  expect ["ann", "bo"].map(it => whereabouts.room_of(state, it, minute(0))) == [none, some("gym")]
  expect whereabouts.stays(projection.project(state, minute(0)), "ann") == []
}
