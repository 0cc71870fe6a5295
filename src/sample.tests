// Builds a State by hand, for the tests that need no server. Times are minutes after 09:00.
import ./section { BreakMinutes, Minutes, Plan, Section }
import ./state { Pupil, Room, SectionKey, State }

pub fn minute(n: Int) -> Moment { Moment.from_seconds(1_803_891_600) + 1m * n }

// Bo has time and a half. Each room's proctor has the room's id as theirs.
pub fn school() -> State {
  var state = State {}
  for room in ["gym", "lab"] { state.rooms.put(room, Room { name: room, proctors: [room] }) }
  for (id, extra_percent) in [("ann", 0), ("bo", 50), ("cy", 0)] {
    state.pupils.put(id, Pupil { name: id, extra_percent, groups: [] })
  }

  state
}

pub fn plan(
  edit state: State,
  key: SectionKey,
  start: Int,
  minutes: Minutes,
  pupils: List<Text>,
  break_minutes: BreakMinutes = 0,
) {
  state.sections.put(
    key,
    Section(Plan { title: "A test", start: minute(start), minutes, break_minutes }, pupils),
  )
}

pub fn record(edit state: State, key: SectionKey, event: fn(edit Section)) {
  expect state.sections.update(key, event)
}
