// Builds a State by hand, for the tests that need no server. Times are minutes after 09:00.
import ./delivery { Delivery, Message, Recipient }
import ./moves
import ./section { BreakMinutes, Minutes, Plan, Section }
import ./sections
import ./state { Pupil, Room, SectionKey, State }
import ./whereabouts

pub fn minute(n: Int) -> Moment { Moment.from_seconds(1_803_891_600) + 1m * n }

// Bo has time and a half. Each room's proctor has the room's id as theirs.
pub fn school() -> State {
  var state = State {}
  for room in ["gym", "lab"] { state.rooms.put(room, Room { name: room, proctors: [room] }) }
  for (id, extra_percent) in [("ann", 0), ("bo", 50), ("cy", 0)] {
    state.pupils.put(id, Pupil { name: id, extra_percent, groups: [] })
  }

  state
}

pub fn plan(
  edit state: State,
  key: SectionKey,
  start: Int,
  minutes: Minutes,
  pupils: List<Text>,
  break_minutes: BreakMinutes = 0,
) {
  planned = Plan { title: "A test", start: minute(start), minutes, break_minutes }
  sections.save_plan(edit state, key, planned, pupils)
}

pub fn record(edit state: State, key: SectionKey, event: fn(edit Section)) {
  expect state.sections.update(key, event)
}

// Adds a message from Olive with one delivery, and gives both the same id.
pub fn send(edit state: State, id: Str, recipient: Recipient, deadline: Int) {
  state.messages.put(id, Message {
    sender: "olive",
    sender_name: "Olive",
    text: "Hello",
    sent_at: minute(0),
    deadline: minute(deadline),
    is_emergency: false,
  })

  state.deliveries.put(id, Delivery {
    message: id,
    recipient,
    deadline: minute(deadline),
    urgency: :routine,
  })
}

// A generated morning: a few sections, and then what the proctors record of them.
pub type RoomId = gym | lab
pub type PupilId = ann | bo | cy
pub type Few = Int where 0 <= it <= 40

pub data Planned {
  room: RoomId,
  start: Few,
  minutes: Few,
  break_minutes: Few,
  first: PupilId,
  second: PupilId,
}

pub type Event =
  | start(Few, PupilId?)
  | pause(Few)
  | resume(Few)
  | finish(Few, PupilId)
  | seat(Few, PupilId)
  | reopen(Few, PupilId)
  | move(PupilId, RoomId)
  | wait(Few)

pub type Plans = List<Planned> where 1 <= it.size <= 6

pub fn Planned.add_to(self, edit state: State, id: Str) {
  plan(
    edit state,
    (@room.name, id),
    @start * 3,
    @minutes + 1,
    [@first.name, @second.name],
    @break_minutes % 8,
  )
}

// Returns the school after those events, and the time by then.
pub fn morning(plans: Plans, events: [Event]) -> (State, Moment) {
  var state = school(), now = minute(0)
  for n, it in plans { it.add_to(edit state, "{n}") }
  for step, event in events {
    now += event.length()
    event.happen(edit state, state.sections.all().keys(), step, now)
  }

  (state, now)
}

pub fn Event.length(self) -> Duration {
  if self is :wait(minutes) { 1m * minutes } else { 0s }
}

// An event's number picks one of those sections, and an event that the server would refuse is
// skipped.
pub fn Event.happen(self, edit state: State, keys: [SectionKey], step: Int, now: Moment) {
  match self {
    :start(n, absent) => admit(edit state, keys[n % keys.size], now, section => {
      section.start(if absent is some(pupil) { [pupil.name] } else { [] }, now) catch _ {}
    })
    :pause(n) => record(edit state, keys[n % keys.size], section => {
      section.pause(now) catch _ {}
    })
    :resume(n) => record(edit state, keys[n % keys.size], section => {
      section.resume(now) catch _ {}
    })
    :finish(n, pupil) => record(edit state, keys[n % keys.size], section => {
      section.finish([pupil.name], now) catch _ {}
    })
    :seat(n, pupil) => admit(edit state, keys[n % keys.size], now, section => {
      section.seat_late([pupil.name], now) catch _ {}
    })
    :reopen(n, pupil) => admit(edit state, keys[n % keys.size], now, section => {
      section.reopen([pupil.name], now) catch _ {}
    })
    :move(pupil, room) => if keys.first_where(key => state.section(key).is_testing(pupil.name))
        is some(key) {
      _ = moves.move_pupils(edit state, key, [pupil.name], room.name, "m{step}", now) catch _ {
        return
      }
    }
    :wait(_) => {}
  }
}

// Records an event that sets pupils testing, unless they or the room are busy.
fn admit(edit state: State, key: SectionKey, now: Moment, event: fn(edit Section)) {
  before = state.section(key)
  var section = copy before
  whereabouts.end_stays(state, key.0, edit section, now)
  event(edit section)
  if section.seats == before.seats { return }  // It was refused.
  is_anyone_busy = section.seats.any((pupil, seat) => {
    seat is :testing and not before.is_testing(pupil) and state.is_pupil_testing(pupil)
  })

  is_room_busy = state.is_testing_in(key.0) and not before.phase.is_under_way()
  if not is_room_busy and not is_anyone_busy { state.sections.put(key, section) }
}

// Returns the pupils who are still due at a section: none once its room has started one that was
// planned for later, and otherwise those who haven't. A move isn't a start.
pub fn still_due(state: State, key: SectionKey) -> List<Text> {
  section = state.sections.get(key) else panic("it was planned")
  later = state.sections.all()
    .to_list()
    .filter(
      ((_, it)) => it.phase is not :planned
        and not it.is_opened_by_move
        and it.plan.start > section.plan.start
    )
  if later.any((((room, _), _)) => room == key.0) { return [] }
  section.seats.keys().filter(pupil => {
    section.seats.get(pupil) is some(:expected)
      and later.all(
        ((_, it)) => it.seats.get(pupil) is none | some(:absent) or it.guests.has(pupil)
      )
  })
}
