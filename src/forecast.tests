import ./delivery { Progress }
import ./offers { offer_for }
import ./sample { Event, Plans, PupilId, RoomId, minute, plan, record }
import ./section

fn delivery_for(recipient: Recipient) -> Delivery {
  Delivery { message: "m", recipient, deadline: minute(60), urgency: :routine }
}

fn expected(state: State, now: Moment, delivery: Delivery) -> Moment? {
  var forecast = Forecast(state, now)
  forecast.expected_at(delivery)
}

fn math_under_way() -> State {
  var state = sample.school()
  plan(edit state, ("gym", "math"), 0, 60, ["ann"])
  record(edit state, ("gym", "math"), section => section.start([], minute(0)))
  state
}

test "a gap of under two minutes is passed over" {
  var state = math_under_way()
  plan(edit state, ("gym", "art"), 61, 30, ["ann"])
  expect expected(state, minute(1), delivery_for(:room("gym"))) == minute(91)
  plan(edit state, ("gym", "art"), 62, 30, ["ann"])
  expect expected(state, minute(1), delivery_for(:room("gym"))) == minute(60)
}

test "a pupil who stays in one room has the whole of its break" {
  var state = math_under_way()
  plan(edit state, ("gym", "art"), 66, 30, ["ann"])  // She's due for it a minute into the break.
  expect expected(state, minute(1), delivery_for(:pupil("ann"))) == minute(60)
}

test "a break that begins exactly at the deadline is in time" {
  state = math_under_way()
  var forecast = Forecast(state, minute(1))
  on_the_dot = delivery_for(:pupil("ann"))
  expect not forecast.is_at_risk(on_the_dot)
  expect forecast.is_at_risk(Delivery { ..on_the_dot, deadline: minute(60) - 1ms })
}

test "an emergency waits only for its pupil to be in a room" {
  var state = math_under_way()
  plan(edit state, ("lab", "physics"), 30, 30, ["cy"])
  for (pupil, at) in [("ann", some(minute(1))), ("cy", some(minute(25))), ("bo", none)] {
    expect expected(state, minute(1), Delivery {
      ..delivery_for(:pupil(pupil)),
      urgency: :emergency,
    }) == at
  }
}

test "an authorization that will have lapsed isn't counted on" {
  var state = sample.school()
  plan(edit state, ("lab", "physics"), 0, 90, ["bo"])
  plan(edit state, ("lab", "art"), 70, 30, ["cy"], break_minutes: 5)
  authorized = Delivery { ..delivery_for(:pupil("cy")), urgency: :authorized("principal") }
  expect expected(state, minute(0), Delivery { ..authorized, deadline: minute(65) }) == minute(65)
  expect expected(state, minute(0), authorized) == minute(165)
}

test "what one room holds isn't expected in another" {
  state = math_under_way()
  expect expected(state, minute(1), Delivery {
    ..delivery_for(:pupil("ann")),
    progress: :collected("lab"),
  }) is none

  expect expected(state, minute(1), Delivery {
    ..delivery_for(:pupil("ann")),
    progress: :collected("gym"),
  }) == minute(60)
}

// A model of proctors who keep exactly to time. It knows nothing of the projection, and goes
// through the day half a minute at a time.
type Proctors { state: State, now: Moment }

fn Proctors.is_resting(self, break_minutes: Int, since: Moment) -> Bool {
  @now < since + 1m * break_minutes
}

fn Proctors.due_at(self, key: state.SectionKey) -> List<Text> { sample.still_due(@state, key) }

// Whether `other` keeps the section `next` from starting now, for the pupils who are due at it.
fn Proctors.holds_up(
  self,
  other: (state.SectionKey, section.Section),
  next: (state.SectionKey, section.Section),
  due: [Text],
) -> Bool {
  is_ahead =
    other.1.phase is :planned and (other.1.plan.start, other.0) < (next.1.plan.start, next.0)
  holds_room = other.0.0 == next.0.0 and match other.1.phase {
    :planned => is_ahead and not @due_at(other.0).is_empty()
    :finished(at) => @is_resting(other.1.plan.break_minutes, at)
    else => true
  }

  holds_room
    or other.1.seats.any(
      (pupil, seat) => due.has(pupil) and match seat {
        :expected => is_ahead and @due_at(other.0).has(pupil)
        :testing => true
        :finished(at) => @is_resting(other.1.paper(pupil, @now).break_minutes, at)
        :absent | :released | :moved => false
      }
    )
}

fn Proctors.act(edit self) {
  now = @now
  for (key, section) in @state.sections.all().to_list() {
    if section.phase is :paused(_) { record(edit @state, key, it => it.resume(now)) }
    if section.phase is not :running(_) { continue }
    done = section.seats.keys().filter(pupil => {
      paper = section.paper(pupil, now)
      section.is_testing(pupil)
        and paper.worked >= 30s * paper.minutes * if pupil == "bo" { 3 } else { 2 }
    })

    if not done.is_empty() { record(edit @state, key, it => it.finish(done, now)) }
  }

  for next in @state.sections.all().to_list() {
    if next.1.phase is not :planned or now < next.1.plan.start { continue }
    due = @due_at(next.0)
    if due.is_empty() { continue }
    if not @state.sections.all().to_list().any(other => @holds_up(other, next, due)) {
      absent = next.1.seats.keys().filter(pupil => not due.has(pupil))
      record(edit @state, next.0, it => it.start(absent, now))
    }
  }
}

fn Proctors.is_done(self) -> Bool {
  @state.sections.all()
    .to_list()
    .all(((key, it)) => not it.phase.is_under_way() and @due_at(key).is_empty())
}

// Returns the room in which the recipient could be given a routine message now.
fn Proctors.reachable_in(self, recipient: Recipient) -> Text? {
  room = match recipient {
    :room(id) => id
    :pupil(id) => try whereabouts.room_of(@state, id, @now)
  }

  if @state.is_testing_in(room) { none } else { room }
}

// Returns the first time from which the recipient is reachable in one room for two minutes.
fn Proctors.first_chance(edit self, recipient: Recipient) -> Moment? {
  if @reachable_in(recipient) is not none { return @now }
  var reachable: (Text, Moment)? = none
  while @now < minute(0) + 24h {
    @act()
    room = @reachable_in(recipient)
    if room != reachable?.0 {
      reachable = if room is some(id) { (id, @now) } else { none }
    }

    @now += 30s
    if reachable is some((_, since)) and @now - since >= 2m { return since }
    if room is none and @is_done() { break }
  }

  none
}

type Target = room(RoomId) | pupil(PupilId)

test "an emergency that nobody has returned is at risk just when no room is offered it" (
  plans: Plans,
  events: List<Event>,
) {
  (morning, now) = sample.morning(plans, events)
  var state = morning
  for pupil in PupilId.all {
    for progress in [Progress.waiting, :collected("gym"), :collected("lab")] {
      emergency = Delivery {
        ..delivery_for(:pupil(pupil.name)),
        deadline: now + 48h,
        urgency: :emergency,
        progress,
      }

      state.deliveries.put("m", emergency)
      var forecast = Forecast(state, now)
      expect forecast.is_at_risk(emergency)
        == RoomId.all.all(room => offer_for(state, room.name, now).ready.is_empty())
    }
  }
}

test "an emergency is shown as returned just while its pupil is in the room that returned it" (
  plans: Plans,
  events: List<Event>,
) {
  (state, now) = sample.morning(plans, events)
  var forecast = Forecast(state, now)
  for pupil in PupilId.all {
    for room in RoomId.all {
      emergency = Delivery {
        ..delivery_for(:pupil(pupil.name)),
        urgency: :emergency,
        returned_by: room.name,
      }

      is_there = whereabouts.room_of(state, pupil.name, now) == room.name
      expect forecast.returned_by(emergency) == if is_there { some(room.name) } else { none }
    }
  }
}

test "if everyone keeps to time, a message can first be handed over when it's expected" (
  plans: Plans,
  events: List<Event>,
  target: Target,
) {
  set_time_limit(120s)
  recipient: Recipient = match target {
    :room(id) => :room(id.name)
    :pupil(id) => :pupil(id.name)
  }

  (state, now) = sample.morning(plans, events.first_items(12))
  var proctors = Proctors { state, now }

  // The first round resumes what's paused, and the second ends any overrun.
  for _ in 0..2 { proctors.act() }
  forecast = expected(proctors.state, now, delivery_for(recipient))
  expect proctors.first_chance(recipient) == forecast
}

test "if everyone keeps to time, bundles find each pupil where the forecast put them" (
  plans: Plans,
  events: List<Event>,
) {
  set_time_limit(120s)
  (state, now) = sample.morning(plans, events.first_items(12))
  var proctors = Proctors { state, now }
  for _ in 0..2 { proctors.act() }
  week = projection.project(proctors.state, now)
  forecasts = PupilId.all.map(pupil => (pupil, whereabouts.stays(week, pupil.name)))

  var quiet_at = now + 16m
  while proctors.now < quiet_at {
    proctors.act()
    for (pupil, stays) in forecasts {
      expect stays.first_where(it => it.from <= proctors.now < it.until)?.room
        == whereabouts.room_of(proctors.state, pupil.name, proctors.now)
    }

    if not proctors.is_done() { quiet_at = proctors.now + 16m }
    proctors.now += 30s
  }
}
