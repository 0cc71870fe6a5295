// Runs generated mornings through the whole server, beside a plain account of what people saw.
import json
import server/scenarios
import ./sample { PupilId, RoomId }
import ./scenes { School, hire, ids_in, wait_until, with_school }

type Target = room(RoomId) | pupil(PupilId)

type Shift = sooner | same | later

type Action =
  | start(RoomId, PupilId)
  | finish(RoomId)
  | send(Target, is_emergency: Bool)
  | collect(RoomId)
  | settle(RoomId, is_handed_over: Bool)
  | interrupt
  | ask
  | decide(is_authorized: Bool)
  | change_deadlines(Shift)
  | wait
  | add_sender_again
  | crash

type Actions = List<Action> where it.size <= 24

// A message with one recipient. Its times are minutes after 09:00. `misses` counts its earlier
// deadlines that passed.
type Sent {
  message: Text,
  delivery: Text,
  to: Target,
  deadline: Int,
  is_emergency: Bool,
  misses: Int = 0,
  is_asked: Bool = false,
  is_declined: Bool = false,
  authorized_until: Int? = none,
  holder: RoomId? = none,
  returned_by: RoomId? = none,
  handed_over_at: Int? = none,
}

// `testing` has each busy room's section and its one pupil.
type Morning {
  school: School,
  now: Int = 0,
  sections: Int = 0,
  testing: Map<RoomId, (Text, PupilId)> = Map(),
  sent: List<Sent> = [],
}

fn clock(minutes: Int) -> Text {
  "{(9 + minutes / 60).zero_pad(2)}:{(minutes % 60).zero_pad(2)}"
}

// Only between sections does this take the server's word for where a pupil is.
fn Morning.is_in(self, target: Target, room: RoomId) -> Bool {
  match target {
    :room(id) => id == room
    :pupil(pupil) => {
      for busy, (_, seated) in @testing {
        if seated == pupil { return busy == room }
      }

      @school.office.get("/pupils/{pupil.name}").body
        .contains("\"room\":\"{room.name}\",\"is_testing\"")
    }
  }
}

fn Morning.start(edit self, room: RoomId, pupil: PupilId) {
  if @testing.has(room) or @testing.any((_, it) => it.1 == pupil) { return }
  @sections += 1
  path = "{room.name}/s{@sections}"
  @school.plan(path, clock(@now), 60, [pupil.name])
  @school.start(path)
  @testing[room] = (path, pupil)
}

fn Morning.send(edit self, to: Target, is_emergency: Bool) {
  names = match to {
    :room(id) => "\"rooms\":[\"{id.name}\"]"
    :pupil(id) => "\"pupils\":[\"{id.name}\"]"
  }

  deadline = @now + 15
  message = @school.send("Hello", clock(deadline), "{names},\"is_emergency\":{is_emergency}")
  delivery = @school.office.get("/messages/{message}").text_at("deliveries.0.id")
  @sent.push(Sent { message, delivery, to, deadline, is_emergency })
}

fn Morning.collect(edit self, room: RoomId) {
  due = @sent.filter(it => {
    may_interrupt = it.urgency(@now) is "emergency" | "authorized"
    it.handed_over_at is none
      and (it.holder else room) == room
      and (may_interrupt or not @testing.has(room))
      and @is_in(it.to, room)
  })

  // Those that tie are left in the order in which they were sent.
  in_order =
    due.sorted_by(it => (not it.is_emergency, it.urgency(@now) != "authorized", it.deadline))
  ids = in_order.map(it => copy it.delivery)
  expect @school.proctor(room.name).get("/rooms/{room.name}/bundle").int_at("ready") == ids.size
  expect ids_in(@school.collect(room.name)) == ids
  for edit it in @sent {
    if ids.has(it.delivery) { it.holder = room }
  }
}

fn Morning.settle(edit self, room: RoomId, is_handed_over: Bool) {
  for edit it in @sent {
    reply = @school.settle(room.name, if is_handed_over { "handed_over" } else { "returned" }, [
      it.delivery,
    ])
    expect reply.status() == if it.holder == room { 204 } else { 409 }
    if it.holder != room { continue }
    it.holder = none
    if is_handed_over { it.handed_over_at = @now } else { it.returned_by = room }
  }
}

// The sender asks about every message.
fn Morning.ask(edit self) {
  for edit it in @sent {
    status = @school.office.post("/messages/{it.message}/interruption", "").status()
    expect status is 200 | 409
    if status == 200 { it.is_asked = true }
  }
}

// The principal decides every request that's on their list.
fn Morning.decide(edit self, is_authorized: Bool) {
  listed = @school.principal.get("/interruptions")
  for edit it in @sent {
    is_waiting = it.is_asked and it.handed_over_at is none and @now < it.deadline
    expect listed.contains(it.delivery) == is_waiting
    if not is_waiting { continue }

    deliveries: List<Text> = [it.delivery]
    decision = if is_authorized { "authorize" } else { "decline" }
    form = json.object().put("decision", decision).put("deliveries", deliveries).finish()
    expect @school.principal.post("/interruptions/{it.message}", form).status() == 200
    it.is_asked = false
    it.is_declined = not is_authorized
    it.authorized_until = if is_authorized { it.deadline } else { none }
  }
}

fn Sent.urgency(self, now: Int) -> Str {
  if @is_emergency { return "emergency" }
  if @authorized_until is some(until) and now < until { return "authorized" }
  if @is_asked { return "requested" }
  if @is_declined { return "declined" }
  if @authorized_until is none { "routine" } else { "lapsed" }
}

// The sender tries to change every message's deadline.
fn Morning.change_deadlines(edit self, shift: Shift) {
  for edit it in @sent {
    deadline = match shift {
      :sooner => @now + 4
      :same => it.deadline
      :later => @now + 20
    }

    expected = if it.handed_over_at is not none {
      409
    } else if deadline <= @now {
      400
    } else {
      200
    }

    expect @school.try_deadline(it.message, clock(deadline)).status() == expected
    if expected != 200 { continue }
    if it.deadline <= @now { it.misses += 1 }
    it.deadline = deadline
    it.authorized_until = it.authorized_until.map(until => min(until, deadline))
  }
}

fn Morning.wait(edit self, minutes: Int) {
  @now += minutes
  wait_until(clock(@now))
  scenarios.wait(9s)  // for a review of the forecast

  page = @school.office.get("/notices?limit=200")
  var told = List<Text>(), warned = List<Text>()
  for n in 0..page.int_at("items.size") {
    if page.text_at("items.{n}.kind") == "missed" { told.push(page.text_at("items.{n}.message")) }
    if page.text_at("items.{n}.kind") == "at_risk" {
      warned.push(page.text_at("items.{n}.message"))
    }
  }

  // An emergency is safe only while a room that hasn't just failed to find its recipient can be
  // given it.
  for it in @sent {
    is_open_emergency = it.is_emergency and it.handed_over_at is none
    is_missing = is_open_emergency and it.returned_by is some(room) and @is_in(it.to, room)
    if is_open_emergency and it.deadline > @now {
      can_go_out = RoomId.all.any(room => (it.holder else room) == room and @is_in(it.to, room))
      is_safe = can_go_out and not is_missing
      expect is_safe or warned.has(it.message)
      expect @school.outlook(it.message).1 == not is_safe
    }

    expect @school.shown(it.message, "returned_by")
      == if is_missing { it.returned_by?.name } else { none }
  }

  for it in @sent {
    if it.handed_over_at is none {
      expect @school.shown(it.message, "urgency") == it.urgency(@now)
    }
  }

  missed = @sent.flat_map(it => {
    List.filled(it.misses + Int(it.deadline <= (it.handed_over_at else @now)), it.message)
  })

  expect told.sorted() == missed.sorted()
}

fn Morning.act(edit self, action: Action) {
  match action {
    :start(room, pupil) => @start(room, pupil)
    :finish(room) => if @testing.swap_remove(room) is some((path, _)) { @school.finish(path) }
    :send(to, is_emergency) => @send(to, is_emergency)
    :collect(room) => @collect(room)
    :settle(room, is_handed_over) => @settle(room, is_handed_over)
    :interrupt => {
      @ask()
      @decide(is_authorized: true)
    }
    :ask => @ask()
    :decide(is_authorized) => @decide(is_authorized)
    :change_deadlines(shift) => @change_deadlines(shift)
    :wait => @wait(8)
    :add_sender_again => {
      expect @school.principal.delete("/staff/olive").status() == 204
      @school.office = hire(@school.principal, "olive", "office")
    }
    :crash => {
      scenarios.power_loss()
      scenarios.start([])
    }
  }
}

test "on any morning, each room gets just what's due, and each miss is reported once" (
  actions: Actions,
) with scenarios {
  set_time_limit(5m)
  with_school(school => {
    // It begins with a message and an emergency that the lab holds for Ann, which few generated
    // mornings would reach.
    var morning = Morning { school }
    opening: List<Action> = [
      :start(:lab, :ann),
      :send(:pupil(:ann), false),
      :send(:pupil(:ann), true),
      :finish(:lab),
      :collect(:lab),
    ]
    for action in opening + actions { morning.act(action) }
    for room in RoomId.all {
      morning.collect(room)
      morning.settle(room, is_handed_over: false)
    }

    morning.wait(1)
    for room in RoomId.all { morning.collect(room) }
    morning.wait(20)
  })
}
