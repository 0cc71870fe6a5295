// These tests break each rule in `State.rules` on purpose. The routes never do, so nothing else
// would notice if a rule were weakened.
import ./delivery { Outcome, Progress, Urgency }
import ./moves
import ./sample { minute, plan, record }

// The gym is testing and the lab is quiet. Olive's message "m" for Ann is due at minute 30.
fn start_with(progress: Progress = :waiting, urgency: Urgency = :routine) -> State {
  var state = sample.school()
  plan(edit state, ("gym", "math"), 0, 60, ["ann"])
  record(edit state, ("gym", "math"), section => section.start([], minute(0)))
  sample.send(edit state, "m", :pupil("ann"), 30)
  state.deliveries.put("m", Delivery { ..state.delivery("m"), progress, urgency })
  state
}

// Whether the rules let this user make the edit at minute 10, or the one given.
fn allows(before: State, user_id: Str, make_edit: fn(edit State), at: Int = 10) -> Bool {
  role: Role = match user_id {
    "principal" => :principal
    "olive" | "oscar" => :office
    else => :proctor
  }

  var after = copy before, tx = saved_state.fake_tx(user_id, minute(at), role.rank)
  make_edit(edit after)
  saved_state.run_rules(before, after, edit tx)
  tx.broken_rule is none
}

fn allows_progress(before: State, user_id: Str, progress: Progress, at: Int = 10) -> Bool {
  allows(
    before,
    user_id,
    state => state.deliveries.put("m", Delivery { ..state.delivery("m"), progress }),
    at,
  )
}

fn allows_urgency(before: State, user_id: Str, urgency: Urgency) -> Bool {
  allows(before, user_id, state => state.deliveries.put("m", Delivery {
    ..state.delivery("m"),
    urgency,
  }))
}

fn allows_outcome(before: State, outcome: Outcome) -> Bool {
  allows(
    before,
    "",
    state => state.messages.put("m", Message { ..state.message("m"), outcome }),
    30,
  )
}

test "a proctor changes only their own room's sections and deliveries" {
  for (user_id, is_office) in [("olive", true), ("lab", false)] {
    expect allows(start_with(), user_id, state => state.rooms.put("gym", Room {
      name: "Gym",
      proctors: ["lab"],
    })) == is_office

    expect allows(start_with(), user_id, state => state.pupils.put("bo", state.pupil("ann")))
      == is_office
    expect allows(start_with(), user_id, state => plan(edit state, ("gym", "art"), 0, 5, ["cy"]))
      == is_office
    expect allows(start_with(), user_id, state => state.room_traces.put("lab", RoomTrace {}))
      == is_office
    expect allows(start_with(), user_id, state => state.pupil_traces.put("bo", PupilTrace {}))
      == is_office
    expect allows_progress(start_with(:collected("gym")), user_id, :waiting) == is_office
  }

  expect not allows_progress(start_with(), "gym", :collected("lab"))
}

test "a pupil is testing until they're recorded as finished" {
  expect allows(
    start_with(),
    "gym",
    state => record(edit state, ("gym", "math"), it => it.finish(["ann"], minute(10))),
  )
  expect not allows(start_with(), "olive", state => state.sections.remove(("gym", "math")))
  for pupil in ["ann", "cy"] {
    expect not allows(start_with(), "olive", state => plan(edit state, ("gym", "math"), 0, 60, [
      pupil,
    ]))
  }
}

test "a pupil who moves has to be testing somewhere else" {
  math: SectionKey = ("gym", "math")
  expect allows(start_with(), "olive", state => {
    _ = moves.move_pupils(edit state, math, ["ann"], "lab", "new", minute(10))
  })

  expect not allows(start_with(), "olive", state => record(edit state, math, it => {
    _ = it.leave(["ann"], minute(10))
  }))
}

test "a message is sent under its sender's name, and then keeps its recipients" {
  expect allows(start_with(), "olive", state => sample.send(edit state, "n", :room("gym"), 30))
  expect not allows(start_with(), "oscar", state => sample.send(edit state, "n", :room("gym"), 30))
  expect not allows(start_with(), "olive", state => sample.send(edit state, "m", :room("gym"), 30))
  expect not allows(start_with(), "olive", state => state.deliveries.remove("m"))
}

test "a message keeps its text, and only its sender or the principal withdraws it" {
  sent = start_with().message("m")
  for (user_id, may) in [("olive", true), ("principal", true), ("oscar", false), ("gym", false)] {
    expect allows(start_with(), user_id, state => state.messages.put("m", Message {
      ..sent,
      is_withdrawn: true,
    })) == may
  }

  expect not allows(start_with(), "olive", state => state.messages.put("m", Message {
    ..sent,
    text: "Goodbye",
  }))
}

// Gives "m" and its delivery a deadline of minute 40.
fn postpone(edit state: State, outcome: Outcome = :pending) {
  state.messages.put("m", Message { ..state.message("m"), deadline: minute(40), outcome })
  state.deliveries.put("m", state.delivery("m").with_deadline(minute(40)))
}

test "only its sender changes a message's deadline, and for all of its deliveries" {
  for user_id in ["olive", "oscar", "principal", "gym", ""] {
    expect allows(start_with(), user_id, state => postpone(edit state)) == (user_id == "olive")
  }

  expect not allows(start_with(), "olive", state => {
    expect state.messages.update("m", it => { it.deadline = minute(40) })
  })

  expect not allows(start_with(), "olive", state => {
    expect state.deliveries.update("m", it => { it.deadline = minute(40) })
  })
}

test "a new deadline is watched, and leaves each delivery where it is" {
  expect not allows(start_with(), "olive", state => postpone(edit state, :met))
  for progress in [Progress.collected("gym"), :handed_over("gym", minute(5))] {
    expect allows(start_with(progress), "olive", state => postpone(edit state))
    expect not allows(start_with(progress), "olive", state => {
      postpone(edit state)
      expect state.deliveries.update("m", it => { it.progress = :waiting })
    })
  }
}

test "only an interruption reaches a room where anyone is testing" {
  expect allows_progress(start_with(), "lab", :collected("lab"))
  for urgency in [Urgency.routine, :requested, :declined] {
    expect not allows_progress(start_with(:waiting, urgency), "principal", :collected("gym"))
  }

  expect allows_progress(start_with(:waiting, :emergency), "gym", :collected("gym"), at: 31)
  expect allows_progress(
    start_with(:waiting, :authorized("principal")),
    "gym",
    :collected("gym"),
    at: 30,
  )
  expect not allows_progress(
    start_with(:waiting, :authorized("principal")),
    "gym",
    :collected("gym"),
    at: 31,
  )
}

test "a delivery is with one room at a time, and is handed over once" {
  done: Progress = :handed_over("gym", minute(10))
  expect allows_progress(start_with(:collected("gym")), "olive", done)
  expect not allows_progress(start_with(:collected("gym")), "olive", done, at: 31)
  expect not allows_progress(start_with(:collected("lab")), "olive", done)
  expect not allows_progress(start_with(:collected("gym")), "olive", :collected("lab"))
  expect not allows_progress(start_with(), "olive", done)
  expect not allows_progress(start_with(), "olive", :withdrawn(minute(10)))
  expect not allows_progress(start_with(done), "olive", :waiting)
}

test "an emergency keeps the room that last returned it" {
  held = start_with(:collected("gym"), :emergency)
  for returned_by in [some("gym"), some("lab"), none] {
    expect allows(held, "gym", state => state.deliveries.put("m", Delivery {
      ..state.delivery("m"),
      progress: :waiting,
      returned_by: returned_by.map(it => copy it),
    })) == (returned_by == "gym")
  }
}

test "only the principal authorizes an interruption, at its sender's request" {
  expect allows_urgency(start_with(), "olive", :requested)
  expect not allows_urgency(start_with(), "oscar", :requested)
  expect not allows_urgency(start_with(), "olive", :emergency)
  expect not allows_urgency(start_with(), "principal", :authorized("principal"))
  expect not allows_urgency(start_with(:waiting, :requested), "olive", :authorized("olive"))
  expect allows_urgency(start_with(:waiting, :requested), "principal", :authorized("principal"))
}

test "only its sender asks again, and only about an authorization that they have" {
  again: Urgency = :asked_again("principal")
  expect allows_urgency(start_with(:waiting, :authorized("principal")), "olive", again)
  expect not allows_urgency(start_with(:waiting, :authorized("principal")), "oscar", again)
  expect not allows_urgency(start_with(:waiting, :requested), "olive", again)
  expect not allows_urgency(start_with(:waiting, again), "olive", :authorized("principal"))
  expect allows_urgency(start_with(:waiting, again), "principal", :authorized("principal"))
}

test "an authorization is never extended without a new decision" {
  authorized =
    start_with(:waiting, each(Urgency.authorized("principal"), :asked_again("principal")))
  expect allows(authorized, "olive", state => postpone(edit state))
  expect not allows(authorized, "olive", state => {
    postpone(edit state)
    expect state.deliveries.update("m", it => { it.authorized_until = none })
  })
}

test "only a refusal or an earlier deadline cuts an authorization short" {
  authorized = start_with(:waiting, :authorized("principal"))
  for (user_id, urgency, may) in [
    ("olive", Urgency.requested, false),
    ("olive", Urgency.declined, false),
    ("principal", Urgency.declined, true),
  ] {
    expect allows_urgency(authorized, user_id, urgency) == may
  }

  expect not allows(authorized, "olive", state => {
    expect state.deliveries.update("m", it => { it.authorized_until = minute(29) })
  })
}

test "a deadline is watched until it's met or its sender is told" {
  expect allows_outcome(start_with(:handed_over("gym", minute(30))), :met)
  expect not allows_outcome(start_with(:handed_over("gym", minute(31))), :met)
  expect not allows_outcome(start_with(:withdrawn(minute(31))), :met)
  expect not allows_outcome(start_with(:collected("gym")), :met)

  var state = start_with()
  notice = Notice { kind: :missed, message: "m", at: minute(30), recipients: [:pupil("ann")] }
  state.notices.put(("olive", "told"), notice)
  state.notices.put(("oscar", "misdirected"), notice)
  state.notices.put(("olive", "warned"), Notice { ..notice, kind: :at_risk })
  state.notices.put(("olive", "short"), Notice { ..notice, recipients: [] })
  state.notices.put(("olive", "long"), Notice {
    ..notice,
    recipients: [:pupil("ann"), :pupil("bo")],
  })

  expect allows_outcome(state, :missed("told"))
  expect not allows_outcome(state, :missed("short"))
  expect not allows_outcome(state, :missed("long"))
  expect not allows_outcome(state, :missed("misdirected"))
  expect not allows_outcome(state, :missed("warned"))
  expect not allows(state, "olive", after => after.notices.remove(("olive", "told")))
}

test "a deadline that has passed is changed only once its sender is told" {
  expect allows(start_with(), "olive", state => postpone(edit state), at: 29)
  expect not allows(start_with(), "olive", state => postpone(edit state), at: 30)

  miss = Notice { kind: :missed, message: "m", at: minute(31), recipients: [:pupil("ann")] }
  for (reader, notice, is_enough) in [
    ("olive", miss, true),
    ("oscar", miss, false),
    ("olive", Notice { ..miss, kind: :at_risk }, false),
    ("olive", Notice { ..miss, message: "n" }, false),
    ("olive", Notice { ..miss, recipients: [] }, false),
  ] {
    expect allows(start_with(), "olive", state => {
      state.notices.put((reader, "told"), notice)
      postpone(edit state)
    }, at: 31) == is_enough
  }
}

test "a sender isn't told of a miss when there was none" {
  var state = start_with(:handed_over("gym", minute(30)))
  state.notices.put(("olive", "told"), Notice {
    kind: :missed,
    message: "m",
    at: minute(30),
    recipients: [],
  })

  expect not allows_outcome(state, :missed("told"))
}
