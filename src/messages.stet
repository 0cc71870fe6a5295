// The routes by which the office sends messages and follows them.
import error
import json { Json }
import server/http { Request, Response }
import server/saved_state { Tx }
import server/verbs { Verbs }
import ./access { Office }
import ./delivery { Delivery, Message, MessageText, Recipient, Urgency }
import ./forecast { Forecast }
import ./names { Id, Time }
import ./notices
import ./paging { Page, Wanted }
import ./state { State, database }

// This bounds the work of watching deadlines. It never holds back an emergency.
const max_open_deliveries = 50_000

pub fn add_routes(edit router: http.Router<Text>) {
  router.write("POST /messages", send)
  router.read("GET /messages", list)
  router.read("GET /messages/:id", show)
  router.write("POST /messages/:id/withdrawal", withdraw)
  router.write("POST /messages/:id/deadline", change_deadline)
}

// `room` is where it was collected or handed over.
data DeliveryView is Json {
  id: Text,
  to: Recipient,
  status: Text,
  urgency: Text,
  expected_at: Moment?,
  is_at_risk: Bool,
  returned_by: Text?,
  room: Text? = none,
  handed_over_at: Moment? = none,
}

// Only a request for one message gets its deliveries.
data MessageView is Json {
  id: Text,
  sender: Text,
  text: Text,
  sent_at: Moment,
  deadline: Moment,
  is_emergency: Bool,
  is_withdrawn: Bool,
  deliveries: List<DeliveryView>? = none,
}

table urgency_word(urgency: Urgency, is_in_force: Bool) -> Str {
  :routine                          | _     => "routine"
  :requested                        | _     => "requested"
  :declined                         | _     => "declined"
  :authorized(_) or :asked_again(_) | true  => "authorized"
  :authorized(_)                    | false => "lapsed"
  :asked_again(_)                   | false => "requested"
  :emergency                        | _     => "emergency"
}

// Nothing lapses once a delivery is closed.
fn shown_urgency(delivery: Delivery, now: Moment) -> Str {
  urgency_word(delivery.urgency, match delivery.progress {
    :waiting | :collected(_) => delivery.may_interrupt(now)
    :handed_over(_, at) | :withdrawn(at) =>
      delivery.urgency is :authorized(_) or delivery.may_interrupt(at)
  })
}

fn delivery_view(edit forecast: Forecast, id: Str, delivery: Delivery) -> DeliveryView {
  // What a sender reads as authorized is just what may interrupt a test now.
  claim if delivery.is_open() and delivery.urgency is not :emergency {
    (result.urgency == "authorized") == delivery.may_interrupt(forecast.week.now)
  }

  plain = DeliveryView {
    id,
    to: delivery.recipient,
    status: "waiting",
    urgency: shown_urgency(delivery, forecast.week.now),
    expected_at: forecast.expected_at(delivery),
    is_at_risk: forecast.is_at_risk(delivery),
    returned_by: forecast.returned_by(delivery),
  }

  match delivery.progress {
    :waiting => plain
    :withdrawn(_) => DeliveryView { ..plain, status: "withdrawn" }
    :collected(room) => DeliveryView { ..plain, status: "collected", room }
    :handed_over(room, at) => DeliveryView {
      ..plain,
      status: "handed_over",
      room,
      handed_over_at: at,
    }
  }
}

fn summary(id: Str, message: Message) -> MessageView {
  Message { sender_name, text, sent_at, deadline, is_emergency, is_withdrawn, .. } = message
  MessageView { id, sender: sender_name, text, sent_at, deadline, is_emergency, is_withdrawn }
}

fn details(state: State, id: Str, now: Moment) -> MessageView {
  message = error.found(state.messages.get(id))
  var forecast = Forecast(state, now), deliveries = List<DeliveryView>()
  for row in state.deliveries.all_with_key(it => it.message, id) {
    deliveries.push(delivery_view(edit forecast, row.key(), row.value()))
  }

  MessageView { ..summary(id, message), deliveries }
}

fn list(_: Office, request: Request, wanted: Wanted) -> Page<MessageView> {
  database.read(request, state => {
    paging.of(
      state.messages.all()
        .reversed()
        .page(wanted.from, wanted.limit, (id, message) => summary(id, message))
    )
  })
}

fn show(_: Office, request: Request, id: Str) -> MessageView {
  now = Clock.now()
  database.read(request, state => details(state, id, now))
}

data MessageForm is Json {
  text: MessageText,
  deadline: Time,
  rooms: List<Id> = [],
  groups: List<Id> = [],
  pupils: List<Id> = [],
  is_emergency: Bool = false,
}

spec fn is_member(state: State, pupil: Text, group: Text) -> Bool {
  state.pupils.row(pupil) is some(found) and found.groups.any(it => it == group)
}

// Whether the form names the recipient, or a group that they're in.
spec fn is_named(state: State, form: MessageForm, recipient: Recipient) -> Bool {
  match recipient {
    :room(id) => form.rooms.any(it => it == id)
    :pupil(id) => form.pupils.any(it => it == id) or form.groups.any(it => is_member(state, id, it))
  }
}

fn members_of(state: State, group: Text) -> List<Text> {
  claim every pupil: Text { result.has(pupil) == is_member(state, pupil, group) }

  state.pupils.all_with_key(it => it.group, group).keys()
}

fn pupils_named(state: State, form: MessageForm) -> Set<Text> {
  claim if succeeds {
    every id: Text { result.has(id) == is_named(state, form, :pupil(id)) }
  }

  var pupils = Set<Text>(), groups = Set<Text>()
  for pupil in form.pupils { pupils.add(pupil) }
  for at, group in form.groups {
    invariant every id: Text {
      pupils.has(id)
        == (form.pupils.any(it => it == id)
          or form.groups[..at].any(it => is_member(state, id, it)))
    }

    invariant every seen in groups {
      every id: Text {
        if is_member(state, id, seen) { pupils.has(id) }
      }
    }

    if groups.has(group) { continue }
    groups.add(group)
    members = members_of(state, group)
    error.check(not members.is_empty(), "groups[{at}] has no pupils", code: "unknown_group")
    pupils.extend(members)
  }

  pupils
}

// Lists each room and pupil once, however many ways the form names them.
fn recipients(state: State, form: MessageForm) -> List<Recipient> {
  claim if succeeds {
    every it in result { is_named(state, form, it) }
  }

  claim if succeeds {
    every it: Recipient {
      if is_named(state, form, it) { result.has(it) }
    }
  }

  for at, room in form.rooms {
    error.check(state.rooms.has(room), "rooms[{at}] isn't a room", code: "unknown_room")
  }

  for at, pupil in form.pupils {
    error.check(state.pupils.has(pupil), "pupils[{at}] isn't a pupil", code: "unknown_pupil")
  }

  pupils = pupils_named(state, form)
  Set.of(form.rooms).map(room => Recipient.room(room)) + pupils.map(pupil => Recipient.pupil(pupil))
}

fn add_deliveries(
  edit state: State,
  edit tx: Tx,
  message: Text,
  form: MessageForm,
  everyone: [Recipient],
) {
  claim every recipient in everyone {
    any id: Text {
      state.deliveries.row(id) is some(it)
        and it.message == message
        and it.recipient == recipient
        and (it.urgency is :emergency) == form.is_emergency
    }
  }

  // Nobody else gets one.
  claim every id: Text {
    state.deliveries.row(id) == (old state).deliveries.row(id)
      or state.deliveries.row(id) is some(it) and everyone.has(it.recipient)
  }

  urgency: Urgency = if form.is_emergency { :emergency } else { :routine }
  for recipient in everyone {
    state.deliveries.insert(tx.new_id(), Delivery {
      message,
      recipient,
      deadline: form.deadline,
      urgency,
    })
  }
}

fn check_in_future(deadline: Moment, now: Moment) {
  error.check(deadline > now, "the deadline has already passed", code: "deadline_passed")
}

// Deliveries whose deadlines have passed don't count.
fn check_quota(state: State, added: Size, now: Moment) {
  open_count = state.deliveries.all_by(it => it.open).from(now).count()
  if open_count + added > max_open_deliveries {
    fail error.conflict(
      "at most {max_open_deliveries} deliveries can be on their way",
      code: "too_many",
    )
  }
}

// The reply has no forecast, so that an emergency never waits for one.
fn send(office: Office, request: Request, form: MessageForm) -> Response {
  database.write(request, office.caller, (state, tx) => {
    access.require_role(tx.role, :office)
    MessageForm { text, deadline, is_emergency, .. } = form
    check_in_future(deadline, tx.now)
    everyone = recipients(state, form)
    error.check(not everyone.is_empty(), "name a room, a group or a pupil", code: "no_recipients")

    if not is_emergency { check_quota(state, everyone.size, tx.now) }

    id = tx.new_id()
    sender_name = (tx.members.get(tx.user_id) else panic("the caller has an account")).name
    state.messages.insert(id, Message {
      sender: tx.user_id,
      sender_name,
      text,
      sent_at: tx.now,
      deadline,
      is_emergency,
    })

    add_deliveries(edit state, edit tx, id, form, everyone)
    http.json_of(201, summary(id, state.message(id)))
  })
}

fn still_to_reach(state: State, message: Str) -> List<Recipient> {
  claim every recipient in result { state.is_without(message, recipient) }

  var found = List<Recipient>()
  for (_, delivery) in state.deliveries.all_with_key(it => it.message, message).to_list() {
    if delivery.is_open() { found.push(delivery.recipient) }
  }

  found
}

// What a room has collected may have been read out already, so that stays for its proctor to
// settle.
fn withdraw(office: Office, request: Request, id: Str) -> Response {
  database.write(request, office.caller, (state, tx) => {
    message = error.found(state.messages.get(id))
    access.require_sender_or_principal(tx.user_id, tx.role, message)

    if not message.is_withdrawn and message.sender != tx.user_id {
      _ = notices.tell(edit state, edit tx, :withdrawn, id, still_to_reach(state, id))
    }

    state.messages.put(id, Message { ..message, is_withdrawn: true })
    for key in state.deliveries.all_with_key(it => it.message, id).keys() {
      delivery = state.delivery(key)
      if delivery.progress is :waiting {
        state.deliveries.put(key, Delivery { ..delivery, progress: :withdrawn(tx.now) })
      }
    }

    http.empty(204)
  })
}

// The message is watched afresh, whatever became of its old deadline.
fn set_deadline(edit state: State, edit tx: Tx, id: Str, deadline: Moment) {
  claim state.messages.row(id)?.deadline == deadline
  claim state.deliveries_are_due_at(id, deadline)

  message = state.message(id)

  // The timer may be late, and would never see the old deadline after this.
  if message.outcome is :pending and message.deadline <= tx.now {
    _ = notices.tell_of_miss(edit state, edit tx, id)
  }

  state.messages.put(id, Message { ..message, deadline, outcome: :pending })
  deliveries = state.deliveries.all_with_key(it => it.message, id).to_list()
  for done, (key, delivery) in deliveries {
    invariant every other: Text {
      if state.deliveries.row(other) is some(it) and it.message == id and it.deadline != deadline {
        deliveries[done..].any(entry => entry.0 == other)
      }
    }

    state.deliveries.put(key, delivery.with_deadline(deadline))
  }
}

// This takes any Moment, so that even one before 2000 is refused as having passed.
data DeadlineForm is Json { deadline: Moment }

fn change_deadline(
  office: Office,
  request: Request,
  id: Str,
  form: http.Later<DeadlineForm>,
) -> Response {
  database.write(request, office.caller, (state, tx) => {
    message = error.found(state.messages.get(id))
    access.require_sender(tx.user_id, message)
    if message.is_withdrawn {
      fail error.conflict("it has been withdrawn", code: "withdrawn")
    }

    open_count = still_to_reach(state, id).size
    if open_count == 0 {
      fail error.conflict("every delivery of it has been handed over", code: "not_needed")
    }

    wanted = form.read().deadline
    check_in_future(wanted, tx.now)
    deadline = error.check_field("deadline", Time.of(wanted), "must be in the years 2000 to 2999")
    if message.deadline < tx.now and not message.is_emergency {
      check_quota(state, open_count, tx.now)
    }

    if deadline != message.deadline { set_deadline(edit state, edit tx, id, deadline) }
    http.json_of(200, summary(id, state.message(id)))
  })
}
