// The routes by which a sender asks to interrupt testing, and the principal decides.
import error
import json { Json }
import server/http { Request, Response }
import server/verbs { Verbs }
import ./access { Office, Principal }
import ./delivery { Delivery, Message, NoticeKind, Recipient, Urgency }
import ./forecast { Forecast }
import ./notices
import ./state { database }

pub fn add_routes(edit router: http.Router<Text>) {
  router.write("POST /messages/:id/interruption", ask)
  router.read("GET /interruptions", list)
  router.write("POST /interruptions/:id", decide)
}

// The recipients whom a request or a decision covers.
data Covered is Json { recipients: List<Recipient> }

// Asks for just those deliveries that are at risk now, so that no other room is disturbed. That
// includes one whose authorization was for an earlier deadline.
fn ask(office: Office, request: Request, id: Str) -> Response {
  database.write(request, office.caller, (state, tx) => {
    message = error.found(state.messages.get(id))
    access.require_sender(tx.user_id, message)
    check_still_due(message, tx.now)

    var forecast = Forecast(state, tx.now), recipients = List<Recipient>()
    for (key, delivery) in state.deliveries.all_with_key(it => it.message, id).to_list() {
      if delivery.may_interrupt(message.deadline) or not forecast.is_at_risk(delivery) { continue }
      recipients.push(delivery.recipient)
      state.deliveries.put(key, delivery.with_request())
    }

    if recipients.is_empty() {
      fail error.conflict("no delivery of it needs an interruption", code: "not_needed")
    }

    http.json_of(200, Covered { recipients })
  })
}

fn check_still_due(message: Message, now: Moment) {
  if message.is_withdrawn {
    fail error.conflict("it has been withdrawn", code: "withdrawn")
  }

  if now > message.deadline {
    fail error.conflict("its deadline has passed", code: "deadline_passed")
  }
}

// `expected_at` is when it would arrive with no interruption. If a room has collected it, no other
// can be interrupted for it until that one returns it.
data Wait is Json { delivery: Text, to: Recipient, expected_at: Moment?, held_by: Text? }

data Pending is Json {
  message: Text,
  sender: Text,
  text: Text,
  deadline: Moment,
  waiting: List<Wait> = [],
}

data PendingList is Json { requests: List<Pending> }

// The most pressing go first, and the rest follow once those are decided.
const max_listed = 6_000

fn list(_: Principal, request: Request) -> PendingList {
  now = Clock.now()
  database.read(request, state => {
    var forecast = Forecast(state, now), requests = Map<Text, Pending>()
    for row in state.deliveries.all_by(it => it.requested).from(now).limit(max_listed) {
      delivery = row.value()
      message = state.message(delivery.message)
      if message.is_withdrawn { continue }  // A room that had collected it hasn't returned it yet.

      edit pending = requests.get_or_insert_by(delivery.message, () => {
        Pending {
          message: delivery.message,
          sender: message.sender_name,
          text: message.text,
          deadline: message.deadline,
        }
      })

      pending.waiting.push(Wait {
        delivery: row.key(),
        to: delivery.recipient,
        expected_at: forecast.expected_at(Delivery { ..delivery, urgency: :declined }),
        held_by: delivery.holder(),
      })
    }

    PendingList { requests: requests.values() }
  })
}

type Decision = authorize | decline

// The principal names the deliveries, so that a decision can't cover one that was asked for after
// they looked.
data DecisionForm is Json { decision: Decision, deliveries: List<Text> }

fn decide(caller: Principal, request: Request, id: Str, form: DecisionForm) -> Response {
  database.write(request, caller, (state, tx) => {
    access.require_role(tx.role, :principal)
    check_still_due(error.found(state.messages.get(id)), tx.now)
    error.check(not form.deliveries.is_empty(), "name at least one delivery", code: "no_deliveries")
    urgency: Urgency = if form.decision is :authorize { :authorized(tx.user_id) } else { :declined }

    var recipients = List<Recipient>()
    for key in form.deliveries {
      delivery = error.found(state.deliveries.get(key))
      if delivery.message == id and delivery.progress is :handed_over(_, _) { continue }
      if delivery.message != id or not delivery.urgency.awaits_decision() {
        fail error.conflict(
          "one of those deliveries isn't waiting for a decision",
          code: "not_requested",
        )
      }

      recipients.push(delivery.recipient)
      state.deliveries.put(key, Delivery { ..delivery, urgency, authorized_until: none })
    }

    if recipients.is_empty() {
      fail error.conflict("those deliveries have been handed over", code: "not_requested")
    }

    kind: NoticeKind = if form.decision is :authorize { :authorized } else { :declined }
    _ = notices.tell(edit state, edit tx, kind, id, recipients)
    http.json_of(200, Covered { recipients })
  })
}
