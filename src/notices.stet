// Tells senders about their messages' deadlines.
import json { Json }
import server/http { Request }
import server/jobs
import server/saved_state { Tx }
import server/verbs { Verbs }
import ./access { Office }
import ./delivery { Delivery, Notice, NoticeKind, Recipient }
import ./forecast { Forecast }
import ./paging { Page, Wanted }
import ./state { State, database }

// A room slips without anyone recording a thing, so the forecast is reviewed by the clock.
const review_period = 10s

// Other writers wait for a review, so it leaves any more, whose deadlines are later, for the next.
const max_edits_per_review = 20_000

pub fn add_routes(edit router: http.Router<Text>) {
  router.read("GET /notices", list)
  router.background(() => jobs.every(database, "review forecasts", review_period, review))
  router.background(
    () => jobs.when_due(database, state => state.messages.times(it => it.deadline), close_deadline)
  )
}

// Saves a notice for the message's sender, and returns its id.
pub fn tell(
  edit state: State,
  edit tx: Tx,
  kind: NoticeKind,
  message: Str,
  take recipients: List<Recipient>,
) -> Text {
  id = tx.new_id()
  state.notices.insert((state.message(message).sender, id), Notice {
    kind,
    message,
    at: tx.now,
    recipients,
  })

  id
}

// Warns the sender of each delivery that has newly come to be at risk. One that recovers and then
// slips again gets another warning.
fn review(edit state: State, edit tx: Tx) {
  tx.allow_when_full()
  watched = state.deliveries.all_by(it => it.open).from(tx.now).keys()
  if watched.is_empty() { return }

  var forecast = Forecast(state, tx.now), slipped = Map<Text, List<Recipient>>(), edits = 0
  for id in watched {
    if edits == max_edits_per_review { break }
    delivery = state.delivery(id)
    is_at_risk = forecast.is_at_risk(delivery)
    if is_at_risk == delivery.is_warned { continue }
    if is_at_risk {
      slipped.get_or_insert(delivery.message, []).push(delivery.recipient)
    }

    state.deliveries.put(id, Delivery { ..delivery, is_warned: is_at_risk })
    edits += 1
  }

  for message, recipients in slipped {
    _ = tell(edit state, edit tx, :at_risk, message, recipients)
  }
}

// This may run late, as after a restart, so it goes by when each delivery was handed over and not
// just by whether it has been.
fn close_deadline(edit state: State, edit tx: Tx, id: Str) {
  // It always deals with the deadline, and `State.rules` says what that takes.
  claim state.messages.row(id) is some(closed) and closed.outcome is not :pending

  tx.allow_when_full()
  var message = state.message(id)
  late = state.missed_by(id)
  message.outcome = if late.is_empty() {
    :met
  } else {
    :missed(tell(edit state, edit tx, :missed, id, late))
  }

  state.messages.put(id, message)
}

data NoticeView is Json {
  id: Text,
  kind: NoticeKind,
  at: Moment,
  message: Text,
  text: Text,
  recipients: List<Recipient>,
}

fn list(office: Office, request: Request, wanted: Wanted) -> Page<NoticeView> {
  database.read(request, state => {
    own = state.notices.all().under(office.caller.id).reversed()
    paging.of(own.page(wanted.from, wanted.limit, ((_, id), notice) => {
      Notice { kind, message, at, recipients } = notice
      NoticeView { id, kind, at, message, text: state.message(message).text, recipients }
    }))
  })
}
