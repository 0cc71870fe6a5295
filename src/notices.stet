// Tells senders about their messages' deadlines.
import json { Json }
import server/http { Request }
import server/jobs
import server/saved_state { Tx }
import server/verbs { Verbs }
import ./access { Office }
import ./delivery { Delivery, Notice, NoticeKind, Outcome, Recipient }
import ./forecast { Forecast, is_out_of_reach }
import ./paging { Page, Wanted }
import ./projection { Projection, project }
import ./state { State, database, has_new_warning, marks_warned_only_with_a_notice }

// A room slips without anyone recording a thing, so the forecast is reviewed by the clock.
const review_period = 10s

// Other writers wait for a review, so it leaves any more, whose deadlines are later, for the next.
const max_edits_per_review = 20_000

pub fn add_routes(edit router: http.Router<Text>) {
  router.read("GET /notices", list)
  router.background(() => jobs.every(database, "review forecasts", review_period, review))
  router.background(
    () => jobs.when_due(database, state => state.messages.times(it => it.deadline), close_deadline)
  )
}

// Saves a notice for the message's sender, and returns its id.
pub fn tell(
  edit state: State,
  edit tx: Tx,
  kind: NoticeKind,
  message: Str,
  take recipients: List<Recipient>,
) -> Text {
  id = tx.new_id()
  state.notices.insert((state.message(message).sender, id), Notice {
    kind,
    message,
    at: tx.now,
    recipients,
  })

  id
}

// Whether the delivery's deadline is still to come, and it's out of the projected timetable's
// reach.
spec fn needs_warning(state: State, id: Text, now: Moment, week: Projection) -> Bool {
  state.deliveries.row(id) is some(delivery)
    and delivery.deadline >= now
    and is_out_of_reach(week, delivery)
}

// Returns the first `limit` deliveries, by deadline, whose `is_warned` is out of date.
fn out_of_date(state: State, now: Moment, limit: Size) -> List<(Text, Delivery)> {
  claim every it in result { state.deliveries.row(it.0) == some(it.1) and it.1.is_open() }
  claim every it in result {
    not (it.1.is_warned and needs_warning(state, it.0, now, project(state, now)))
  }

  claim result.size == limit or every id: Text {
    if needs_warning(state, id, now, project(state, now)) {
      state.deliveries.row(id) is some(it) and (it.is_warned or result.has((id, it)))
    }
  }

  watched = state.deliveries.all_by(it => it.open).from(now).keys()
  prove every id: Text {
    if state.deliveries.row(id) is some(it) and it.is_open() and it.deadline >= now {
      watched.has(id)
    }
  }

  prove every id in watched { state.deliveries.row(id) is some(it) and it.is_open() }

  if watched.is_empty() { return [] }

  var forecast = Forecast(state, now), found = List<(Text, Delivery)>()
  for done, id in watched {
    invariant identical(forecast.week, project(state, now))
    invariant every it in found { state.deliveries.row(it.0) == some(it.1) and it.1.is_open() }
    invariant every seen in watched[..done] {
      if needs_warning(state, seen, now, forecast.week) {
        state.deliveries.row(seen) is some(it) and (it.is_warned or found.has((seen, it)))
      }
    }

    if found.size == limit { return found }
    delivery = state.delivery(id)
    if forecast.is_at_risk(delivery) != delivery.is_warned { found.push((id, delivery)) }
  }

  found
}

// Whether each new notice names only recipients of these deliveries.
spec fn warns_only_of(before: State, after: State, slipped: [Delivery]) -> Bool {
  every key: (Text, Text) {
    if before.notices.row(key) is none and after.notices.row(key) is some(notice) {
      every recipient in notice.recipients {
        slipped.any(it => it.message == notice.message and it.recipient == recipient)
      }
    }
  }
}

// Gives the sender of each of these deliveries one notice for each message.
fn warn_senders(edit state: State, edit tx: Tx, slipped: [Delivery]) {
  claim every delivery in slipped { has_new_warning(old state, state, delivery) }
  claim warns_only_of(old state, state, slipped)

  by_message = slipped.group_by(delivery => delivery.message)
  for message, deliveries in by_message {
    invariant every key: (Text, Text) {
      if (old state).notices.row(key) is some(notice) { state.notices.row(key) == notice }
    }

    invariant every delivery in slipped {
      _rest.has(delivery.message) or has_new_warning(old state, state, delivery)
    }

    invariant warns_only_of(old state, state, slipped)

    _ = tell(edit state, edit tx, :at_risk, message, deliveries.map(it => it.recipient))
  }
}

// Warns the sender of each delivery that has newly come to be at risk. One that recovers and then
// slips again gets another warning.
fn review(edit state: State, edit tx: Tx) {
  claim marks_warned_only_with_a_notice(old state, state)

  // Unless it has more to do than one review may, it leaves nobody unwarned.
  claim out_of_date(old state, tx.now, 20_000).size == 20_000 or every id: Text {
    if needs_warning(old state, id, tx.now, project(old state, tx.now)) {
      state.deliveries.row(id)?.is_warned == true
    }
  }

  tx.allow_when_full()
  stale = out_of_date(state, tx.now, max_edits_per_review)
  slipped = stale.map(((_, delivery)) => delivery).filter(delivery => not delivery.is_warned)
  warn_senders(edit state, edit tx, slipped)
  for done, (id, delivery) in stale {
    invariant every it in stale[..done] {
      state.deliveries.row(it.0)?.is_warned == not it.1.is_warned
    }

    invariant every key: Text {
      state.deliveries.row(key) == (old state).deliveries.row(key) or stale.any(it => it.0 == key)
    }

    state.deliveries.put(id, Delivery { ..delivery, is_warned: not delivery.is_warned })
  }
}

// Tells the sender who was without the message at its deadline, if anyone was. This may run late,
// as after a restart, so it goes by when each delivery was handed over and not just by whether it
// has been.
pub fn tell_of_miss(edit state: State, edit tx: Tx, id: Str) -> Outcome {
  late = state.missed_by(id)
  if late.is_empty() { :met } else { :missed(tell(edit state, edit tx, :missed, id, late)) }
}

fn close_deadline(edit state: State, edit tx: Tx, id: Str) {
  // It always deals with the deadline, and `State.rules` says what that takes.
  claim state.messages.row(id) is some(closed) and closed.outcome is not :pending

  tx.allow_when_full()
  var message = state.message(id)
  message.outcome = tell_of_miss(edit state, edit tx, id)
  state.messages.put(id, message)
}

data NoticeView is Json {
  id: Text,
  kind: NoticeKind,
  at: Moment,
  message: Text,
  text: Text,
  recipients: List<Recipient>,
}

fn list(office: Office, request: Request, wanted: Wanted) -> Page<NoticeView> {
  database.read(request, state => {
    own = state.notices.all().under(office.caller.id).reversed()
    paging.of(own.page(wanted.from, wanted.limit, ((_, id), notice) => {
      Notice { kind, message, at, recipients } = notice
      NoticeView { id, kind, at, message, text: state.message(message).text, recipients }
    }))
  })
}
