// When each delivery is expected to reach its recipient.
import ./delivery { Delivery, Recipient }
import ./projection { Projection, Span, end_of_time, shortest_break }
import ./state { State }
import ./whereabouts { Stay }

// All that a delivery's forecast depends on. `holder` is the room that has collected it.
type Errand { recipient: Recipient, holder: Text?, interrupts: Bool }

// A forecast for one State at one moment. It remembers its answers, since many deliveries share
// one.
pub type Forecast { pub readonly week: Projection, known: Map<Errand, Moment?> = Map() }
  claim every errand, answer in @known { answer == first_chance(@week, errand) }

pub fn Forecast.new(state: State, now: Moment) -> Forecast {
  Forecast { week: projection.project(state, now) }
}

// Returns none if the delivery isn't open, or if the timetable has no chance for it.
pub fn Forecast.expected_at(edit self, delivery: Delivery) -> Moment? {
  if not delivery.is_open() { return none }
  errand = Errand { recipient: delivery.recipient, holder: delivery.holder(), interrupts: true }

  if delivery.urgency is :emergency { return @look_up(errand) }

  // An authorization may lapse before its pupil comes to a room.
  if delivery.may_interrupt(@week.now)
      and @look_up(errand) is some(at)
      and delivery.may_interrupt(at) {
    return at
  }

  @look_up(Errand { ..errand, interrupts: false })
}

spec fn has_chance(week: Projection, delivery: Delivery, interrupts: Bool) -> Bool {
  errand = Errand { recipient: delivery.recipient, holder: delivery.holder(), interrupts }
  first_chance(week, errand) is some(at)
    and at <= delivery.deadline
    and (not interrupts or delivery.may_interrupt(at))
}

// Whether the recipient's stay has begun in a room that may be given the delivery.
spec fn can_go_out_now(week: Projection, delivery: Delivery) -> Bool {
  any stay in stays_of(week, delivery.recipient) {
    stay.from <= week.now
      and (delivery.progress is :waiting or delivery.progress == :collected(stay.room))
  }
}

// Whether the recipient is now in the room that last returned the delivery.
spec fn is_missing(week: Projection, delivery: Delivery) -> Bool {
  errand = Errand { recipient: delivery.recipient, holder: delivery.returned_by, interrupts: true }
  delivery.returned_by is not none and first_chance(week, errand) is some(at) and at <= week.now
}

// Whether the timetable has no break for the delivery by its deadline, and no interruption either,
// or it's an emergency that can't go out now or whose recipient couldn't be found.
pub spec fn is_out_of_reach(week: Projection, delivery: Delivery) -> Bool {
  delivery.progress is :waiting | :collected(_) and match delivery.urgency {
    :emergency => not has_chance(week, delivery, true)
      or not can_go_out_now(week, delivery)
      or is_missing(week, delivery)
    :authorized(_) | :asked_again(_) =>
      not has_chance(week, delivery, true) and not has_chance(week, delivery, false)
    :routine | :requested | :declined => not has_chance(week, delivery, false)
  }
}

// Returns the room that last returned an open emergency, while its recipient is taken to be there.
pub fn Forecast.returned_by(edit self, delivery: Delivery) -> Text? {
  if not delivery.is_open() { return none }
  room = try delivery.returned_by
  errand = Errand { recipient: delivery.recipient, holder: room, interrupts: true }
  if @look_up(errand) is some(at) and at <= @week.now { room } else { none }
}

// Whether the delivery is still on its way, and isn't expected by its deadline. An emergency is
// also at risk if it isn't expected now, or its recipient's room has returned it.
pub fn Forecast.is_at_risk(edit self, delivery: Delivery) -> Bool {
  claim if is_out_of_reach(@week, delivery) { result }

  if @returned_by(delivery) is not none { return true }
  needed_by = if delivery.urgency is :emergency {
    min(delivery.deadline, @week.now)
  } else {
    delivery.deadline
  }

  delivery.is_open() and not (@expected_at(delivery) is some(at) and at <= needed_by)
}

fn Forecast.look_up(edit self, errand: Errand) -> Moment? {
  if @known.get(errand) is some(answer) { return answer }
  answer = first_chance(@week, errand)
  @known[errand] = answer
  answer
}

fn stays_of(week: Projection, recipient: Recipient) -> List<Stay> {
  match recipient {
    :room(room) => [Stay { room, from: week.now, until: end_of_time }]
    :pupil(pupil) => whereabouts.stays(week, pupil)
  }
}

fn first_chance(week: Projection, errand: Errand) -> Moment? {
  // It's during one of the recipient's stays. If a room holds it, the stay is in that room, even if
  // it may interrupt.
  claim if result is some(at) {
    any stay in stays_of(week, errand.recipient) {
      (errand.holder is none or errand.holder == stay.room)
        and (at == stay.from or stay.from < at < stay.until)
    }
  }

  for stay in stays_of(week, errand.recipient) {
    if errand.holder is some(holder) and holder != stay.room { continue }
    if errand.interrupts { return stay.from }

    // A room that's quiet now can collect it now, however soon it's meant to start.
    if stay.from == week.now and not week.is_testing_in(stay.room) { return week.now }
    if first_gap(week.breaks(stay.room), stay) is some(at) { return at }
  }

  none
}

// Returns the first time at which the stay overlaps a break for long enough.
fn first_gap(breaks: [Span], stay: Stay) -> Moment? {
  for gap in breaks {
    from = max(gap.from, stay.from)
    if min(gap.until, stay.until) - from >= shortest_break { return from }
  }

  none
}
