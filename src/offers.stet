// Works out which deliveries may reach a room now.
import ./delivery { Delivery, Recipient }
import ./state { SectionKey, State }
import ./whereabouts { is_in }

// Both are by the deliveries' ids. `ready` is what the room may collect, or has collected and not
// settled, in case the reply that had it was lost. `to_settle` is what it holds for pupils who have
// left, which can't follow them until it's returned.
pub data Offer { ready: Map<Text, Delivery>, to_settle: Map<Text, Delivery> }

spec fn may_disturb(state: State, delivery: Delivery, room: Str, now: Moment) -> Bool {
  delivery.may_interrupt(now) or not state.has_anyone_testing(room)
}

// Whether the room should be given that delivery now.
pub spec fn is_due(state: State, id: Text, room: Str, now: Moment) -> Bool {
  state.deliveries.row(id) is some(it)
    and (it.progress is :waiting or it.progress == :collected(room))
    and is_in(state, it.recipient, room, now)
    and may_disturb(state, it, room, now)
}

// Whether the room should be asked to settle that delivery, because its pupil has left.
pub spec fn is_left_behind(state: State, id: Text, room: Str, now: Moment) -> Bool {
  state.deliveries.row(id) is some(it)
    and it.progress == :collected(room)
    and not is_in(state, it.recipient, room, now)
    and may_disturb(state, it, room, now)
}

pub fn offer_for(state: State, room: Str, now: Moment) -> Offer {
  claim every id: Text { result.ready.has(id) == is_due(state, id, room, now) }
  claim every id: Text {
    result.to_settle.has(id) == is_left_behind(state, id, room, now)
  }

  claim every id, it in result.ready { state.deliveries.row(id) == some(it) }
  claim every id, it in result.to_settle {
    state.deliveries.row(id) == some(it) and it.progress == :collected(room)
  }

  // Nothing that's been handed over or withdrawn comes back, and nor does what another room holds.
  claim every _, it in result.ready { it.progress is :waiting or it.progress == :collected(room) }

  // Even what it has collected before is for this room, or for a pupil who is in it now.
  claim every _, it in result.ready { is_in(state, it.recipient, room, now) }

  // An emergency for a pupil who is testing is offered to their room, and to no other.
  claim every id: Text {
    every key: SectionKey {
      if state.tests_in_one_place()
          and state.deliveries.row(id) is some(it)
          and it.urgency is :emergency
          and it.progress is :waiting
          and it.recipient is :pupil(pupil)
          and state.is_testing_at(key, pupil)
          and whereabouts.room_of(state, pupil, now) returns _ {
        result.ready.has(id) == (key.0 == room)
      }
    }
  }

  // Nobody who is testing is disturbed without cause.
  claim if state.has_anyone_testing(room) {
    every _, it in result.ready { it.urgency is :emergency | :authorized(_) | :asked_again(_) }
  }

  claim if state.has_anyone_testing(room) {
    (every _, it in result.ready { it.may_interrupt(now) })
      and every _, it in result.to_settle { it.may_interrupt(now) }
  }

  present = recipients_in(state, room, now)
  var ready = held_by(state, room), to_settle = copy ready
  ready.retain((_, it) => present.has(it.recipient))
  to_settle.retain((_, it) => not present.has(it.recipient))
  add_waiting(edit ready, state, present.keys())
  prove every id: Text {
    if is_due(state, id, room, now) {
      state.deliveries.row(id) is some(it) and present.has(it.recipient)
    }
  }

  prove every id: Text {
    if is_due(state, id, room, now) { ready.has(id) }
  }

  prove every id, it in ready { state.deliveries.row(id) == some(it) }

  if state.is_testing_in(room) {
    ready.retain((_, it) => it.may_interrupt(now))
    to_settle.retain((_, it) => it.may_interrupt(now))
  }

  Offer { ready, to_settle }
}

fn seated_in(state: State, room: Str) -> Set<Text> {
  claim every pupil: Text {
    if state.has_seat_in(room, pupil) { result.has(pupil) }
  }

  var seated = Set.of(state.pupil_traces.all_with_key(it => it.room, room).keys())
  for row in state.sections.all().under(room) {
    invariant every id: Text {
      if state.sections.row((room, id)) is some(section) and not _rest.rows_left().has((room, id)) {
        every pupil: Text {
          if section.seats.has(pupil) { seated.has(pupil) }
        }
      }
    }

    seated.extend(row.read(section => section.seats.keys()))
  }

  seated
}

fn has_any_open(state: State, recipient: Recipient) -> Bool {
  claim every id: Text {
    if state.deliveries.row(id) is some(it) and it.is_open() and it.recipient == recipient {
      result
    }
  }

  for _ in state.deliveries.all_with_key(it => it.open_for, recipient.key()) { return true }
  false
}

// Returns the room itself, and the pupils in it for whom something is on its way.
fn recipients_in(state: State, room: Str, now: Moment) -> Set<Recipient> {
  claim every recipient in result { is_in(state, recipient, room, now) }
  claim every id: Text {
    if state.deliveries.row(id) is some(it)
        and it.is_open()
        and is_in(state, it.recipient, room, now) {
      result.has(it.recipient)
    }
  }

  seated = seated_in(state, room)
  var present = Set<Recipient>()
  present.add(:room(room))
  for pupil in seated {
    invariant present.has(:room(room))
    invariant every id: Text {
      if state.deliveries.row(id) is some(it)
          and it.is_open()
          and it.recipient is :pupil(seen)
          and seated.has(seen)
          and not _rest.has(seen)
          and whereabouts.room_of(state, seen, now) == room {
        present.has(it.recipient)
      }
    }

    if has_any_open(state, :pupil(pupil)) and whereabouts.room_of(state, pupil, now) == room {
      present.add(:pupil(pupil))
    }
  }

  present
}

fn held_by(state: State, room: Str) -> Map<Text, Delivery> {
  claim every id, it in result { state.deliveries.row(id) == some(it) }
  claim every id: Text {
    result.has(id) == (state.deliveries.row(id) is some(it) and it.progress == :collected(room))
  }

  state.deliveries.all_with_key(it => it.held, room).to_map()
}

fn waiting_for(state: State, recipient: Recipient) -> List<(Text, Delivery)> {
  claim every it in result {
    state.deliveries.row(it.0) == some(it.1)
      and it.1.progress is :waiting
      and it.1.recipient == recipient
  }

  claim every id: Text {
    if state.deliveries.row(id) is some(it)
        and it.progress is :waiting
        and it.recipient == recipient {
      result.has((id, it))
    }
  }

  var found = state.deliveries.all_with_key(it => it.open_for, recipient.key()).to_list()
  found.retain(((_, delivery)) => delivery.progress is :waiting)
  found
}

fn add_waiting(edit found: Map<Text, Delivery>, state: State, recipients: [Recipient]) {
  claim every id, it in found {
    (old found).get(id) == some(it)
      or state.deliveries.row(id) == some(it)
        and it.progress is :waiting
        and recipients.has(it.recipient)
  }

  claim every id, _ in old found { found.has(id) }
  claim every id: Text {
    if state.deliveries.row(id) is some(it)
        and it.progress is :waiting
        and recipients.has(it.recipient) {
      found.has(id)
    }
  }

  for recipient in recipients {
    for (id, delivery) in waiting_for(state, recipient) { found[id] = delivery }
  }
}
