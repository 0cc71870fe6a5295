// A message, and its way to each room or pupil that it's for.
import json { Json }

pub type MessageText = Text where 1 <= it.size <= 2_000

// What became of a message's deadline. A miss has the id of the notice that told the sender.
pub type Outcome = pending | met | missed(Text)

// `sender` is an account's id, and `sender_name` is what a room is shown.
pub data Message {
  sender: Text,
  sender_name: Text,
  text: MessageText,
  sent_at: Moment,
  deadline: Moment,
  is_emergency: Bool,
  is_withdrawn: Bool = false,
  outcome: Outcome = :pending,
}

pub type Recipient = room(Text) | pupil(Text)
pub Recipient is Json

// The recipient as an index's key.
pub fn Recipient.key(self) -> (Text, Text) {
  match self {
    :room(id) => ("room", id)
    :pupil(id) => ("pupil", id)
  }
}

// The four in the middle are the steps of asking the principal for an interruption. An
// authorization has the id of the account that gave it. `asked_again` is an authorization, in force
// until it lapses, with a new request beside it.
pub type Urgency = routine | requested | declined | authorized(Text) | asked_again(Text) | emergency

pub fn Urgency.awaits_decision(self) -> Bool { self is :requested | :asked_again(_) }

// It may have lapsed.
pub fn Urgency.has_authorization(self) -> Bool { self is :authorized(_) | :asked_again(_) }

// A proctor collects a delivery in a bundle, and then says whether they handed it over. In between
// only their room has it, so no other can hand it over too.
pub type Progress =
  | waiting
  | collected(room: Text)
  | handed_over(room: Text, at: Moment)
  | withdrawn(at: Moment)

// `deadline` is the message's. `is_warned` means that it's at risk, and its sender has been told.
// `authorized_until` is set if the deadline is changed after an interruption has been authorized.
// `returned_by` is the room that last returned it, and only an emergency has that.
pub data Delivery {
  message: Text,
  recipient: Recipient,
  deadline: Moment,
  urgency: Urgency,
  progress: Progress = :waiting,
  is_warned: Bool = false,
  authorized_until: Moment? = none,
  returned_by: Text? = none,
}

pub fn Delivery.is_open(self) -> Bool { @progress is :waiting | :collected(_) }

// An interruption is authorized in order to meet a deadline, so that lapses once it has passed. A
// later deadline doesn't put that off, since the principal hasn't agreed to it.
pub fn Delivery.lapses_at(self) -> Moment {
  claim result <= @deadline

  if @authorized_until is some(until) { min(until, @deadline) } else { @deadline }
}

pub fn Delivery.may_interrupt(self, now: Moment) -> Bool {
  claim result
    == (@urgency is :emergency
      or @urgency is :authorized(_) | :asked_again(_) and now <= @lapses_at())

  match @urgency {
    :emergency => true
    :authorized(_) | :asked_again(_) => now <= @lapses_at()
    :routine | :requested | :declined => false
  }
}

// Any warning was about the old deadline, so the new one gets its own.
pub fn Delivery.with_deadline(self, deadline: Moment) -> Delivery {
  // It lets a test be interrupted at no time when it couldn't have been before.
  claim every time: Moment {
    if result.may_interrupt(time) { @may_interrupt(time) }
  }

  // Nor does it take away what was allowed, up to the new deadline.
  claim every time: Moment {
    if @may_interrupt(time) and time <= deadline { result.may_interrupt(time) }
  }

  authorized_until: Moment? = if @urgency.has_authorization() { @lapses_at() } else { none }
  Delivery { ..self, deadline, is_warned: false, authorized_until }
}

pub fn Delivery.with_request(self) -> Delivery {
  claim result.urgency.awaits_decision()

  if @urgency is :authorized(by) | :asked_again(by) {
    return Delivery { ..self, urgency: :asked_again(by) }
  }

  Delivery { ..self, urgency: :requested }
}

// Returns the room that has collected it and not yet settled it.
pub fn Delivery.holder(self) -> Text? {
  if @progress is :collected(room) { room } else { none }
}

// Whether it had been handed over or withdrawn by its deadline.
pub fn Delivery.was_in_time(self) -> Bool {
  match @progress {
    :handed_over(_, at) | :withdrawn(at) => at <= @deadline
    :waiting | :collected(_) => false
  }
}

pub type NoticeKind = at_risk | missed | authorized | declined | withdrawn

// Tells a sender what has happened to their message, for these recipients.
pub data Notice { kind: NoticeKind, message: Text, at: Moment, recipients: List<Recipient> }
