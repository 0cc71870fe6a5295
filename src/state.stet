// The stored data, and the rules that every change to it has to pass.
import server/saved_state { Tx }
import server/store
import ./access { Role }
import ./delivery { Delivery, Message, Notice, Recipient }
import ./names { Id, Name }
import ./removal { PupilTrace, RoomTrace }
import ./section { Section }
import ./skipping
import ./whereabouts

// `proctors` has the ids of their accounts.
pub data Room { name: Name, proctors: List<Text> }

// 50 is time and a half.
pub type ExtraPercent = Int where 0 <= it <= 300

pub data Pupil { name: Name, extra_percent: ExtraPercent, groups: List<Id> }
pub data PupilIndexes { group: store.Index<Text> }

pub PupilIndexes is store.Indexes<Text, Pupil> {
  fn add_keys(edit self, _id: Text, pupil: Pupil) {
    claim every group: Text {
      @group.has(group) == (pupil.groups.any(it => it == group) or (old @group).has(group))
    }

    for group in pupil.groups { @group.add(group) }
  }
}

// A room's id, and the section's id within that room.
pub type SectionKey = (Text, Text)

// `started_in` is by room.
pub data SectionIndexes { pupil: store.Index<Text>, started_in: store.Index<Text> }

pub SectionIndexes is store.Indexes<SectionKey, Section> {
  fn add_keys(edit self, key: SectionKey, section: Section) {
    claim every pupil: Text {
      @pupil.has(pupil) == (section.seats.has(pupil) or (old @pupil).has(pupil))
    }

    claim every room: Text {
      @started_in.has(room)
        == (room == key.0 and section.was_started() or (old @started_in).has(room))
    }

    for pupil, _ in section.seats { @pupil.add(pupil) }
    if section.was_started() { @started_in.add(key.0) }
  }
}

// `room` is where the pupil last finished a section that has been removed.
pub data TraceIndexes { room: store.Index<Text> }

pub TraceIndexes is store.Indexes<Text, PupilTrace> {
  fn add_keys(edit self, _pupil: Text, trace: PupilTrace) {
    if trace.last is some(last) { @room.add(last.room) }
  }
}

pub data MessageIndexes { deadline: store.Due }

pub MessageIndexes is store.Indexes<Text, Message> {
  fn add_keys(edit self, _id: Text, message: Message) {
    if message.outcome is :pending { @deadline.add(message.deadline) }
  }
}

// `open` and `requested` are by deadline, `open_for` by recipient and `held` by room.
pub data DeliveryIndexes {
  message: store.Index<Text>,
  addressee: store.Index<(Text, Text, Text)>,
  open: store.Index<Moment>,
  requested: store.Index<Moment>,
  open_for: store.Index<(Text, Text)>,
  held: store.Index<Text>,
}

pub DeliveryIndexes is store.Indexes<Text, Delivery> {
  fn add_keys(edit self, _id: Text, delivery: Delivery) {
    (kind, id) = delivery.recipient.key()
    @message.add(delivery.message)
    @addressee.add_unique((delivery.message, kind, id))  // Nobody gets two copies of one message.
    if delivery.is_open() { @open.add(delivery.deadline) }
    if delivery.is_open() and delivery.urgency.awaits_decision() {
      @requested.add(delivery.deadline)
    }

    if delivery.is_open() { @open_for.add((kind, id)) }
    if delivery.progress is :collected(room) { @held.add(room) }
  }
}

pub type State {
  pub rooms: store.Table<Text, Room> = store.Table(),
  pub pupils: store.Table<Text, Pupil, store.InMemory, PupilIndexes> = store.Table(),
  pub sections: store.Table<SectionKey, Section, store.InMemory, SectionIndexes> = store.Table(),
  pub room_traces: store.Table<Text, RoomTrace> = store.Table(),
  pub pupil_traces: store.Table<Text, PupilTrace, store.InMemory, TraceIndexes> = store.Table(),
  pub messages: store.Table<Text, Message, store.InMemory, MessageIndexes> = store.Table(),
  pub deliveries: store.Table<Text, Delivery, store.InMemory, DeliveryIndexes> = store.Table(),
  pub notices: store.Table<(Text, Text), Notice> = store.Table(),  // by sender and id
}

pub State is store.Tables

// For an id that another row holds.
pub fn State.pupil(self, id: Str) -> Pupil {
  @pupils.get(id) else panic("pupils are never removed")
}

// For a key that was found or saved in the same change.
pub fn State.section(self, key: SectionKey) -> Section {
  @sections.get(key) else panic("it was just there")
}

pub fn State.room_trace(self, room: Str) -> RoomTrace { @room_traces.get(room) else RoomTrace {} }

pub fn State.pupil_trace(self, pupil: Str) -> PupilTrace {
  @pupil_traces.get(pupil) else PupilTrace {}
}

// For an id that an index or another row holds.
pub fn State.message(self, id: Str) -> Message {
  @messages.get(id) else panic("messages are never removed")
}

pub fn State.delivery(self, id: Str) -> Delivery {
  @deliveries.get(id) else panic("deliveries are never removed")
}

pub spec fn State.has_anyone_testing(self, room: Str) -> Bool {
  any id: Text {
    @sections.row((room, id)) is some(section) and any _, seat in section.seats { seat is :testing }
  }
}

// Returns the id of the room's section that's under way.
pub fn State.under_way_in(self, room: Str) -> Text? {
  claim (result is not none) == @has_anyone_testing(room)
  claim if result is some(id) {
    @sections.row((room, id)) is some(it) and it.phase.is_under_way()
  }

  for row in @sections.all().under(room) {
    if row.read(section => section.phase.is_under_way()) {
      prove @sections.row((room, row.key().1)) is some(section)
        and any _, seat in section.seats { seat is :testing }
      return row.key().1
    }
  }

  none
}

pub fn State.is_testing_in(self, room: Str) -> Bool {
  claim result == @has_anyone_testing(room)

  @under_way_in(room) is not none
}

pub fn State.is_pupil_testing(self, pupil: Str) -> Bool {
  claim if result {
    any key: SectionKey { @is_testing_at(key, pupil) }
  }

  claim if not result {
    every key: SectionKey { not @is_testing_at(key, pupil) }
  }

  for row in @sections.all_with_key(it => it.pupil, pupil) {
    if row.read(section => section.is_testing(pupil)) { return true }
  }

  false
}

pub fn State.deliveries_are_due_at(self, message: Str, deadline: Moment) -> Bool {
  claim result == every id: Text {
    if @deliveries.row(id) is some(it) and it.message == message { it.deadline == deadline }
  }

  @deliveries.all_with_key(it => it.message, message).values().all(it => it.deadline == deadline)
}

// Whether that delivery of the message was neither handed over nor withdrawn by its deadline.
pub spec fn State.is_late(self, message: Str, id: Text) -> Bool {
  @deliveries.row(id) is some(delivery)
    and delivery.message == message
    and not (delivery.progress is :handed_over(_, at) | :withdrawn(at) and at <= delivery.deadline)
}

pub fn State.missed_by(self, message: Str) -> List<Recipient> {
  // It lists everyone who was without the message at its deadline, and nobody else.
  claim every id: Text {
    if @is_late(message, id) { @deliveries.row(id) is some(it) and result.has(it.recipient) }
  }

  claim every recipient in result {
    any id: Text {
      @is_late(message, id) and @deliveries.row(id)?.recipient == recipient
    }
  }

  var late = List<Recipient>()
  for (id, delivery) in @deliveries.all_with_key(it => it.message, message).to_list() {
    if not delivery.was_in_time() { late.push(delivery.recipient) }
  }

  late
}

// `jobs.when_due` goes by this index, so it looks at every message whose deadline hasn't been dealt
// with, and does so at that deadline.
pub proof fn pending_messages_are_watched(state: State, id: Text, time: Moment) {
  claim state.messages.rows_with(it => it.deadline.index, time).has(id)
    == (state.messages.row(id) is some(it) and it.outcome is :pending and it.deadline == time)
}

pub spec fn State.is_testing_at(self, key: SectionKey, pupil: Str) -> Bool {
  @sections.row(key) is some(section) and section.seats.get(pupil) is some(:testing)
}

// That includes their seat in the last of the removed sections that they finished.
pub spec fn State.has_seat_in(self, room: Str, pupil: Str) -> Bool {
  @pupil_trace(pupil).last is some(last) and last.room == room or any id: Text {
    @sections.row((room, id)) is some(section) and section.seats.has(pupil)
  }
}

// No pupil is testing in two sections at once.
pub spec fn State.tests_in_one_place(self) -> Bool {
  every pupil: Text {
    every one: SectionKey {
      every other: SectionKey {
        if @is_testing_at(one, pupil) and @is_testing_at(other, pupil) { one == other }
      }
    }
  }
}

pub proof fn nobody_is_testing_at_first() { claim State {}.tests_in_one_place() }

// Whether everyone who has been moved or reopened has the same minutes, kept break and time worked.
spec fn keeps_pupils_time(before: State, after: State, now: Moment) -> Bool {
  every pupil: Text {
    every from: SectionKey {
      every to: SectionKey {
        if before.sections.row(from) is some(was)
            and after.sections.row(to) is some(it)
            and it.is_testing(pupil)
            and (if from == to {
              was.seats.get(pupil) is some(:finished(_))
            } else {
              was.is_testing(pupil)
            }) {
          it.paper(pupil, now) == was.paper(pupil, now)
        }
      }
    }
  }
}

// Whether everyone who comes late or is moved gets their own clock, and keeps it.
spec fn gives_own_clocks(before: State, after: State) -> Bool {
  every pupil: Text {
    every key: SectionKey {
      if after.sections.row(key) is some(it) and not it.own_clocks.has(pupil) {
        (if before.sections.row(key) is some(was) and was.phase is not :planned {
          not was.own_clocks.has(pupil)
            and not (was.seats.get(pupil) is some(:absent) and it.is_testing(pupil))
        })
          and every from: SectionKey {
            not (from != key and before.is_testing_at(from, pupil) and it.is_testing(pupil))
          }
      }
    }
  }
}

// Whether those who have finished a section are marked as gone just when it runs again after their
// stay is over, and are left so.
pub spec fn brings_nobody_back(before: State, after: State, now: Moment) -> Bool {
  every pupil: Text {
    every key: SectionKey {
      if before.sections.row(key) is some(was)
          and after.sections.row(key) is some(it)
          and was.seats.get(pupil) is some(:finished(_))
          and it.seats.get(pupil) is some(:finished(_)) {
        it.gone.has(pupil)
          == (was.gone.has(pupil)
            or it.phase != was.phase and whereabouts.is_stay_over(before, key.0, was.phase, now))
      }
    }
  }
}

spec fn collects_where_recipients_are(before: State, after: State, now: Moment) -> Bool {
  every id: Text {
    if after.deliveries.row(id) is some(delivery)
        and delivery.progress is :collected(room)
        and before.deliveries.row(id)?.progress != some(delivery.progress) {
      whereabouts.is_in(before, delivery.recipient, room, now)
    }
  }
}

// Whether there's a new notice that warns the delivery's sender about its recipient.
pub spec fn has_new_warning(before: State, after: State, delivery: Delivery) -> Bool {
  after.messages.row(delivery.message) is some(message) and any id: Text {
    before.notices.row((message.sender, id)) is none
      and after.notices.row((message.sender, id)) is some(notice)
      and notice.kind is :at_risk
      and notice.message == delivery.message
      and notice.recipients.has(delivery.recipient)
  }
}

pub spec fn marks_warned_only_with_a_notice(before: State, after: State) -> Bool {
  every id: Text {
    if after.deliveries.row(id) is some(delivery)
        and delivery.is_warned
        and before.deliveries.row(id)?.is_warned != true {
      has_new_warning(before, after, delivery)
    }
  }
}

// A withdrawn message misses no deadline, so its sender has to know of that.
spec fn tells_of_withdrawals(before: State, after: State, user_id: Str) -> Bool {
  every message: Text {
    if after.messages.row(message) is some(later)
        and later.is_withdrawn
        and later.sender != user_id
        and before.messages.row(message)?.is_withdrawn != true {
      any id: Text {
        after.notices.row((later.sender, id)) is some(notice)
          and notice.kind is :withdrawn
          and notice.message == message
      }
    }
  }
}

// Whether that recipient has a delivery of the message, and it hasn't been handed over.
pub spec fn State.is_without(self, message: Str, recipient: Recipient) -> Bool {
  any id: Text {
    @deliveries.row(id) is some(it)
      and it.message == message
      and it.recipient == recipient
      and it.progress is not :handed_over(_, _)
  }
}

// A miss is left out, since a late handover is one.
spec fn tells_nothing_stale(before: State, after: State) -> Bool {
  every key: (Text, Text) {
    if before.notices.row(key) is none
        and after.notices.row(key) is some(notice)
        and notice.kind is not :missed {
      every recipient in notice.recipients { before.is_without(notice.message, recipient) }
    }
  }
}

// Whether a new notice tells the sender of those who have missed the message's deadline, if any
// have.
fn tells_of_any_miss(before: State, after: State, message: Str, sender: Str) -> Bool {
  late = before.missed_by(message)
  late.is_empty() or not after.notices.all_changes(before.notices, ((reader, _), _, now) => {
    told = now else return true
    not (reader == sender
      and told.kind is :missed
      and told.message == message
      and told.recipients == late)
  })
}

pub const database = saved_state.Database<State>.new()

pub State is saved_state.Stored {
  keeps_members = true
  keeps_jobs = true

  fn rules(before: State, after: State, edit tx: Tx) {
    // A new table won't compile until it's listed here.
    State { rooms, pupils, sections, room_traces, pupil_traces, messages, deliveries, notices } =
      after

    keeps_roster = rooms.all_changes(before.rooms, (_, _, _) => false)
      and pupils.all_changes(before.pupils, (_, _, _) => false)
      and room_traces.all_changes(before.room_traces, (_, _, _) => false)
      and pupil_traces.all_changes(before.pupil_traces, (_, _, _) => false)
    kept_roster = tx.keeps_rule(
      "only the office changes rooms, pupils and their traces",
      keeps_roster or tx.role >= Role.office.rank,
    )
    proved require kept_roster

    by_own_proctor = sections.all_changes(before.sections, ((room, _), _, _) => {
      before.rooms.get(room) is some(found) and access.may_proctor(tx.user_id, tx.role, found)
    })

    kept_by_own_proctor =
      tx.keeps_rule("only a room's proctor or the office changes its sections", by_own_proctor)
    proved require kept_by_own_proctor

    // Otherwise a room could be made to look quiet by replacing or removing its section.
    until_finished = sections.all_changes(before.sections, (_, was, now) => {
      earlier = was else return true
      earlier.seats.all((pupil, seat) => {
        seat is not :testing
          or now is some(later) and match later.seats.get(pupil) {
            some(:testing | :finished(_)) => true
            some(:moved) => after.is_pupil_testing(pupil)
            some(:expected | :absent | :released) | none => false
          }
      })
    })

    kept_until_finished =
      tx.keeps_rule("a pupil is testing until they're recorded as finished", until_finished)
    proved require kept_until_finished

    by_its_sender = messages.all_new_values(
      before.messages,
      message => message.sender,
      sender => sender == tx.user_id and tx.role >= Role.office.rank,
    )
    kept_by_its_sender =
      tx.keeps_rule("only the office sends messages, each under their own name", by_its_sender)
    proved require kept_by_its_sender

    only_withdrawn = messages.all_changes(before.messages, (_, was, now) => {
      (some(earlier), some(later)) = (was, now) else return true
      later.text == earlier.text
        and (later.is_withdrawn == earlier.is_withdrawn
          or later.is_withdrawn
            and (earlier.sender == tx.user_id or tx.role >= Role.principal.rank))
    })

    kept_only_withdrawn = tx.keeps_rule(
      "a message keeps its text, and only its sender or the principal withdraws it",
      only_withdrawn,
    )
    proved require kept_only_withdrawn

    as_sent = deliveries.all_changes(before.deliveries, (_, was, now) => match (was, now) {
      (none, some(new)) => messages.get(new.message) is some(message)
        and not before.messages.has(new.message)
        and new.deadline == message.deadline
        and new.progress is :waiting
      (some(earlier), some(later)) => later.message == earlier.message
        and later.recipient == earlier.recipient
        and (later.deadline == earlier.deadline
          or messages.get(later.message)?.deadline == later.deadline
            and later.progress == earlier.progress)
      (_, none) => false
    })

    kept_as_sent = tx.keeps_rule(
      "a message keeps its recipients, and a new deadline leaves each delivery where it is",
      as_sent,
    )
    proved require kept_as_sent

    senders_deadline = messages.all_changes(before.messages, (id, was, now) => {
      (some(earlier), some(later)) = (was, now) else return true
      later.deadline == earlier.deadline
        or earlier.sender == tx.user_id and after.deliveries_are_due_at(id, later.deadline)
    })

    kept_senders_deadline = tx.keeps_rule(
      "only its sender changes a message's deadline, and for all of its deliveries",
      senders_deadline,
    )
    proved require kept_senders_deadline

    undisturbed = deliveries.all_changes(before.deliveries, (_, was, now) => {
      if now is some(new)
          and new.progress is :collected(room)
          and was?.progress != some(new.progress) {
        new.may_interrupt(tx.now) or not before.is_testing_in(room)
      } else {
        true
      }
    })

    kept_undisturbed =
      tx.keeps_rule("only an interruption reaches a room where anyone is testing", undisturbed)
    proved require kept_undisturbed

    by_its_proctor = deliveries.all_changes(before.deliveries, (_, was, now) => {
      was?.progress == now?.progress or match (was?.progress, now?.progress) {
        (some(:collected(room)), _) | (_, some(:collected(room))) =>
          before.rooms.get(room) is some(found) and access.may_proctor(tx.user_id, tx.role, found)
        else => true
      }
    })

    kept_by_its_proctor = tx.keeps_rule(
      "only a room's proctor or the office collects and settles for it",
      by_its_proctor,
    )
    proved require kept_by_its_proctor

    once = deliveries.all_changes(
      before.deliveries,
      (_, was, now) => match (was?.progress, now?.progress) {
        (some(:waiting), some(:collected(_))) | (some(:collected(_)), some(:waiting)) => true
        (some(:collected(holder)), some(:handed_over(room, at))) => room == holder and at == tx.now
        (some(:waiting | :collected(_)), some(:withdrawn(at))) =>
          at == tx.now and now is some(new) and messages.get(new.message)?.is_withdrawn == true
        (earlier, later) => earlier is none or earlier == later
      },
    )
    kept_once =
      tx.keeps_rule("a delivery is with one room at a time, and is handed over once", once)
    proved require kept_once

    return_recorded = deliveries.all_changes(before.deliveries, (_, was, now) => {
      (some(earlier), some(later)) = (was, now) else return true
      is_returned = earlier.progress is :collected(_) and later.progress is :waiting | :withdrawn(_)
      later.returned_by
        == if is_returned and earlier.urgency is :emergency {
          earlier.holder()
        } else {
          earlier.returned_by
        }
    })

    kept_return_recorded =
      tx.keeps_rule("an emergency keeps the room that last returned it", return_recorded)
    proved require kept_return_recorded

    by_the_principal = deliveries.all_changes(before.deliveries, (_, was, now) => {
      new = now else return true
      message = messages.get(new.message)
      is_principal = tx.role >= Role.principal.rank
      was?.urgency == some(new.urgency) or match new.urgency {
        :routine => was is none
        :emergency => was is none and message?.is_emergency == true
        :requested => message?.sender == tx.user_id
        :declined => is_principal
        :authorized(by) =>
          is_principal and by == tx.user_id and was?.urgency is some(:requested | :asked_again(_))
        :asked_again(by) => message?.sender == tx.user_id and was?.urgency == some(:authorized(by))
      }
    })

    kept_by_the_principal = tx.keeps_rule(
      "only the principal authorizes an interruption, at its sender's request",
      by_the_principal,
    )
    proved require kept_by_the_principal

    not_extended = deliveries.all_changes(before.deliveries, (_, was, now) => {
      (some(earlier), some(later)) = (was, now) else return true
      is_decided_again = (earlier.urgency, later.urgency) is (:asked_again(_), :authorized(_))
      not (earlier.urgency.has_authorization() and later.urgency.has_authorization())
        or is_decided_again
        or later.lapses_at() <= earlier.lapses_at()
    })

    kept_not_extended =
      tx.keeps_rule("an authorization is never extended without a new decision", not_extended)
    proved require kept_not_extended

    not_taken_away = deliveries.all_changes(before.deliveries, (_, was, now) => {
      (some(earlier), some(later)) = (was, now) else return true
      until = min(earlier.lapses_at(), later.deadline)
      not earlier.may_interrupt(until) or later.may_interrupt(until) or later.urgency is :declined
    })

    kept_not_taken_away = tx.keeps_rule(
      "only a refusal or an earlier deadline cuts an authorization short",
      not_taken_away,
    )
    proved require kept_not_taken_away

    // A message is watched for as long as its outcome is pending, so this covers every way out of
    // that.
    sender_told = messages.all_changes(before.messages, (id, was, now) => match (was, now) {
      (none, some(new)) => new.outcome is :pending
      (some(earlier), some(later)) if later.deadline != earlier.deadline => {
        is_overdue = earlier.outcome is :pending and earlier.deadline <= tx.now
        later.sender == earlier.sender
          and later.outcome is :pending
          and (not is_overdue or tells_of_any_miss(before, after, id, earlier.sender))
      }
      (some(earlier), some(later)) => later.sender == earlier.sender
        and (later.outcome == earlier.outcome or match later.outcome {
          :pending => false
          :met => after.missed_by(id).is_empty()
          :missed(notice) => notices.get((later.sender, notice)) is some(told)
            and told.kind is :missed
            and told.message == id
            and told.recipients == after.missed_by(id)
            and not told.recipients.is_empty()
        })
      (_, none) => false
    })

    kept_sender_told =
      tx.keeps_rule("a deadline is watched until it's met or its sender is told", sender_told)
    proved require kept_sender_told

    kept_notices = tx.keeps_rule(
      "a notice is never changed or removed",
      notices.all_old_rows(before.notices, _ => false),
    )
    proved require kept_notices

    // These would be too slow to check as the server runs, so they're only proved.
    if not tx.skips_proof {
      proved require collects_where_recipients_are(before, after, tx.now)
      proved require brings_nobody_back(before, after, tx.now)
      proved require skipping.spares_new_plans(before, after)
      proved require marks_warned_only_with_a_notice(before, after)
      proved require tells_of_withdrawals(before, after, tx.user_id)
      proved require tells_nothing_stale(before, after)
      proved require if before.tests_in_one_place() { after.tests_in_one_place() }
      proved require if before.tests_in_one_place() { keeps_pupils_time(before, after, tx.now) }
      proved require if before.tests_in_one_place() { gives_own_clocks(before, after) }
    }
  }
}
