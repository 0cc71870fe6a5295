// What a proctor reads of the deliveries in a bundle.
import json { Json }
import ./delivery { Delivery, Recipient }
import ./state { State }

// `is_repeat` means that an earlier bundle had it too, so it may have been read out already.
pub data Item is Json { id: Text, to: Recipient, name: Text, is_repeat: Bool }

// One that `is_withdrawn` was collected before that, and is listed so that it can be returned.
pub data Announcement is Json {
  text: Text,
  sender: Text,
  sent_at: Moment,
  deadline: Moment,
  is_emergency: Bool,
  is_late: Bool,
  is_withdrawn: Bool,
  deliveries: List<Item>,
}

// A delivery, under its id.
pub type Entry = MapEntry<Text, Delivery>

fn announcement(state: State, message_id: Str, group: [Entry], now: Moment) -> Announcement {
  claim result.deliveries.size == group.size
  claim every i, it in result.deliveries { it.id == group[i].key }
  claim if group.all_distinct(it => it.key) { result.deliveries.all_distinct(it => it.id) }

  message = state.message(message_id)
  Announcement {
    text: message.text,
    sender: message.sender_name,
    sent_at: message.sent_at,
    deadline: message.deadline,
    is_emergency: message.is_emergency,
    is_late: now > message.deadline,
    is_withdrawn: message.is_withdrawn,
    deliveries: group.map(it => item(state, it)),
  }
}

pub fn item(state: State, entry: Entry) -> Item {
  MapEntry { key: id, value: delivery } = entry
  name = match delivery.recipient {
    :room(room) => (state.rooms.get(room) else panic("rooms are never removed")).name
    :pupil(pupil) => state.pupil(pupil).name
  }

  Item { id, to: delivery.recipient, name, is_repeat: delivery.progress is not :waiting }
}

pub spec fn lists(messages: [Announcement], id: Text) -> Bool {
  any message in messages {
    any it in message.deliveries { it.id == id }
  }
}

pub spec fn count_listed(messages: [Announcement]) -> Int { messages.sum(it => it.deliveries.size) }

pub spec fn lists_each_once(messages: [Announcement]) -> Bool {
  (every it in messages { it.deliveries.all_distinct(each_one => each_one.id) })
    and every i, one in messages {
      every other in messages[..i] {
        every a in one.deliveries {
          every b in other.deliveries { a.id != b.id }
        }
      }
    }
}

// Whether the item names its delivery's recipient.
pub spec fn is_true_item(state: State, it: Item) -> Bool {
  state.deliveries.row(it.id) is some(delivery)
    and it.to == delivery.recipient
    and it.is_repeat == (delivery.progress is not :waiting)
    and match delivery.recipient {
      :room(id) => state.rooms.row(id)?.name == it.name
      :pupil(id) => state.pupils.row(id)?.name == it.name
    }
}

// Whether the announcement is that delivery's own message, as it was sent.
spec fn announces(state: State, shown: Announcement, id: Text, now: Moment) -> Bool {
  state.deliveries.row(id) is some(delivery)
    and state.messages.row(delivery.message) is some(sent)
    and shown.text == sent.text
    and shown.sender == sent.sender_name
    and shown.sent_at == sent.sent_at
    and shown.deadline == sent.deadline
    and shown.is_emergency == sent.is_emergency
    and shown.is_withdrawn == sent.is_withdrawn
    and shown.is_late == (now > sent.deadline)
}

pub spec fn is_faithful(state: State, messages: [Announcement], now: Moment) -> Bool {
  every shown in messages {
    not shown.deliveries.is_empty() and every it in shown.deliveries {
      is_true_item(state, it) and announces(state, shown, it.id, now)
    }
  }
}

// Makes one announcement for each message, in the order of their first deliveries.
pub fn by_message(state: State, chosen: [Entry], now: Moment) -> List<Announcement> {
  proved require every it in chosen { state.deliveries.row(it.key) == some(it.value) }
  proved require chosen.all_distinct(it => it.key)
  claim is_faithful(state, result, now)
  claim lists_each_once(result)
  claim every it in chosen { lists(result, it.key) }
  claim every shown in result {
    every it in shown.deliveries { chosen.any(entry => entry.key == it.id) }
  }

  claim count_listed(result) == chosen.size

  groups = chosen.group_by(it => it.value.message)
  proof sum_by_groups(chosen, it => it.value.message, groups, _ => 1)
  prove every _, group in groups { group.all_distinct(it => it.key) }
  messages = groups.map((message, group) => announcement(state, message, group, now))
  prove every i, it in messages {
    it.deliveries.size == groups.entry_list()[i].value.sum(_ => 1)
  }

  prove count_listed(messages) == groups.entry_list().sum(entry => entry.value.sum(_ => 1))
  messages
}
