// The routes by which a proctor collects a room's messages and hands them over.
import error
import json { Json }
import server/http { Request, Response, SignedIn }
import server/rules
import server/verbs { Verbs }
import ./access
import ./delivery { Delivery, Recipient }
import ./names { Id }
import ./offers { offer_for }
import ./state { State, database }

// The most urgent go first, and the rest follow once those are settled.
const max_bundle = 2_000

pub fn add_routes(edit router: http.Router<Text>) {
  router.read("GET /rooms/:room/bundle", peek)
  router.write("POST /rooms/:room/bundle", collect)
  router.write("POST /rooms/:room/handovers", settle)
}

// This has no text, so a proctor's device can ask for it every few seconds.
data Peek is Json { is_testing: Bool, ready: Int, interruptions: Int, to_settle: Int }

fn peek(caller: SignedIn<Text>, request: Request, room: Id) -> Peek {
  now = Clock.now()
  database.read(request, state => {
    _ = access.room(state, caller.id, caller.role, room)
    offer = offer_for(state, room, now)
    Peek {
      is_testing: state.is_testing_in(room),
      ready: offer.ready.size,
      interruptions: offer.ready.count((_, delivery) => delivery.may_interrupt(now)),
      to_settle: offer.to_settle.size,
    }
  })
}

// `is_repeat` means that an earlier bundle had it too, so it may have been read out already.
data Item is Json { id: Text, to: Recipient, name: Text, is_repeat: Bool }

// One that `is_withdrawn` was collected before that, and is listed so that it can be returned.
data Announcement is Json {
  text: Text,
  sender: Text,
  deadline: Moment,
  is_emergency: Bool,
  is_late: Bool,
  is_withdrawn: Bool,
  deliveries: List<Item> = [],
}

// `left` is how many deliveries didn't fit.
data Bundle is Json { messages: List<Announcement>, left: Int, to_settle: List<Item> }

fn announcement(state: State, message_id: Str, now: Moment) -> Announcement {
  message = state.message(message_id)
  Announcement {
    text: message.text,
    sender: message.sender_name,
    deadline: message.deadline,
    is_emergency: message.is_emergency,
    is_late: now > message.deadline,
    is_withdrawn: message.is_withdrawn,
  }
}

fn item(state: State, id: Str, delivery: Delivery) -> Item {
  name = match delivery.recipient {
    :room(room) => (state.rooms.get(room) else panic("rooms are never removed")).name
    :pupil(pupil) => state.pupil(pupil).name
  }

  Item { id, to: delivery.recipient, name, is_repeat: delivery.progress is :collected(_) }
}

fn by_message(state: State, deliveries: [(Text, Delivery)], now: Moment) -> List<Announcement> {
  var messages = Map<Text, Announcement>()
  for (id, delivery) in deliveries {
    edit listed =
      messages.get_or_insert_by(delivery.message, () => announcement(state, delivery.message, now))
    listed.deliveries.push(item(state, id, delivery))
  }

  messages.values()
}

fn collect(caller: SignedIn<Text>, request: Request, room: Id) -> Response {
  // A stored reply could be replayed into a room that has since begun testing.
  database.write(request, rules.caller(caller).ignore_idempotency_key(), (state, tx) => {
    _ = access.room(state, tx.user_id, tx.role, room)
    offer = offer_for(state, room, tx.now)
    var ready = offer.ready.map((id, delivery) => (copy id, copy delivery))
    ready.sort_by(
      ((_, it)) => (it.urgency is not :emergency, not it.may_interrupt(tx.now), it.deadline)
    )
    chosen = ready.first_items(max_bundle)
    bundle = Bundle {
      messages: by_message(state, chosen, tx.now),
      left: ready.size - chosen.size,
      to_settle: offer.to_settle.keys()
        .first_items(max_bundle)
        .map(id => item(state, id, state.delivery(id))),
    }

    for (id, delivery) in chosen {
      state.deliveries.put(id, Delivery { ..delivery, progress: :collected(room) })
    }

    http.json_of(200, bundle)
  })
}

// Each list has deliveries' ids. One that's returned waits for its recipient again.
data SettleForm is Json { handed_over: List<Text> = [], returned: List<Text> = [] }

fn held(state: State, room: Str, id: Str) -> Delivery {
  delivery = error.found(state.deliveries.get(id))
  if delivery.holder() != room {
    fail error.conflict("this room doesn't hold one of those deliveries", code: "not_held")
  }

  delivery
}

// This shows no text, so it's allowed while the room is testing.
fn settle(caller: SignedIn<Text>, request: Request, room: Id, form: SettleForm) -> Response {
  database.write(request, caller, (state, tx) => {
    _ = access.room(state, tx.user_id, tx.role, room)
    for id in form.handed_over {
      state.deliveries.put(id, Delivery {
        ..held(state, room, id),
        progress: :handed_over(room, tx.now),
      })
    }

    for id in form.returned {
      var delivery = held(state, room, id)
      delivery.progress = if state.message(delivery.message).is_withdrawn {
        :withdrawn(tx.now)
      } else {
        :waiting
      }

      state.deliveries.put(id, delivery)
    }

    http.empty(204)
  })
}
