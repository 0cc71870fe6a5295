// The routes by which a proctor collects a room's messages and hands them over.
import error
import json { Json }
import server/http { Request, Response, SignedIn }
import server/rules
import server/saved_state { Tx }
import server/verbs { Verbs }
import ./access
import ./announcements {
  Announcement, Entry, Item, by_message, count_listed, is_faithful, is_true_item, item, lists,
  lists_each_once,
}
import ./delivery { Delivery }
import ./names { Id }
import ./offers { is_due, is_left_behind, offer_for }
import ./state { State, database }

// The most urgent go first, and the rest follow once those are settled.
const max_bundle = 2_000

pub fn add_routes(edit router: http.Router<Text>) {
  router.read("GET /rooms/:room/bundle", peek)
  router.write("POST /rooms/:room/bundle", collect)
  router.write("POST /rooms/:room/handovers", settle)
}

// This has no text, so a proctor's device can ask for it every few seconds.
data Peek is Json { is_testing: Bool, ready: Int, interruptions: Int, to_settle: Int }

spec fn is_interruption(state: State, id: Text, room: Str, now: Moment) -> Bool {
  is_due(state, id, room, now) and state.deliveries.row(id) is some(it) and it.may_interrupt(now)
}

fn count_offer(state: State, room: Str, now: Moment) -> Peek {
  // A device that polls this learns of everything that's due, and is never alerted for nothing.
  claim (result.ready > 0) == any id: Text { is_due(state, id, room, now) }
  claim (result.interruptions > 0) == any id: Text { is_interruption(state, id, room, now) }
  claim (result.to_settle > 0) == any id: Text { is_left_behind(state, id, room, now) }
  claim result.is_testing == state.has_anyone_testing(room)

  offer = offer_for(state, room, now)
  prove every id, _ in offer.ready { is_due(state, id, room, now) }
  prove every id, _ in offer.to_settle { is_left_behind(state, id, room, now) }
  prove every id, it in offer.ready {
    it.may_interrupt(now) == is_interruption(state, id, room, now)
  }

  Peek {
    is_testing: state.is_testing_in(room),
    ready: offer.ready.size,
    interruptions: offer.ready.count((_, delivery) => delivery.may_interrupt(now)),
    to_settle: offer.to_settle.size,
  }
}

fn peek(caller: SignedIn<Text>, request: Request, room: Id) -> Peek {
  now = Clock.now()
  database.read(request, state => {
    _ = access.room(state, caller.id, caller.role, room)
    count_offer(state, room, now)
  })
}

// `left` is how many deliveries didn't fit. `to_settle` has no texts.
data Bundle is Json { messages: List<Announcement>, left: Int, to_settle: List<Item> }

// The lower, the more urgent.
spec fn rank(delivery: Delivery, now: Moment) -> Int {
  if delivery.urgency is :emergency { 0 } else if delivery.may_interrupt(now) { 1 } else { 2 }
}

// Messages' ids are in the order in which they were sent, even if the clock was put back.
spec fn goes_before(one: Delivery, other: Delivery, now: Moment) -> Bool {
  if rank(one, now) != rank(other, now) { return rank(one, now) < rank(other, now) }
  if one.deadline != other.deadline {
    one.deadline < other.deadline
  } else {
    one.message < other.message
  }
}

fn most_urgent(ready: Map<Text, Delivery>, now: Moment, limit: Size) -> List<Entry> {
  claim result.size == min(ready.size, limit)
  claim result.all_distinct(it => it.key)
  claim every it in result { ready.get(it.key) == some(it.value) }
  claim every id, delivery in ready {
    result.any(it => it.key == id)
      or result.size == limit and every it in result { rank(it.value, now) <= rank(delivery, now) }
  }

  claim every at, it in result {
    every earlier in result[..at] { not goes_before(it.value, earlier.value, now) }
  }

  var entries = ready.entry_list()
  entries.sort_by(
    it => (
      it.value.urgency is not :emergency,
      not it.value.may_interrupt(now),
      it.value.deadline,
      it.value.message[..],
    )
  )
  entries.truncate(limit)
  entries
}

// Whether the bundle has everything that's due, unless it's full of what's at least as urgent.
spec fn is_complete(state: State, bundle: Bundle, room: Str, now: Moment) -> Bool {
  every id: Text {
    if is_due(state, id, room, now) and not lists(bundle.messages, id) {
      bundle.left > 0 and count_listed(bundle.messages) == 2_000 and every other: Text {
        if lists(bundle.messages, other) {
          state.deliveries.row(other) is some(a)
            and state.deliveries.row(id) is some(b)
            and rank(a, now) <= rank(b, now)
        }
      }
    }
  }
}

// Whether the room now holds just what it held before and what the bundle lists, all of it due.
spec fn is_recorded(before: State, after: State, bundle: Bundle, room: Str, now: Moment) -> Bool {
  every id: Text {
    if lists(bundle.messages, id) {
      is_due(before, id, room, now)
        and after.deliveries.row(id) is some(it)
        and it.progress == :collected(room)
    } else {
      after.deliveries.row(id) == before.deliveries.row(id)
    }
  }
}

// Whether the bundle asks about all that the room holds for pupils who have left, as far as they
// fit.
spec fn asks_to_settle(state: State, bundle: Bundle, room: Str, now: Moment) -> Bool {
  (every it in bundle.to_settle {
    is_true_item(state, it) and is_left_behind(state, it.id, room, now)
  })
    and (bundle.to_settle.size == 2_000 or every id: Text {
      if is_left_behind(state, id, room, now) { bundle.to_settle.any(it => it.id == id) }
    })
}

spec fn is_right(before: State, after: State, bundle: Bundle, room: Str, now: Moment) -> Bool {
  is_faithful(before, bundle.messages, now)
    and lists_each_once(bundle.messages)
    and is_complete(before, bundle, room, now)
    and is_recorded(before, after, bundle, room, now)
    and asks_to_settle(before, bundle, room, now)
}

fn take_bundle(edit state: State, room: Str, now: Moment) -> Bundle {
  claim is_faithful(old state, result.messages, now)
  claim lists_each_once(result.messages)
  claim is_complete(old state, result, room, now)
  claim is_recorded(old state, state, result, room, now)
  claim asks_to_settle(old state, result, room, now)

  offer = offer_for(state, room, now)
  chosen = most_urgent(offer.ready, now, max_bundle)
  bundle = Bundle {
    messages: by_message(state, chosen, now),
    left: offer.ready.size - chosen.size,
    to_settle: offer.to_settle.entry_list().first_items(max_bundle).map(it => item(state, it)),
  }

  for it in chosen {
    state.deliveries.put(it.key, Delivery { ..it.value, progress: :collected(room) })
  }

  bundle
}

// Anyone who may proctor the room gets the right bundle, as the JSON that they read.
fn bundle_reply(edit state: State, tx: Tx, room: Str) -> Response {
  claim succeeds
    == ((old state).rooms.row(room) is some(it) and access.may_proctor(tx.user_id, tx.role, it))
  claim if succeeds {
    result.status == 200 and result.bytes() is some(body) and any bundle: Bundle {
      json.spells(body, bundle) and is_right(old state, state, bundle, room, tx.now)
    }
  }

  _ = access.room(state, tx.user_id, tx.role, room)
  bundle = take_bundle(edit state, room, tx.now)
  http.json_of(200, bundle)
}

fn collect(caller: SignedIn<Text>, request: Request, room: Id) -> Response {
  // A stored reply could be replayed into a room that has since begun testing.
  database.write(
    request,
    rules.caller(caller).ignore_idempotency_key(),
    (state, tx) => bundle_reply(edit state, tx, room),
  )
}

// Each list has deliveries' ids. One that's returned waits for its recipient again.
data SettleForm is Json { handed_over: List<Text> = [], returned: List<Text> = [] }

// An unknown id gets the same refusal, so that a proctor can't tell which deliveries exist.
fn held(state: State, room: Str, id: Str) -> Delivery {
  if state.deliveries.get(id) is some(delivery) and delivery.holder() == room { return delivery }
  fail error.conflict("this room doesn't hold one of those deliveries", code: "not_held")
}

// This shows no text, so it's allowed while the room is testing.
fn settle(caller: SignedIn<Text>, request: Request, room: Id, form: SettleForm) -> Response {
  database.write(request, caller, (state, tx) => {
    _ = access.room(state, tx.user_id, tx.role, room)
    for id in form.handed_over {
      state.deliveries.put(id, Delivery {
        ..held(state, room, id),
        progress: :handed_over(room, tx.now),
      })
    }

    for id in form.returned {
      var delivery = held(state, room, id)
      if delivery.urgency is :emergency { delivery.returned_by = room }
      delivery.progress = if state.message(delivery.message).is_withdrawn {
        :withdrawn(tx.now)
      } else {
        :waiting
      }

      state.deliveries.put(id, delivery)
    }

    http.empty(204)
  })
}
