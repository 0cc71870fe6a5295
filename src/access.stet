// Who may do what.
import error
import server/http { SignedIn }
import server/verbs
import ./delivery { Message }
import ./state { Room, State }

// Each role may do all that the ones before it may. Accounts are saved with the rank.
pub table Role | rank: Int {
  proctor      | 0
  office       | 1
  principal    | 2
}

// A handler takes one of these to say who may call it. The library's staff are those who manage
// accounts, which here is the principal.
pub type Office = verbs.HasRole<Text, 1>
pub type Principal = http.Staff<Text>

// A change tests the role again, since the store's rules go by the one that the change is made
// with.
pub fn require_role(rank: Int, role: Role) {
  if rank < role.rank { fail error.forbidden() }
}

// The office may stand in for any room's proctor.
pub fn may_proctor(user_id: Str, rank: Int, room: Room) -> Bool {
  // A proctor has no say in a room that doesn't list them.
  claim if result and rank == Role.proctor.rank {
    any id in room.proctors { id == user_id }
  }

  claim if rank >= Role.office.rank or (any id in room.proctors { id == user_id }) { result }

  rank >= Role.office.rank or room.proctors.has(user_id)
}

// Whoever dismisses someone stays, so the school always has a principal. If they've been dismissed
// since their request began, the store refuses its change.
pub fn require_other(user_id: Str, dismissed: Str) {
  if dismissed == user_id {
    fail error.forbidden("nobody can dismiss themselves", code: "outranked")
  }
}

pub fn require_sender(user_id: Str, message: Message) {
  if message.sender != user_id {
    fail error.forbidden("only its sender may do that", code: "not_sender")
  }
}

pub fn require_sender_or_principal(user_id: Str, rank: Int, message: Message) {
  if rank < Role.principal.rank { require_sender(user_id, message) }
}

// Returns a room that the caller may proctor. Any other gets 404, as if it didn't exist.
pub fn room(state: State, user_id: Str, rank: Int, id: Str) -> Room {
  found = error.found(state.rooms.get(id))
  if not may_proctor(user_id, rank, found) { fail error.not_found() }
  found
}
