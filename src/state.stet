// The stored data, and the rules that every change to it has to pass.
import server/saved_state { Tx }
import server/store
import ./access { Role }
import ./names { Name }

// `proctors` has the ids of their accounts.
pub data Room { name: Name, proctors: List<Text> }

pub type State { pub rooms: store.Table<Text, Room> = store.Table() }
pub State is store.Tables

pub const database = saved_state.Database<State>.new()

pub State is saved_state.Stored {
  keeps_members = true

  fn rules(before: State, after: State, edit tx: Tx) {
    // A new table won't compile until it's listed here.
    State { rooms } = after

    is_office = tx.role >= Role.office.rank
    tx.guard_rule(
      "only the office changes rooms",
      rooms.all_changes(before.rooms, (_, _, _) => is_office),
    )
  }
}
