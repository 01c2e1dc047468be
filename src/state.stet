// The stored data, and the rules that every change to it follows.
import server/saved_state { Tx }
import server/store
import ./calendar { Schedule }

pub const organizer_role = 1

pub type Name = Text where 1 <= it.size <= 200 and not it.is_blank()

pub data Hunt { name: Name, schedule: Schedule }

pub type State { pub hunts: store.Table<Text, Hunt> = store.Table() }
pub State is store.Tables

pub const database = saved_state.Database<State>.new()

pub State is saved_state.Stored {
  keeps_members = true

  fn rules(before: State, after: State, edit tx: Tx) {
    // A new table won't compile until it's listed here. Give it a rule, or write `name: _`.
    State { hunts } = after
    is_organizer = tx.role >= organizer_role

    hunts_are_fixed = hunts.all_changes(before.hunts, (_, was, _) => was is none and is_organizer)
    tx.guard_rule("an organizer adds a hunt, and it never changes", hunts_are_fixed)
  }
}
