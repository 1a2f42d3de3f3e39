// The stored data, and the rules that every change to it has to follow.
import server/saved_state { Tx }
import server/store

// A team is just the memberships that have its id.
pub data Membership { team: Text }

pub type State {
  pub memberships: store.Table<Text, Membership> = store.Table(),  // by account id
}

pub State is store.Tables

pub const database = saved_state.Database<State>.new()

pub State is saved_state.Stored {
  keeps_members = true

  fn rules(before: State, after: State, edit tx: Tx) {
    State { memberships } = after  // A new table won't compile until it's listed here.

    only_own = memberships.all_changes(before.memberships, (id, _, _) => id == tx.user_id)
    tx.guard_rule("an engineer can change only their own membership", only_own)
  }
}
