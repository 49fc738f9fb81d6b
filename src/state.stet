// The stored data, and the rules that every change to it has to follow.
import server/saved_state { Tx }
import server/store
import ./plan { Plan }

pub type State { pub plans: store.Table<Text, Plan> = store.Table() }
pub State is store.Tables

pub State is saved_state.Stored {
  fn rules(_before: State, _after: State, edit _tx: Tx) {}
}

pub const database = saved_state.Database<State>.new()
