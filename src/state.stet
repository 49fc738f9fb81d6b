// The stored data, and the rules that every change to it has to follow.
import server/saved_state { Tx }
import server/store
import ./plan { Plan }
import ./run { Run }

pub type State {
  pub plans: store.Table<Text, Plan> = store.Table(),
  pub runs: store.Table<Text, Run, store.InMemory, RunIndexes> = store.Table(),
}

pub State is store.Tables

pub const database = saved_state.Database<State>.new()

// There's one enlarger, so the index refuses a second run that's under way.
pub data RunIndexes { pub on_enlarger: store.Index<Int> }

const only_enlarger = 0

RunIndexes is store.Indexes<Text, Run> {
  fn add_keys(edit self, _id: Text, row: Run) {
    if row.status is :running { @on_enlarger.add_unique(only_enlarger) }
  }
}

// Returns the run that's under way, with its id.
pub fn State.current_run(self) -> (Text, Run)? { @runs.find(it => it.on_enlarger, only_enlarger) }

pub State is saved_state.Stored {
  fn rules(before: State, after: State, edit tx: Tx) {
    State { plans: _, runs } = after

    only_added_to = runs.all_changes(before.runs, (_, old_run, new_run) => {
      was = old_run else return true
      new_run is some(now) and now.follows(was)
    })

    kept_record = tx.keeps_rule("a recorded exposure is never changed or lost", only_added_to)
    proved require kept_record
  }
}
