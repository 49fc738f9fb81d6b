// The stored data, and the rules that every change to it has to follow.
import error
import tasks
import server/rules
import server/saved_state { Tx }
import server/store
import ./plan { Plan }
import ./plan_rules
import ./refusals
import ./run { Run }

pub type State {
  pub plans: store.Table<Text, Plan> = store.Table(),
  pub runs: store.Table<Text, Run, store.InMemory, RunIndexes> = store.Table(),

  // Whether the lamp may be on, or a stray command may still switch it, outside any run.
  pub is_lamp_in_doubt: Bool = false,

  // Whether the lamp may be burning as the focus light.
  pub is_focusing: Bool = false,
}

pub State is store.Tables

pub const database = saved_state.Database<State>.new()

// There's one enlarger, so the index refuses a second run that's under way.
pub data RunIndexes { pub on_enlarger: store.Index<Int> }

const only_enlarger = 0

RunIndexes is store.Indexes<Text, Run> {
  fn add_keys(edit self, _id: Text, row: Run) {
    if row.status is :running { @on_enlarger.add_unique(only_enlarger) }
  }
}

// Returns the run that's under way, with its id.
pub fn State.current_run(self) -> (Text, Run)? { @runs.find(it => it.on_enlarger, only_enlarger) }

// Whether the data calls for a recovery, if the timer finds it so between two turns. The focus
// light is out by then, so it's only saved as on if a save failed or the service crashed.
pub fn State.needs_recovery(self) -> Bool { @is_lamp_in_doubt or @is_focusing }

// Whether the data says that the lamp is dark, and leaves the timer nothing to do.
pub fn State.is_at_rest(self) -> Bool { not @needs_recovery() and @current_run() is none }

// Returns why neither a run nor the focus light can start now, or none if they can. Just after
// a crash, the data doesn't show the doubt yet, so the caller passes on what the start knows.
pub fn State.refusal_to_start(self, may_get_old_command: Bool) -> error.Error? {
  if @current_run() is not none { return refusals.busy_with_another_run() }
  if @is_focusing { return refusals.busy_focusing() }
  if @is_lamp_in_doubt or may_get_old_command { refusals.lamp_in_doubt() } else { none }
}

// Edits a run that's under way.
pub inline fn State.edit_run(edit self, id: Str, change: fn(edit Run)) {
  var row = @runs.get(id) else panic("a run is never removed")
  if row.status is not :running { panic("only the timer ends a run") }
  change(edit row)
  @runs.put(id, row)
}

// Saves what has happened at the enlarger, even during a shutdown or on a nearly full disk.
pub inline fn save_progress<R: Copy + Owned>(change: pure fn(edit State) -> R) -> R {
  tasks.uncanceled(5s, () => database.change(rules.no_caller(), (state, tx) => {
    tx.allow_when_full()
    change(edit state)
  }))
}

pub State is saved_state.Stored {
  fn rules(before: State, after: State, edit tx: Tx) {
    State { plans, runs, is_lamp_in_doubt, is_focusing } = after

    areas_are_right = plans.all_changes(before.plans, (_, _, new_plan) => {
      plan_rules.has_right_areas(new_plan else return true)
    })

    kept_areas = tx.keeps_rule("a plan's areas match its base and offsets", areas_are_right)
    proved require kept_areas

    layers_are_right = plans.all_changes(before.plans, (_, _, new_plan) => {
      plan_rules.has_right_layers(new_plan else return true)
    })

    kept_layers = tx.keeps_rule("a plan's layers add up to each area's total", layers_are_right)
    proved require kept_layers

    only_gained = plans.all_changes(before.plans, (_, old_plan, new_plan) => {
      was = old_plan else return true
      new_plan is some(now) and plan_rules.only_gains_offsets(was, now)
    })

    kept_plans = tx.keeps_rule("a plan only ever gains offsets", only_gained)
    proved require kept_plans

    only_added_to = runs.all_changes(before.runs, (_, old_run, new_run) => {
      was = old_run else return true
      new_run is some(now) and now.follows(was)
    })

    kept_record = tx.keeps_rule("a recorded exposure is never changed or lost", only_added_to)
    proved require kept_record

    starts_from_plan = runs.all_changes(before.runs, (_, old_run, new_run) => {
      if old_run is not none { return true }
      started = new_run else return true
      plans.get(started.plan_id) is some(source)
        and started.areas == source.areas
        and started.layers == source.layers
        and started.exposures.is_empty()
    })

    kept_start = tx.keeps_rule("a run starts with its plan's steps, none exposed", starts_from_plan)
    proved require kept_start

    // A proof starts from any rows at all, so this lets off one that already had too many.
    steps_suffice = runs.all_changes(before.runs, (_, old_run, new_run) => {
      now = new_run else return true
      now.fits_its_steps() or (old_run is some(was) and not was.fits_its_steps())
    })

    kept_count = tx.keeps_rule("a run has no more exposures than steps", steps_suffice)
    proved require kept_count

    was_free = before.current_run() is none and not before.is_lamp_in_doubt
    starts_when_free = runs.all_changes(before.runs, (_, old_run, _) => {
      old_run is not none or (was_free and not before.is_focusing and not is_focusing)
    })

    kept_turn = tx.keeps_rule("a run only starts on a free, dark enlarger", starts_when_free)
    proved require kept_turn

    focuses_when_free = not is_focusing or before.is_focusing or was_free
    kept_focus = tx.keeps_rule("focusing only starts on a free, dark enlarger", focuses_when_free)
    proved require kept_focus

    doubt_is_saved = runs.all_changes(before.runs, (_, _, new_run) => {
      new_run?.status != :relay_failed or is_lamp_in_doubt
    })

    kept_doubt = tx.keeps_rule("a relay failure leaves the lamp in doubt", doubt_is_saved)
    proved require kept_doubt
  }
}
