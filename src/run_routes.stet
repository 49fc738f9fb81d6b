// The routes that start runs and show their records. runner.stet carries them out.
import error
import format { Flat }
import json { Json }
import server/http { Accepted, Anyone, NoLimit, Reply, Request, Response }
import server/rules
import server/store
import server/verbs { Verbs }
import ./light { Light }
import ./paging { Page, Wanted }
import ./plan { Area, Plan, Step }
import ./recovery { Startup }
import ./refusals
import ./relay
import ./run { PauseMs, Run, Status, is_mistimed }
import ./state { database }
import ./stop_button { StopButton }
import ./stops { Stops }

pub fn add_routes(edit router: http.Router<()>) {
  router.write("POST /runs", start)
  router.write("POST /runs/:id/stop", stop)
  router.read("GET /runs", list)
  router.read("GET /runs/:id", show)
}

data RunView is Json {
  id: Text,
  plan: Text,
  layered: Bool? = none,
  status: Status,
  mistimed: Bool? = none,
  started_at: Moment,
  pause_ms: Int,
  areas: List<AreaView>? = none,
  steps: List<StepView>,
}

// Light has either `burned_ms` and `margin_ms`, or `at_least_ms`. A step that hasn't ended has
// neither.
data LightView is Json { burned_ms: Int? = none, margin_ms: Int? = none, at_least_ms: Int? = none }

data AreaView is Json { name: Text, stops: Stops, ms: Int, light: Flat<LightView> }

// Here and in a run, `mistimed` is either true or left out, and so is a run's `layered`.
data StepView is Json {
  action: Text?,
  name: Text,
  stops: Stops?,
  ms: Int,
  status: Text,
  light: Flat<LightView>,
  mistimed: Bool? = none,
}

fn view(id: Str, shown: Run) -> RunView {
  // It shows each of the run's steps, in order.
  claim result.steps.size == shown.steps().size
  claim every index, step in shown.steps() { result.steps[index] == step_view(shown, index, step) }

  // It shows its areas if it's layered, each with its own light.
  claim (result.areas is none) == (shown.layers is none)
  claim if result.areas is some(areas) {
    areas.size == shown.areas.size
      and every at, area in shown.areas { areas[at] == area_view(area, shown.light_on(at)) }
  }

  // A run is marked exactly when one of its steps is.
  claim result.mistimed == if result.steps.any(step => step.mistimed == true) { true } else { none }

  Run { plan_id, status, started_at, pause_ms, .. } = shown
  planned = shown.steps()
  steps = List.filled_by(planned.size, index => step_view(shown, index, planned[index]))
  mistimed = mark_if(steps.any(step => step.mistimed == true))
  plain = RunView { id, plan: plan_id, status, mistimed, started_at, pause_ms, steps }
  if shown.layers is none { return plain }

  areas = List.filled_by(shown.areas.size, at => area_view(shown.areas[at], shown.light_on(at)))
  RunView { ..plain, layered: true, areas }
}

// Whether the three fields show this light, or are all left out if there's none.
spec fn shows(given: Light?, shown: Flat<LightView>) -> Bool {
  LightView { burned_ms, margin_ms, at_least_ms } = shown.value
  match given {
    some(:measured(found)) =>
      burned_ms == found.burned_ms and margin_ms == found.margin_ms and at_least_ms is none
    some(:at_least(ms)) => burned_ms is none and margin_ms is none and at_least_ms == ms
    none => burned_ms is none and margin_ms is none and at_least_ms is none
  }
}

fn light_view(given: Light?) -> Flat<LightView> {
  Flat(match given {
    some(:measured(found)) => LightView { burned_ms: found.burned_ms, margin_ms: found.margin_ms }
    some(:at_least(ms)) => LightView { at_least_ms: ms }
    none => LightView {}
  })
}

fn area_view(area: Area, so_far: Light) -> AreaView {
  claim result.name == area.name and result.ms == area.ms
  claim shows(so_far, result.light)

  AreaView { name: area.name, stops: area.stops, ms: area.ms, light: light_view(so_far) }
}

fn step_view(shown: Run, index: Size, step: Step) -> StepView {
  claim result.action == step.action and result.name == step.name and result.ms == step.ms

  // A step shows just the light that was recorded for it. Nobody knows an interrupted step's.
  claim if shown.exposures.get(index) is some(ended) {
    result.status == ended.ending.name and shows(ended.light, result.light)
  } else if result.status == "interrupted" {
    shows(Light.at_least(0), result.light)
  } else {
    shows(none, result.light)
  }

  // That's also the light that its areas add up.
  claim shows(shown.light_from(index), result.light)

  // One that may have had light is never shown as if it had none.
  claim (result.status == "not_started")
    == (index > shown.exposures.size or (index == shown.exposures.size and not shown.is_lit))

  // It's marked exactly when it completed, and missed its time by over 50 ms and by over 5%.
  claim if result.status == "completed" and result.light.value.burned_ms is some(burned_ms) {
    miss = (burned_ms - result.ms).abs()
    result.mistimed == if miss > 50 and 100 * miss > 5 * result.ms { true } else { none }
  } else {
    result.mistimed is none
  }

  StepView {
    action: step.action,
    name: step.name,
    stops: step.stops,
    ms: step.ms,
    status: step_status(shown, index),
    light: light_view(shown.light_from(index)),
    mistimed: mark_if(shown.exposures.get(index) is some(ended) and is_mistimed(step, ended)),
  }
}

fn step_status(shown: Run, index: Size) -> Text {
  if shown.exposures.get(index) is some(ended) { return ended.ending.name }
  if index > shown.exposures.size or not shown.is_lit { return "not_started" }
  if shown.status is :running { "lit" } else { "interrupted" }
}

fn mark_if(is_marked: Bool) -> Bool? {
  if is_marked { true } else { none }
}

data NewRun is Json { plan: Text, pause_ms: PauseMs = 5000 }

fn start(_: Anyone<NoLimit>, request: Request, new: NewRun) -> Response {
  if http.is_stopping() { fail refusals.shutting_down() }
  may_get_old_command = Startup.may_get_old_command()
  database.write(request, rules.no_caller(), (state, tx) => {
    Plan { areas, layers, .. } = error.found(state.plans.get(new.plan))
    if state.refusal_to_start(may_get_old_command) is some(refusal) { fail refusal }
    id = tx.new_id()
    started = Run { plan_id: new.plan, started_at: tx.now, pause_ms: new.pause_ms, areas, layers }
    state.runs.insert(id, started)
    Accepted(view(id, started)).respond()
  })
}

// Asks the timer to stop. The run's record says so once the lamp is off.
fn stop(_: Anyone<NoLimit>, request: Request, id: Str) -> Response {
  claim before StopButton.press(pressed_id) { pressed_id == id }

  found = error.found(database.state().runs.get(id))
  if found.status is :running { StopButton.press(id) }
  if request.header("idempotency-key") is none { return reply_to_stop(id, found) }

  // All that's saved is the reply, for a repeat, so a failure doesn't change it. A write to a disk
  // that hangs holds up the timer too, so the lamp has to go out first.
  _ = store.on_sync.wait_until(time_to_go_dark, () => {
    database.state().runs.get(id)?.status != :running
  })

  database.write(request, rules.no_caller(), (_, _) => reply_to_stop(id, found)) catch _ {
    reply_to_stop(id, found)
  }
}

// "Off" may have to wait for the answer to "on", and then for its own.
const time_to_go_dark = relay.answer_timeout * 2

fn reply_to_stop(id: Str, found: Run) -> Response {
  if found.status is not :running { fail error.conflict("That run has ended.", code: "ended") }
  Accepted(view(id, found)).respond()
}

fn list(_: Anyone, request: Request, wanted: Wanted) -> Page<RunView> {
  database.read(request, state => {
    page = state.runs.all().reversed().page(wanted.from, wanted.limit, (id, row) => view(id, row))
    Page { items: page.items, next: page.next }
  })
}

fn show(_: Anyone, request: Request, id: Str) -> RunView {
  database.read(request, state => view(id, error.found(state.runs.get(id))))
}
