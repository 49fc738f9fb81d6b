// The routes that make and show plans.
import error
import json { Json }
import server/http { Anyone, Created, NoLimit, Reply, Request, Response }
import server/rules
import server/verbs { Verbs }
import ./plan { Offset, Plan, Refusal, Step }
import ./state { database }
import ./timing { ExposureMs }

pub fn add_routes(edit router: http.Router<()>) {
  router.write("POST /prints", add_print)
  router.write("POST /plans/:id/offsets", add_offset)
  router.read("GET /plans/:id", show)
}

data PlanView is Json { id: Text, base_ms: Int, offsets: List<Offset>, steps: List<Step> }

fn view(id: Str, shown: Plan) -> PlanView {
  PlanView { id, base_ms: shown.base_ms, offsets: shown.offsets, steps: shown.steps }
}

fn refused(why: Refusal) -> error.Error {
  match why {
    :time_out_of_range => error.new(422, "Each step has to last from 1 ms to a day.", code: "{why}")
    :too_many_offsets =>
      error.new(422, "A print can have {plan.max_offsets} offsets.", code: "{why}")
  }
}

data NewPrint is Json { base_ms: ExposureMs, offsets: List<Offset> = [] }

fn add_print(_: Anyone<NoLimit>, request: Request, new: NewPrint) -> Response {
  planned = plan.for_print(new.base_ms, new.offsets) catch why { fail refused(why) }
  database.write(request, rules.no_caller(), (state, tx) => {
    id = tx.new_id()
    state.plans.insert(id, planned)
    Created(view(id, planned)).respond()
  })
}

fn add_offset(_: Anyone<NoLimit>, request: Request, id: Str, offset: Offset) -> Response {
  database.write(request, rules.no_caller(), (state, _) => {
    was = error.found(state.plans.get(id))
    planned = plan.for_print(was.base_ms, was.offsets + [offset]) catch why { fail refused(why) }
    state.plans.put(id, planned)
    http.json_of(200, view(id, planned))
  })
}

fn show(_: Anyone, request: Request, id: Str) -> PlanView {
  database.read(request, state => view(id, error.found(state.plans.get(id))))
}
