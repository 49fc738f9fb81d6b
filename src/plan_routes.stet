// The routes that make and show plans.
import error
import json { Json }
import server/http { Anyone, Created, NoLimit, Reply, Request, Response }
import server/rules
import server/verbs { Verbs }
import ./paging { Page, Wanted }
import ./plan { Area, Offset, Plan, Refusal, Step, Strip }
import ./state { State, database }
import ./timing { ExposureMs }

// A name's 100 characters can take 12 bytes each as JSON's escapes. The rest allows for layout.
const max_print_body = plan.max_offsets * 2000

pub fn add_routes(edit router: http.Router<()>) {
  router.write("POST /strips", add_strip)
  router.with(http.Options { max_body: max_print_body }, group => {
    group.write("POST /prints", add_print)
  })

  router.write("POST /plans/:id/offsets", add_offset)
  router.read("GET /plans", list)
  router.read("GET /plans/:id", show)
}

// `layered` is either true or left out, and `areas` goes with it.
data PlanView is Json {
  id: Text,
  kind: Text,
  layered: Bool? = none,
  base_ms: Int,
  offsets: List<Offset>?,
  areas: List<Area>? = none,
  steps: List<Step>,
}

fn view(id: Str, shown: Plan) -> PlanView {
  Plan { base_ms, kind, areas, layers } = shown
  steps = plan.steps_of(areas, layers)
  plain = match kind {
    :print(offsets) => PlanView { id, kind: "print", base_ms, offsets, steps }
    :strip => PlanView { id, kind: "strip", base_ms, offsets: none, steps }
  }

  if layers is none { plain } else { PlanView { ..plain, layered: true, areas } }
}

fn refused(why: Refusal) -> error.Error {
  match why {
    :time_out_of_range => error.new(422, "Each step has to last from 1 ms to a day.", code: "{why}")
    :too_many_offsets =>
      error.new(422, "A print can have {plan.max_offsets} offsets.", code: "{why}")
    :not_increasing => error.new(422, "Each patch has to last longer than the last.", code: "{why}")
    :not_a_print => error.conflict("Only a print has burns and dodges.", code: "{why}")
    :dodges_too_long => error.new(422, "The dodges have to fit in the base's time.", code: "{why}")
  }
}

fn add_strip(_: Anyone<NoLimit>, request: Request, strip: Strip) -> Response {
  database.write(request, rules.no_caller(), (state, tx) => {
    add(edit state, tx.new_id(), plan.for_strip(strip) catch why { fail refused(why) })
  })
}

data NewPrint is Json { base_ms: ExposureMs, offsets: List<Offset> = [], layered: Bool = false }

fn NewPrint.planned(self) -> Plan {
  if @layered { return plan.for_layered_print(@base_ms, @offsets) }
  plan.for_print(@base_ms, @offsets)
}

fn add_print(_: Anyone<NoLimit>, request: Request, new: NewPrint) -> Response {
  database.write(request, rules.no_caller(), (state, tx) => {
    add(edit state, tx.new_id(), new.planned() catch why { fail refused(why) })
  })
}

fn add(edit state: State, id: Str, planned: Plan) -> Response {
  state.plans.insert(id, planned)
  Created(view(id, planned)).respond()
}

fn add_offset(_: Anyone<NoLimit>, request: Request, id: Str, offset: Offset) -> Response {
  database.write(request, rules.no_caller(), (state, _) => {
    was = error.found(state.plans.get(id))
    planned = was.with_offset(offset) catch why { fail refused(why) }
    state.plans.put(id, planned)
    http.json_of(200, view(id, planned))
  })
}

fn list(_: Anyone, request: Request, wanted: Wanted) -> Page<PlanView> {
  database.read(request, state => {
    page = state.plans.all().reversed().page(wanted.from, wanted.limit, (id, row) => view(id, row))
    Page { items: page.items, next: page.next }
  })
}

fn show(_: Anyone, request: Request, id: Str) -> PlanView {
  database.read(request, state => view(id, error.found(state.plans.get(id))))
}
