// The routes that make and show plans.
import json { Json }
import server/http { Anyone, Created, NoLimit, Reply, Request, Response }
import server/rules
import server/verbs { Verbs }
import ./plan { Plan }
import ./state { database }
import ./timing { ExposureMs }

pub fn add_routes(edit router: http.Router<()>) { router.write("POST /prints", add_print) }

data PlanView is Json { id: Text, base_ms: Int }

data NewPrint is Json { base_ms: ExposureMs }

fn add_print(_: Anyone<NoLimit>, request: Request, new: NewPrint) -> Response {
  database.write(request, rules.no_caller(), (state, tx) => {
    id = tx.new_id()
    state.plans.insert(id, Plan { base_ms: new.base_ms })
    Created(PlanView { id, base_ms: new.base_ms }).respond()
  })
}
