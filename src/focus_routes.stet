// The routes that switch and show the focus light. focus.stet carries them out.
import json { Json }
import server/http { Anyone, NoLimit, Response }
import server/mailbox
import server/verbs { Verbs }
import ./focus_switch { FocusLight, FocusSwitch, Wish, shutting_down }

pub fn add_routes(edit router: http.Router<()>) {
  router.write("POST /focus", switch_on)
  router.write("POST /focus/off", switch_off)
  router.read("GET /focus", show)
}

data FocusView is Json { on: Bool }

type FocusMs = Int where 1 <= it <= 600_000

data NewFocus is Json { ms: FocusMs = 120_000 }

fn switch_on(_: Anyone<NoLimit>, new: NewFocus) -> Response {
  ask_timer(:on(Duration.from_ms(new.ms), Clock.monotonic()))
}

fn switch_off(_: Anyone<NoLimit>) -> Response { ask_timer(:off) }

fn ask_timer(wish: Wish) -> Response {
  // A refusal changes nothing, and a wish is safe to repeat. Without `is_read_only`, the server
  // would tell the client that one was partly done. The timer closes the switch at shutdown.
  outcome = mailbox.call(FocusSwitch, wish, is_read_only: true) catch why {
    fail if http.is_stopping() { shutting_down() } else { why }
  }

  match outcome {
    :done => http.json_of(200, FocusView { on: wish is not :off })
    :relay_failed => http.json(502, relay_failed_body)
    :refused(why) => fail why
  }
}

// As a failure, any 502 would be sent with the code "unsure".
const relay_failed_body = `{"error":"relay_failed","message":"The relay didn't confirm that."}`

fn show(_: Anyone) -> FocusView { FocusView { on: FocusLight.is_on() } }
