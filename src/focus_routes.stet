// The routes that switch and show the focus light. focus.stet carries them out.
import json { Json }
import tasks
import server/http { Anyone, NoLimit, Response }
import server/mailbox
import server/verbs { Verbs }
import ./focus_switch { FocusLight, FocusSwitch, Wish }
import ./refusals
import ./relay
import ./state { database }

// The end of a request's time is kept for the relay's answer to "on".
const time_to_light = relay.answer_timeout + 1s

pub fn add_routes(edit router: http.Router<()>) {
  router.with(http.Options { time_limit: 30s + time_to_light }, group => {
    group.write("POST /focus", switch_on)
  })

  router.write("POST /focus/off", switch_off)
  router.read("GET /focus", show)
}

data FocusView is Json { on: Bool }

type FocusMs = Int where 1 <= it <= 600_000

data NewFocus is Json { ms: FocusMs = 120_000 }

fn switch_on(_: Anyone<NoLimit>, new: NewFocus) -> Response {
  now = Clock.monotonic()
  light_by = now + tasks.deadline_left() - time_to_light
  tasks.cancel_when(
    () => ask_timer(:on(Duration.from_ms(new.ms), now, light_by)),
    () => wait_to_refuse(light_by),
  )
}

// Returns once the request can't be lit any more. If the light was saved as on in time, "on" may
// have been sent, so the timer is left to answer.
fn wait_to_refuse(light_by: MonotonicTime) {
  _ = tasks.sleep(light_by - Clock.monotonic())
  if database.state().is_focusing { _ = tasks.sleep(time_to_light) }
}

fn switch_off(_: Anyone<NoLimit>) -> Response { ask_timer(:off) }

fn ask_timer(wish: Wish) -> Response {
  // A refusal changes nothing, and a wish is safe to repeat. Without `is_read_only`, the server
  // would tell the client that one was partly done. The timer closes the switch at shutdown.
  outcome = mailbox.call(FocusSwitch, wish, is_read_only: true) catch why {
    fail if http.is_stopping() { refusals.shutting_down() } else { why }
  }

  match outcome {
    :done => http.json_of(200, FocusView { on: wish is not :off })
    :relay_failed => http.json(502, relay_failed_body)
    :refused(why) => fail why
  }
}

// As a failure, any 502 would be sent with the code "unsure".
const relay_failed_body = `{"error":"relay_failed","message":"The relay didn't confirm that."}`

fn show(_: Anyone) -> FocusView { FocusView { on: FocusLight.is_on() } }
