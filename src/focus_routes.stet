// The routes that switch and show the focus light. focus.stet carries them out.
import json { Json }
import server/http { Anyone, NoLimit }
import server/mailbox
import server/verbs { Verbs }
import ./focus_switch { FocusLight, FocusSwitch, Wish, shutting_down }

pub fn add_routes(edit router: http.Router<()>) {
  router.write("POST /focus", switch_on)
  router.write("POST /focus/off", switch_off)
  router.read("GET /focus", show)
}

data FocusView is Json { on: Bool }

type FocusMs = Int where 1 <= it <= 600_000

data NewFocus is Json { ms: FocusMs = 120_000 }

fn switch_on(_: Anyone<NoLimit>, new: NewFocus) -> FocusView {
  ask_timer(:on(Duration.from_ms(new.ms), Clock.monotonic()))
  FocusView { on: true }
}

fn switch_off(_: Anyone<NoLimit>) -> FocusView {
  ask_timer(:off)
  FocusView { on: false }
}

// Fails unless the timer carries the wish out. At shutdown, it closes the switch.
fn ask_timer(wish: Wish) {
  refusal = mailbox.call(FocusSwitch, wish) catch why {
    fail if http.is_stopping() { shutting_down() } else { why }
  }

  if refusal is some(why) { fail why }
}

fn show(_: Anyone) -> FocusView { FocusView { on: FocusLight.is_on() } }
