// Scenes with any mix of requests for the focus light, in turn and at the same time as a run's.
import tasks
import server/scenarios { Peers, Reply, anonymous, checkpoint, send_sigterm, set_disk_fault, wait }
import ./darkroom {
  FakeRelay, add_print, focus_for, focus_off, is_focusing, post_run, with_exact_times, with_server,
}

with scenarios, Peers = FakeRelay {}

// A scene's client takes 3 ms to return, so this leaves time to see when the lamp was lit.
type FocusMs = Int where 5 <= it <= 1500
type GapMs = Int where 0 <= it <= 1000
type Press = on(FocusMs) | off | look
type Presses = List<(GapMs, Press)> where it.size <= 12

// The ticket's rule: the light goes out at my "off" or at its latest time, whichever comes first.
type Model { burns_ms: List<Int> = [], lit: (MonotonicTime, MonotonicTime)? = none }

fn Model.go_dark(edit self, at: MonotonicTime) {
  if @lit.take() is some((since, _)) { @burns_ms.push((at - since).ms()) }
}

fn Model.advance(edit self, now: MonotonicTime) {
  if @lit is some((_, until)) and until <= now { @go_dark(until) }
}

test "after any presses, the relay has seen just the burns that the rule gives" (presses: Presses) {
  with_exact_times(() => {
    since = checkpoint()
    var model = Model {}
    for (gap_ms, press) in presses {
      wait(Duration.from_ms(gap_ms) + 10us)  // The fraction keeps it from tying with a deadline.
      now = Clock.monotonic()
      model.advance(now)
      match press {
        :on(ms) => {
          expect focus_for(ms).body == `{"on":true}`
          lit_at = Peers.lit_at else panic("the lamp is on when the reply comes")
          if model.lit is some((first, _)) {
            model.lit = (first, now + Duration.from_ms(ms))
          } else {
            expect now <= lit_at <= now + 4ms  // A save takes 2 ms, and may follow another.
            model.lit = (lit_at, lit_at + Duration.from_ms(ms))
          }
        }
        :off => {
          expect focus_off().body == `{"on":false}` and Peers.lit_at is none
          model.go_dark(now)
        }
        :look => expect is_focusing() == (model.lit is not none)
      }
    }

    wait(2s)
    model.advance(Clock.monotonic())
    expect Peers.burns_ms == model.burns_ms and Peers.lit_at is none and not is_focusing()
    for path in ["/plans", "/runs"] { expect anonymous().get(path).int_at("items.size") == 0 }
    expect not since.was_logged("exposure")
  })
}

fn send(press: Press) -> Reply {
  match press {
    :on(ms) => focus_for(ms)
    :off => focus_off()
    :look => anonymous().get("/focus")
  }
}

type DelayMs = Int where 0 <= it <= 200

// Sends each press from a task of its own, after its time.
fn send_all(presses: Presses) -> List<Reply> {
  tasks.map(presses, ((ms, press)) => {
    wait(Duration.from_ms(ms))
    send(press)
  })
}

test "however presses fall around a run, its paper gets just its own light" (
  presses: Presses,
  run_ms: GapMs,
  disk_ms: DelayMs,
  answer_ms: DelayMs,
) {
  with_exact_times(() => {
    plan_id = add_print()
    set_disk_fault(:slow(Duration.from_ms(disk_ms)), optional: true)
    Peers.on_answer_ms = answer_ms
    Peers.off_answer_ms = answer_ms
    var earlier_burns = List<Int>()
    (started, replies) = tasks.all(
      () => {
        wait(Duration.from_ms(run_ms))
        reply = post_run(plan_id)
        earlier_burns = copy Peers.burns_ms
        reply
      },
      () => send_all(presses),
    )

    wait(20s)
    expect Peers.lit_at is none and not is_focusing()
    if started.status() == 202 {
      expect Peers.burns_ms == earlier_burns + [2000, 2520, 1000]
      for reply in replies {
        expect reply.status() == 200 or reply.text_at("error") == "busy"
      }
    } else {
      expect started.text_at("error") == "busy" and not Peers.burns_ms.is_empty()
      for reply in replies { expect reply.status() == 200 }
    }
  })
}

test "of a run and the focus light that are asked for at once, just one gets the lamp" {
  with_server(() => {
    plan_id = add_print()
    (started, lit) = simulate(
      only: [],
      () => tasks.all(() => post_run(plan_id).status(), () => focus_for(1000).status()),
    )

    wait(10s)
    expect (started, lit, Peers.burns_ms.size) is (202, 409, 3) | (409, 200, 1)
    expect Peers.lit_at is none
  })
}

test "several requests for the focus light at once make one burn" {
  with_server(() => {
    replies = simulate(only: [], () => tasks.map_index(3, _ => focus_for(1000).status()))
    wait(2s)
    expect replies == [200, 200, 200] and Peers.burns_ms.size == 1 and Peers.lit_at is none
  })
}

test "however presses fall around SIGTERM, the lamp is off and the shutdown is clean" (
  presses: Presses,
  shutdown_ms: GapMs,
  disk_ms: DelayMs,
  answer_ms: DelayMs,
) {
  with_exact_times(() => {
    since = checkpoint()
    set_disk_fault(:slow(Duration.from_ms(disk_ms)), optional: true)
    Peers.on_answer_ms = answer_ms
    Peers.off_answer_ms = answer_ms
    _ = tasks.all(
      () => send_all(presses),
      () => {
        wait(Duration.from_ms(shutdown_ms))
        began = Clock.monotonic()
        send_sigterm()
        expect Clock.monotonic() - began < 2s
      },
    )

    expect since.exit_codes() == [0] and Peers.lit_at is none
  })
}
