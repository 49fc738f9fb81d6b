// Scenes in which the printer stops a run, on a disk that may be slow, full or broken.
import json
import server/scenarios { Peers, Reply, anonymous, becomes_true, checkpoint, set_disk_fault, wait }
import ./darkroom {
  FakeRelay, add_plan, post_run, record_of, start_print, statuses, with_exact_times,
}

with scenarios, Peers = FakeRelay {}

// Starts two steps of 4000 ms, with a pause of 2000 ms.
fn start_long_print() -> Text {
  plan_id = add_plan("/prints", `{"base_ms":4000,"offsets":[{"region":"sky","stops":"0"}]}`)
  body = json.object().put("plan", plan_id).put("pause_ms", 2000).finish()
  anonymous().post("/runs", body).text_at("id")
}

// Waits until the lamp has been burning this long.
fn wait_while_lit(time: Duration) {
  expect becomes_true(10s, () => Peers.burning_since is not none)
  since = Peers.burning_since else panic("it's lit")
  wait(since + time - Clock.monotonic())
}

fn stop(id: Str) -> Reply { anonymous().post("/runs/{id}/stop", "") }

test "a stop puts the lamp out on a disk that takes no writes, and is recorded once it does" {
  with_exact_times(() => {
    since = checkpoint()
    id = start_long_print()
    wait_while_lit(500ms)
    set_disk_fault(each(:full, :error))
    wait_while_lit(1s)
    expect stop(id).status() == 202
    wait(10s)
    expect Peers.lit_at is none and Peers.burns_ms == [1000]
    expect since.was_logged(`"status":"cut_short","step":1,"planned_ms":4000,"burned_ms":1000,`)

    set_disk_fault(:ok)
    wait(2s)
    shown = record_of(id)
    expect shown.text_at("status") == "interrupted"
    expect shown.text_at("steps.0.status") == "cut_short"
    expect shown.int_at("steps.0.burned_ms") == 1000
    expect shown.text_at("steps.1.status") == "not_started"
    expect post_run(shown.text_at("plan")).text_at("error") == "lamp_in_doubt"
  })
}

test "a stop doesn't wait for a slow disk to put the lamp out" {
  with_exact_times(() => {
    set_disk_fault(:slow(1500ms))
    id = start_long_print()
    wait_while_lit(1s)
    expect stop(id).status() == 202
    wait(20s)
    expect Peers.lit_at is none and Peers.burns_ms == [1000]
    expect record_of(id).text_at("status") == "stopped"
  })
}

test "a stop of an ended run or an unknown one leaves the run that's under way alone" {
  with_exact_times(() => {
    earlier = start_print()
    wait(10s)
    id = start_print()
    wait_while_lit(500ms)
    expect stop(earlier).status() == 409 and stop("missing").status() == 404
    wait(10s)
    expect statuses(id) == ["completed", "completed", "completed", "completed"]
    expect Peers.burns_ms == [2000, 2520, 1000, 2000, 2520, 1000]
  })
}

test "a stop that's repeated under its idempotency key gets its first reply, and stops no more" {
  with_exact_times(() => {
    printer = anonymous().with_header("idempotency-key", "the-first-stop-of-the-day")
    earlier = start_print()
    wait_while_lit(500ms)
    first = printer.post("/runs/{earlier}/stop", "")
    wait(1s)
    id = start_print()
    wait_while_lit(500ms)
    again = printer.post("/runs/{earlier}/stop", "")
    expect first.status() == 202 and again.status() == 202 and again.body == first.body
    wait(10s)
    expect record_of(earlier).text_at("status") == "stopped"
    expect record_of(id).text_at("status") == "completed"
  })
}
