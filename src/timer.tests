import json
import server/scenarios {
  Peers, anonymous, checkpoint, send_sigterm, set_disk_fault, set_peer, start, wait, write,
}
import ./darkroom {
  FakeRelay, add_plan, add_print, light_by_hand, post_run, record_of, start_print, statuses,
  wait_into_step, with_exact_times, with_server,
}

with scenarios, Peers = FakeRelay {}

test "a run exposes each step in order, and records and logs it" {
  with_exact_times(() => {
    since = checkpoint()
    id = start_print()
    wait(4s)
    expect statuses(id) == ["running", "completed", "lit", "not_started"]
    wait(4s)
    expect statuses(id) == ["completed", "completed", "completed", "completed"]
    expect Peers.burns_ms == [2000, 2520, 1000] and Peers.lit_at is none
    expect [0, 1, 2].map(i => record_of(id).int_at("steps.{i}.burned_ms")) == Peers.burns_ms
    expect since.was_logged(
      `"name":"sky","status":"completed","step":2,"planned_ms":2520,"burned_ms":2520,`
    )
  })
}

test "a relay's steady delay doesn't change an exposure" {
  with_exact_times(() => {
    since = checkpoint()
    set_peer("relay", :slow(150ms))
    id = start_print()
    wait(10s)
    expect Peers.burns_ms == [2000, 2520, 1000]
    expect record_of(id).int_at("steps.1.burned_ms") == 2520
    expect record_of(id).int_at("steps.1.margin_ms") == 150
    expect since.was_logged(`"step":2,"planned_ms":2520,"burned_ms":2520,"margin_ms":150}`)
  })
}

type Place = sky | sea | face  // With only three, offsets often share a region.
type Nudge = Int where -12 <= it <= 12
type Nudges = List<(Place, Nudge)> where it.size <= 6
type BaseMs = Int where 100 <= it <= 20_000

// This goes from the text that a printer sends to the relay, against floating point.
test "the lamp burns for base × 2^offset, for each region of any print" (
  base_ms: BaseMs,
  nudges: Nudges,
) {
  with_exact_times(() => {
    plan_id = add_plan("/prints", json.object().put("base_ms", base_ms).finish())
    var totals = Map.of_pairs([("base", 0)])
    for (area, twelfths) in nudges {
      body = json.object().put("region", area.name).put("stops", "{twelfths}/12").finish()
      expect anonymous().post("/plans/{plan_id}/offsets", body).status() == 200
      totals.get_or_insert(area.name, 0) += twelfths
    }

    id = post_run(plan_id).text_at("id")
    for _ in 0..3 { wait(10m) }  // A longer wait would move the clock in jumps.
    shown = record_of(id)
    expect shown.text_at("status") == "completed" and Peers.lit_at is none
    expect Peers.burns_ms.size == totals.size and shown.int_at("steps.size") == totals.size
    for index, total in totals.entry_list() {
      ms = (F64(base_ms) * F64(2).pow(F64(total.value) / 12.0)).round().to_int()
        else panic("it fits")
      expect Peers.burns_ms[index] == ms
      expect shown.text_at("steps.{index}.name") == total.key
      expect shown.int_at("steps.{index}.burned_ms") == ms
    }
  })
}

test "the pause between steps is 5 s unless another is asked for" {
  with_exact_times(() => {
    id = anonymous().post("/runs", json.object().put("plan", add_print()).finish()).text_at("id")
    wait(6950ms)
    expect statuses(id) == ["running", "completed", "not_started", "not_started"]
    wait(100ms)
    expect statuses(id) == ["running", "completed", "lit", "not_started"]
  })
}

test "a run keeps the steps that it started with" {
  with_exact_times(() => {
    plan_id = add_print()
    expect post_run(plan_id).status() == 202
    expect anonymous().post("/plans/{plan_id}/offsets", `{"region":"sky","stops":"1"}`).status()
      == 200
    wait(10s)
    expect Peers.burns_ms == [2000, 2520, 1000]
  })
}

test "of several runs that are started at once, only one gets the enlarger" {
  with_server(() => {
    plan_id = add_print()
    replies = simulate(only: [], () => tasks.map_index(3, _ => post_run(plan_id).status()))
    expect replies.sorted() == [202, 409, 409]
    wait(10s)
    expect Peers.burns_ms.size == 3
    expect post_run(plan_id).status() == 202
  })
}

test "a run needs a plan" {
  with_server(() => {
    expect post_run("missing").status() == 404 and record_of("missing").status() == 404
  })
}

test "SIGTERM puts the lamp out, and the log and the record say how long it burned" {
  with_exact_times(() => {
    since = checkpoint()
    id = start_print()
    wait_into_step(1, 1234ms)
    send_sigterm()
    expect Peers.lit_at is none and Peers.burns_ms == [2000, 1234]
    expect since.was_logged(
      `"name":"sky","status":"cut_short","step":2,"planned_ms":2520,"burned_ms":1234,"margin_ms":0}`
    )

    start([])
    wait(10s)
    expect statuses(id) == ["terminated", "completed", "cut_short", "not_started"]
    expect record_of(id).int_at("steps.1.burned_ms") == 1234
    expect Peers.burns_ms == [2000, 1234]
    expect post_run(add_print()).status() == 202
  })
}

test "a slow client doesn't keep the lamp on after SIGTERM, or start another run" {
  with_exact_times(() => {
    body = json.object().put("plan", add_print()).finish()
    _ = start_print()
    head = "POST /runs HTTP/1.1\r\nhost: localhost\r\ncontent-type: application/json\r\n"
    _ = write("slow", "{head}content-length: {body.size}\r\n\r\n", 10ms)
    wait_into_step(0, 500ms)
    _ = tasks.all(
      () => send_sigterm(),
      () => {
        wait(3s)
        expect write("slow", body, 1s)[0].status() == 503
      },
    )

    expect Peers.lit_at is none and Peers.burns_ms == [500]
  })
}

test "SIGTERM between two steps starts no more" {
  with_exact_times(() => {
    id = start_print()
    wait(2500ms)
    start([])
    expect statuses(id) == ["terminated", "completed", "not_started", "not_started"]
    expect Peers.lit_at is none and Peers.burns_ms == [2000]
  })
}

test "SIGTERM puts out a lamp that was lit by hand" {
  with_server(() => {
    light_by_hand()
    send_sigterm()
    expect Peers.lit_at is none
  })
}

test "a printer can stop a run, and then start another" {
  with_exact_times(() => {
    id = start_print()
    wait_into_step(1, 700ms)
    expect anonymous().post("/runs/{id}/stop", "").status() == 202
    wait(10s)
    expect statuses(id) == ["stopped", "completed", "cut_short", "not_started"]
    expect Peers.lit_at is none and Peers.burns_ms == [2000, 700]
    expect record_of(id).int_at("steps.1.burned_ms") == 700
    expect anonymous().post("/runs/{id}/stop", "").text_at("error") == "ended"
    expect anonymous().post("/runs/missing/stop", "").status() == 404

    next = start_print()
    wait(10s)
    expect record_of(next).text_at("status") == "completed"
  })
}

test "a stop that races with the start of a run leaves the lamp off" {
  with_server(() => {
    plan_id = add_print()
    id = simulate(only: [], () => {
      started = post_run(plan_id).text_at("id")
      _ = tasks.map_index(2, _ => anonymous().post("/runs/{started}/stop", ""))
      started
    })

    wait(1s)
    expect record_of(id).text_at("status") == "stopped" and Peers.lit_at is none
    expect statuses(id)[1] == if Peers.burns_ms.is_empty() { "not_started" } else { "cut_short" }
  })
}

test "after a shutdown, the run that it cut short is first in the list" {
  with_exact_times(() => {
    earlier = start_print()
    wait(10s)
    _ = start_print()
    wait_into_step(3, 321ms)
    start([])
    listed = anonymous().get("/runs")
    expect listed.text_at("items.0.status") == "terminated"
    expect listed.int_at("items.0.steps.0.burned_ms") == 321
    expect listed.text_at("items.1.id") == earlier
  })
}

test "a slow save of another plan doesn't lengthen an exposure" {
  with_exact_times(() => {
    _ = start_print()
    wait_into_step(0, 1500ms)
    set_disk_fault(:slow(2s))
    _ = add_print()
    expect Peers.burns_ms == [2000]
  })
}
