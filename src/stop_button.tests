// Scenes in which the printer stops a run, on a disk that may be slow, full or broken.
import json
import tasks
import server/scenarios { Peers, Reply, anonymous, checkpoint, set_disk_fault, set_peer, wait }
import ./darkroom {
  Disk, FakeRelay, add_plan, post_run, record_of, set_disk, start_print, start_run, statuses,
  wait_into_step, with_exact_times,
}

with scenarios, Peers = FakeRelay {}

// Plans two steps of 4000 ms.
fn add_long_print() -> Text {
  add_plan("/prints", `{"base_ms":4000,"offsets":[{"region":"sky","stops":"0"}]}`)
}

// An empty `key` sends no idempotency key.
fn stop(id: Str, key: Str = "") -> Reply {
  anonymous().with_header("idempotency-key", key).post("/runs/{id}/stop", "")
}

const first_key = "the-first-stop-of-the-day"

test "a stop puts the lamp out on a disk that takes no writes, and is recorded once it does" {
  with_exact_times(() => {
    since = checkpoint()
    id = start_run(add_long_print(), pause_ms: 2000)
    wait_into_step(0, 500ms)
    set_disk_fault(each(:full, :error))
    wait_into_step(0, 1s)
    expect stop(id).status() == 202
    wait(10s)
    expect Peers.lit_at is none and Peers.burns_ms == [1000]
    expect since.was_logged(`"status":"cut_short","step":1,"planned_ms":4000,"burned_ms":1000,`)

    set_disk_fault(:ok)
    wait(2s)
    shown = record_of(id)
    expect shown.text_at("status") == "interrupted"
    expect shown.text_at("steps.0.status") == "cut_short"
    expect shown.int_at("steps.0.burned_ms") == 1000
    expect shown.text_at("steps.1.status") == "not_started"
    expect post_run(shown.text_at("plan")).text_at("error") == "lamp_in_doubt"
  })
}

test "a stop doesn't wait for a slow disk to put the lamp out" {
  with_exact_times(() => {
    set_disk_fault(:slow(1500ms))
    id = start_run(add_long_print(), pause_ms: 2000)
    wait_into_step(0, 1s)
    expect stop(id).status() == 202
    wait(20s)
    expect Peers.lit_at is none and Peers.burns_ms == [1000]
    expect record_of(id).text_at("status") == "stopped"
  })
}

test "a stop of an ended run or an unknown one leaves the run that's under way alone" {
  with_exact_times(() => {
    earlier = start_print()
    wait(10s)
    id = start_print()
    wait_into_step(3, 500ms)
    expect stop(earlier).status() == 409 and stop("missing").status() == 404
    wait(10s)
    expect statuses(id) == ["completed", "completed", "completed", "completed"]
    expect Peers.burns_ms == [2000, 2520, 1000, 2000, 2520, 1000]
  })
}

test "a stop that's repeated under its idempotency key gets its first reply, and stops no more" {
  with_exact_times(() => {
    earlier = start_print()
    wait_into_step(0, 500ms)
    first = stop(earlier, first_key)
    wait(1s)
    id = start_print()
    wait_into_step(1, 500ms)
    again = stop(earlier, first_key)
    expect first.status() == 202 and again.status() == 202 and again.body == first.body
    wait(10s)
    expect record_of(earlier).text_at("status") == "stopped"
    expect record_of(id).text_at("status") == "completed"
  })
}

test "a stop's idempotency key isn't saved until the lamp is out, since a save can hang the service" {
  with_exact_times(() => {
    id = start_print()
    wait_into_step(0, 500ms)
    set_peer("relay", :slow(300ms))
    expect stop(id, first_key).status() == 202
    expect Peers.lit_at is none
  })
}

test "stops of several runs at once end just the one that's under way" {
  with_exact_times(() => {
    earlier = start_print()
    wait(10s)
    id = start_print()
    wait_into_step(3, 500ms)
    ids = [id, earlier, "missing", earlier]
    replies = simulate(only: [], () => tasks.map(ids, named => stop(named).status()))
    expect replies == [202, 409, 404, 409]
    wait(10s)
    expect statuses(id) == ["stopped", "cut_short", "not_started", "not_started"]
    expect record_of(earlier).text_at("status") == "completed" and Peers.lit_at is none
  })
}

type SaveMs = Int where 1 <= it <= 7000  // The timer gives a save 5 s.
type RunMs = Int where 0 <= it <= 9000   // On a sound disk, the print takes 7.52 s.

// Stops a run, and returns how long each burn had lasted by then.
fn stop_and_count_light(id: Str, key: Str) -> List<Int> {
  is_under_way = record_of(id).text_at("status") == "running"
  var burns_ms = copy Peers.burns_ms
  if Peers.lit_at is some(since) { burns_ms.push((Clock.monotonic() - since).ms()) }
  expect stop(id, key).status() == if is_under_way { 202 } else { 409 }
  burns_ms
}

test "whatever the disk is doing, my paper gets no light after my stop, and the next run is whole" (
  disk: Disk,
  save_ms: SaveMs,
  fault_ms: RunMs,
  other_save_ms: RunMs,
  stop_ms: RunMs,
  has_key: Bool,
) {
  with_exact_times(() => {
    since = checkpoint()
    id = start_print()
    (burns_ms, _, _) = tasks.all(
      () => {
        // The fraction keeps the stop from tying with a command to the relay.
        wait(Duration.from_ms(stop_ms) + 250us)
        stop_and_count_light(id, if has_key { first_key } else { "" })
      },
      () => {
        wait(Duration.from_ms(fault_ms))
        set_disk(disk, sync: Duration.from_ms(save_ms))
      },
      () => {
        wait(Duration.from_ms(other_save_ms))
        _ = anonymous().post("/prints", `{"base_ms":1000}`)
        expect stop("missing").status() == 404
      },
    )

    wait(10s)
    expect Peers.lit_at is none and Peers.burns_ms == burns_ms
    for index, ms in burns_ms {
      planned_ms = [2000, 2520, 1000][index]
      expect since.was_logged(
        "\"step\":{index + 1},\"planned_ms\":{planned_ms},\"burned_ms\":{ms},"
      )
    }

    set_disk_fault(:ok, optional: true)
    wait(50s)
    shown = json.parse(record_of(id).body)
    expect shown.at("steps").items().filter_map(step => step.at("burned_ms").opt_int()) == burns_ms
    status = shown.at("status").text()
    if status == "interrupted" {
      expect since.was_logged("a run couldn't be saved")
    } else {
      expect status == if burns_ms == [2000, 2520, 1000] { "completed" } else { "stopped" }
    }

    _ = start_print()
    wait(10s)
    expect Peers.burns_ms == burns_ms + [2000, 2520, 1000]
  })
}

test "a pause lasts up to an hour, and a stop doesn't wait for its end" {
  with_exact_times(() => {
    plan_id = add_plan("/prints", `{"base_ms":300,"offsets":[{"region":"sky","stops":"+1"}]}`)
    for pause_ms in [-1, 3_600_001] { expect post_run(plan_id, pause_ms).status() == 400 }
    expect anonymous().get("/runs").int_at("items.size") == 0

    started = post_run(plan_id, pause_ms: 3_600_000)
    expect started.status() == 202
    id = started.text_at("id")
    wait(1s)
    expect stop(id).status() == 202
    wait(1s)
    expect statuses(id) == ["stopped", "completed", "not_started"]
    expect Peers.burns_ms == [300] and Peers.lit_at is none
  })
}
