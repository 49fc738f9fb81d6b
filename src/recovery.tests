import json
import server/scenarios {
  Peers, anonymous, becomes_true, checkpoint, kill, power_loss, run_command, send_sigterm,
  set_disk_fault, set_peer, start, wait, write_file,
}
import ./darkroom {
  BadDisk, Disk, FakeRelay, add_print, post_run, record_of, set_disk, start_print, statuses,
  with_exact_times, with_server,
}

with scenarios, Peers = FakeRelay {}

test "after a crash, the lamp is put out and the run isn't resumed" {
  with_exact_times(() => {
    id = start_print()
    wait(4s)
    if each(true, false) { kill() } else { power_loss() }
    start([])
    expect becomes_true(1s, () => Peers.lit_at is none)

    wait(1s)
    expect statuses(id) == ["interrupted", "completed", "interrupted", "not_started"]
    expect record_of(id).int_at("steps.0.burned_ms") == 2000
    expect record_of(id).json_at("steps.1")
      == `{"name":"sky","stops":"1/3","ms":2520,"status":"interrupted","at_least_ms":0}`
    expect post_run(add_print()).text_at("error") == "lamp_in_doubt"

    wait(31s)
    expect Peers.burns_ms.size == 2
    expect post_run(add_print()).status() == 202
  })
}

test "if the timer panics during a run, the lamp is put out and the run isn't resumed" {
  with_server(() => {
    id = start_print()
    wait(1s)
    simulate(replay: "task_panic(Net.connect, 1)", () => wait(5s))
    expect Peers.lit_at is none and Peers.burns_ms.size == 1
    expect statuses(id) == ["interrupted", "interrupted", "not_started", "not_started"]
  })
}

test "\"off\" is sent until the relay is back, even across a restart" {
  with_exact_times(() => {
    since = checkpoint()
    id = start_print()
    wait(1s)
    set_peer("relay", each(:down, :stall, :status(500)))
    wait(40s)
    expect statuses(id) == ["relay_failed", "relay_failed", "not_started", "not_started"]
    expect record_of(id).int_at("steps.0.at_least_ms") == 2000
    expect post_run(add_print()).text_at("error") == "lamp_in_doubt"

    send_sigterm()
    expect since.exit_codes() == [1] and since.was_logged("the lamp isn't known to be off")
    start([])
    set_peer("relay", :ok)
    expect becomes_true(4s, () => Peers.lit_at is none)
    wait(32s)
    expect post_run(add_print()).status() == 202
  })
}

test "an \"on\" that arrives late is put out" {
  with_exact_times(() => {
    set_peer("relay", :late(20s))
    id = start_print()
    wait(50ms)
    set_peer("relay", :ok)
    wait(35s)
    expect statuses(id) == ["relay_failed", "relay_failed", "not_started", "not_started"]
    expect Peers.lit_at is none and Peers.burns_ms.all(ms => ms <= 1000)
  })
}

test "runs are refused until 30 s after the last command that went unconfirmed" {
  with_exact_times(() => {
    plan_id = add_print()
    set_peer("relay", :status(500))
    expect post_run(plan_id).status() == 202
    wait(each(100ms, 20s, 45s))
    set_peer("relay", :ok)
    wait(28_500ms)  // Commands are a second apart, so the last bad one was up to 29.5 s ago.
    expect post_run(plan_id).text_at("error") == "lamp_in_doubt"
    wait(3s)
    expect post_run(plan_id).status() == 202
  })
}

test "a restart begins the 30 s again" {
  with_exact_times(() => {
    plan_id = add_print()
    expect post_run(plan_id).status() == 202
    wait(1s)
    kill()
    start([])
    wait(20s)
    since = checkpoint()
    start([])
    expect since.exit_codes() == [1]
    wait(29s)
    expect post_run(plan_id).text_at("error") == "lamp_in_doubt"
    wait(2s)
    expect post_run(plan_id).status() == 202
  })
}

test "a shutdown whose \"off\" goes unconfirmed leaves the lamp in doubt, even between runs" {
  with_exact_times(() => {
    since = checkpoint()
    set_peer("relay", :status(500))
    send_sigterm()
    expect since.exit_codes() == [1]
    set_peer("relay", :ok)
    start([])
    expect post_run(add_print()).text_at("error") == "lamp_in_doubt"
  })
}

test "SIGTERM ends the service within 10 s, even if the relay hangs" {
  with_exact_times(() => {
    _ = start_print()
    wait(1s)
    set_peer("relay", :stall)
    since = checkpoint()
    send_sigterm()
    expect checkpoint().at - since.at < 10_000 and since.exit_codes() == [1]
    expect since.was_logged(`"status":"relay_failed","step":1,"planned_ms":2000,"at_least_ms":`)
  })
}

test "if the disk fails during a step, the lamp goes off on time and the log has the exposure" {
  with_exact_times(() => {
    since = checkpoint()
    _ = start_print()
    wait(1s)
    set_disk_fault(:error)
    wait(10s)
    expect Peers.lit_at is none and Peers.burns_ms == [2000]
    expect since.was_logged(`"step":1,"planned_ms":2000,"burned_ms":2000,`)
  })
}

test "if the disk is full just as a step ends, its light is recorded once there's room" {
  with_exact_times(() => {
    id = start_print()
    wait(1s)
    set_disk_fault(:full)
    wait(3s)
    set_disk_fault(:ok)
    wait(10s)
    expect Peers.burns_ms == [2000]
    expect statuses(id) == ["interrupted", "completed", "not_started", "not_started"]
    expect record_of(id).int_at("steps.0.burned_ms") == 2000
  })
}

type OutageMs = Int where 1 <= it <= 8000  // The print takes 7.52 s.

test "whenever the disk fails for a while, the record has just the light that the paper got" (
  disk: BadDisk,
  from_ms: OutageMs,
  length_ms: OutageMs,
) {
  with_exact_times(() => {
    id = start_print()
    wait(Duration.from_ms(from_ms))
    set_disk(disk, sync: 6s)
    wait(Duration.from_ms(length_ms))
    set_disk_fault(:ok)
    wait(70s)
    shown = json.parse(record_of(id).body)
    expect shown.at("steps").items().filter_map(step => step.at("burned_ms").opt_int())
      == Peers.burns_ms
    expect shown.at("status").text() != "running" and Peers.lit_at is none
  })
}

test "if the disk fails in a pause, the next step doesn't start" {
  with_exact_times(() => {
    _ = start_print()
    wait(2500ms)
    set_disk_fault(:error)
    wait(10s)
    expect Peers.lit_at is none and Peers.burns_ms == [2000]
  })
}

test "on a failed disk SIGTERM still puts the lamp out and logs it" {
  with_exact_times(() => {
    since = checkpoint()
    _ = start_print()
    wait(500ms)
    set_disk_fault(:error)
    expect anonymous().post("/prints", `{"base_ms":1000}`).status() == 503
    expect Peers.lit_at is not none
    send_sigterm()
    expect since.exit_codes() == [1]  // The saved run still says that the lamp may be on.
    expect Peers.lit_at is none and Peers.burns_ms.size == 1
    expect since.was_logged(
      `"cut_short","step":1,"planned_ms":2000,"burned_ms":` + "{Peers.burns_ms[0]},"
    )
  })
}

test "a second copy of the service leaves the first one's lamp alone" {
  with_exact_times(() => {
    _ = start_print()
    wait(500ms)
    expect run_command("").exit_code == 3
    wait(10s)
    expect Peers.burns_ms == [2000, 2520, 1000]
  })
}

test "after a crash, the lamp is put out even if the data can't be opened" {
  with_server(() => {
    _ = start_print()
    wait(1s)
    kill()
    since = checkpoint()
    write_file(
      "data/state.1",
      "This is not a journal, though it's long enough to be taken for one.",
    )
    start([])
    expect since.exit_codes() == [4]
    expect Peers.lit_at is none
  })
}

// Checks each step's record against what the relay really did.
fn expect_true_record(id: Str) {
  shown = json.parse(record_of(id).body)
  expect shown.at("status").text() != "running"
  for index, step in shown.at("steps").items() {
    real_ms = Peers.burns_ms.get(index) else 0
    if step.at("burned_ms").opt_int() is some(burned_ms) {
      // The fake's clock only has whole milliseconds.
      expect (real_ms - burned_ms).abs() <= step.at("margin_ms").int() + 1
    } else if step.at("at_least_ms").opt_int() is some(least_ms) {
      expect real_ms >= least_ms
    } else {
      expect step.at("status").text() == "not_started" and index >= Peers.burns_ms.size
    }
  }
}

test "whatever fails, the lamp ends up off and the record is true" {
  set_time_limit(120s)
  with_server(() => {
    id = start_print()
    since = checkpoint()
    is_terminated = each(false, true)

    simulate(() => {
      wait(4s)
      if is_terminated { send_sigterm() } else { wait(4s) }
      if since.exit_codes().has(0) { expect Peers.lit_at is none }
      if is_terminated { start([]) }
    })

    // A start can fail under these faults. A shutdown fails if it leaves the lamp in doubt.
    expect since.exit_codes().count(code => code == 1)
      >= since.log_lines().count(line => line.contains("the lamp isn't known to be off"))

    wait(70s)
    expect Peers.lit_at is none and Peers.burns_ms.size <= 3
    expect_true_record(id)
    expect post_run(add_print()).status() == 202
  })
}

test "a run stays completed if the timer is stopped while it saves that" {
  with_server(() => {
    id = start_print()
    simulate(
      replay: "task_panic(Disk.sync_yielding, 6), cancel(Disk.sync_yielding, 7)",
      () => wait(8s),
    )
    wait(70s)
    expect record_of(id).text_at("status") == "completed" and Peers.lit_at is none
    expect post_run(add_print()).status() == 202
  })
}
