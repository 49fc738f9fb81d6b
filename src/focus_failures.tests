// Scenes in which the relay, the disk or the service itself fails around the focus light.
import tasks
import server/scenarios {
  Peers, Reply, anonymous, checkpoint, kill, power_loss, send_sigterm, set_disk_fault, set_peer,
  start, wait,
}
import ./darkroom {
  Disk, FakeRelay, add_print, focus_for, focus_off, is_focusing, post_run, statuses, wait_into_step,
  with_exact_times, with_server,
}

with scenarios, Peers = FakeRelay {}

fn is_relay_failure(reply: Reply) -> Bool {
  reply.status() == 502 and reply.text_at("error") == "relay_failed"
}

// Neither a run nor the focus light can start now, but both can once the doubt is over.
fn expect_doubt(plan_id: Str) {
  for refused in [post_run(plan_id), focus_for(100)] {
    expect refused.status() == 409 and refused.text_at("error") == "lamp_in_doubt"
  }

  set_peer("relay", :ok, optional: true)
  wait(35s)
  expect Peers.lit_at is none and not is_focusing()
  expect focus_for(100).status() == 200 and focus_off().status() == 200
  expect post_run(plan_id).status() == 202
}

test "an \"on\" that isn't confirmed is 502, and leaves the lamp in doubt" {
  with_exact_times(() => {
    plan_id = add_print()
    set_peer("relay", each(:down, :stall, :drop, :status(500)))
    expect is_relay_failure(focus_for(1000)) and not is_focusing()
    expect_doubt(plan_id)
  })
}

test "a focus light whose \"on\" arrives late is put out" {
  with_exact_times(() => {
    set_peer("relay", :late(20s))
    _ = tasks.all(
      () => { expect is_relay_failure(focus_for(600_000)) },
      () => {
        wait(50ms)
        set_peer("relay", :ok)
      },
    )

    wait(35s)
    expect Peers.lit_at is none and Peers.burns_ms is [ms] and ms <= 1000
  })
}

test "if \"off\" isn't confirmed, the focus light is shown as on, and is put out when it can be" {
  with_exact_times(() => {
    plan_id = add_print()
    expect focus_for(1000).status() == 200
    set_peer("relay", each(:down, :stall, :status(500)))
    if each(true, false) { expect is_relay_failure(focus_off()) } else { wait(10s) }
    expect is_focusing() and Peers.lit_at is not none
    expect is_relay_failure(focus_off())

    set_peer("relay", :ok)
    expect focus_off().status() == 200 and Peers.lit_at is none and not is_focusing()
    expect_doubt(plan_id)
  })
}

test "an \"off\" for a dark lamp that may yet arrive leaves the lamp in doubt" {
  with_exact_times(() => {
    plan_id = add_print()
    set_peer("relay", each(:stall, :status(500)))
    expect is_relay_failure(focus_off())
    expect_doubt(plan_id)
  })
}

test "an \"off\" for a dark lamp that was never sent leaves no doubt" {
  with_exact_times(() => {
    set_peer("relay", :down)
    expect is_relay_failure(focus_off())
    set_peer("relay", :ok)
    expect post_run(add_print()).status() == 202
  })
}

test "a run that's accepted during an \"off\" only gets light if that's confirmed" {
  with_exact_times(() => {
    plan_id = add_print()
    is_confirmed = each(true, false)
    set_peer("relay", :slow(if is_confirmed { 1s } else { 3s }))
    (id, reply) = tasks.all(() => {
      wait(100ms)
      set_peer("relay", :ok)
      post_run(plan_id).text_at("id")
    }, focus_off)

    wait(1m)
    if is_confirmed {
      expect reply.status() == 200 and Peers.burns_ms == [2000, 2520, 1000]
    } else {
      expect is_relay_failure(reply) and Peers.burns_ms.is_empty()
      expect statuses(id) == ["interrupted", "not_started", "not_started", "not_started"]
    }
  })
}

test "SIGTERM puts the focus light out, and the shutdown is clean" {
  with_exact_times(() => {
    since = checkpoint()
    expect focus_for(600_000).status() == 200
    wait_into_step(0, 500ms)
    send_sigterm()
    expect since.exit_codes() == [0] and Peers.burns_ms == [500] and Peers.lit_at is none
    expect not since.was_logged("exposure")
    start([])
    expect not is_focusing() and post_run(add_print()).status() == 202
  })
}

test "a focus light that's still being saved at SIGTERM isn't lit" {
  with_exact_times(() => {
    since = checkpoint()
    set_disk_fault(:slow(100ms))
    (replies, _) = tasks.all(
      () => tasks.map_index(2, _ => focus_for(1000)),
      () => {
        wait(50ms)
        send_sigterm()
      },
    )

    for reply in replies {
      expect reply.status() == 503 and reply.text_at("error") == "shutting_down"
    }

    expect since.exit_codes() == [0] and Peers.burns_ms.is_empty() and Peers.lit_at is none
  })
}

test "SIGTERM ends the service within 10 s, even if the relay hangs with the focus light on" {
  with_exact_times(() => {
    expect focus_for(600_000).status() == 200
    set_peer("relay", :stall)
    since = checkpoint()
    send_sigterm()
    expect checkpoint().at - since.at < 10_000 and since.exit_codes() == [1]
  })
}

test "after a crash, the focus light is put out and doesn't come back" {
  with_exact_times(() => {
    plan_id = add_print()
    expect focus_for(600_000).status() == 200
    if each(true, false) { kill() } else { power_loss() }
    start([])
    expect Peers.lit_at is none and not is_focusing()
    wait(1s)
    expect anonymous().get("/runs").int_at("items.size") == 0
    expect_doubt(plan_id)
  })
}

test "if the timer panics with the focus light on, it's put out" {
  with_server(() => {
    plan_id = add_print()
    expect focus_for(1000).status() == 200
    simulate(replay: "task_panic(Net.connect, 1)", () => wait(5s))
    expect Peers.lit_at is none and not is_focusing()
    expect_doubt(plan_id)
  })
}

test "the focus light isn't lit if that can't be saved, and nothing is left stuck" {
  with_exact_times(() => {
    set_disk_fault(each(:full, :error))
    expect focus_for(1000).status() >= 500 and not is_focusing()
    set_disk_fault(:ok)
    wait(1m)
    expect Peers.lit_at is none and Peers.burns_ms.is_empty()
    expect post_run(add_print()).status() == 202
  })
}

test "a slow disk delays the focus light, but takes none of its time" {
  with_exact_times(() => {
    set_disk_fault(:slow(each(100ms, 6s)))
    expect focus_for(1000).status() == 200
    wait(10s)
    set_disk_fault(:ok)
    wait(1m)
    expect Peers.burns_ms == [1000] and post_run(add_print()).status() == 202
  })
}

test "if the timer panics as it saves the focus light, runs aren't blocked for good" {
  with_server(() => {
    since = checkpoint()
    reply = simulate(replay: "task_panic(Disk.sync_yielding, 1)", () => focus_for(1000))
    expect reply.status() >= 500
    wait(1m)
    expect since.was_logged("the lamp is off, and runs can start again")
    expect Peers.burns_ms.is_empty() and post_run(add_print()).status() == 202
  })
}

test "whatever the disk is doing, the focus light goes out when it should" {
  with_exact_times(() => {
    expect focus_for(5000).status() == 200
    set_disk_fault(each(:full, :error, :slow(1500ms), :slow(6s)))
    wait_into_step(0, 300ms)
    expect focus_for(700).status() == 200
    is_switched_off = each(true, false)
    if is_switched_off {
      wait_into_step(0, 600ms)
      expect focus_off().status() == 200
    }

    wait(10s)
    expect Peers.burns_ms == [if is_switched_off { 600 } else { 1000 }] and not is_focusing()
    set_disk_fault(:ok)
    wait(1m)
    expect post_run(add_print()).status() == 202
  })
}

test "whatever fails, the focus light ends up off, and leaves the enlarger ready to print" {
  set_time_limit(120s)
  with_server(() => {
    since = checkpoint()
    is_switched_off = each(false, true)
    simulate(() => {
      _ = focus_for(1000)
      if is_switched_off { _ = focus_off() } else { wait(1500ms) }
    })

    // A start can fail under these faults. A shutdown fails if it leaves the lamp in doubt.
    expect since.exit_codes().count(code => code == 1)
      >= since.log_lines().count(line => line.contains("the lamp isn't known to be off"))

    wait(70s)
    expect Peers.lit_at is none and Peers.burns_ms.size <= 1 and not is_focusing()
    expect anonymous().get("/runs").int_at("items.size") == 0 and not since.was_logged("exposure")
    expect post_run(add_print()).status() == 202
  })
}
