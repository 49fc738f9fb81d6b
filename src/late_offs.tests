// Scenes in which an "off" is still on its way to the relay when the service starts again.
import tasks
import server/scenarios {
  HostProcess, Peers, checkpoint, close, kill, listen_at, power_loss, program_is_running, read_file,
  run_command, send_sigterm, set_disk_fault, set_peer, start, wait, write_file,
}
import ./darkroom {
  Disk, FakeRelay, add_step, expect_conflict, focus_for, focus_off, light_by_hand, post_run,
  record_of, set_disk, start_service, with_exact_times, with_service,
}

with scenarios, Peers = FakeRelay {}

fn crash(service: HostProcess) {
  if service.exit_code() is none { service.signal(:kill) }
  expect service.wait_for_exit(1s) is not none
}

test "after a crash with the lamp dark, nothing starts until an old \"off\" can't arrive" {
  with_service(service => {
    plan_id = add_step(5000)
    is_shutdown = each(false, true)
    set_peer("relay", :slow(3s))
    _ = tasks.all(
      () => if is_shutdown { service.signal(:term) } else { _ = focus_off() },
      () => {
        wait(300ms)
        set_peer("relay", :ok)
        crash(service)
      },
    )

    _ = start_service()
    for refused in [post_run(plan_id), focus_for(100)] {
      expect refused.status() == 409 and refused.text_at("error") == "lamp_in_doubt"
    }

    wait(35s)
    expect Peers.burns_ms.is_empty() and post_run(plan_id).status() == 202
    wait(6s)
    expect Peers.burns_ms == [5000]
  })
}

test "after a clean exit, a run can start at once" {
  with_exact_times(() => {
    plan_id = add_step(1000)
    since = checkpoint()
    send_sigterm()
    expect since.exit_codes() == [0]
    if each(false, true) { power_loss() }
    start([])
    expect post_run(plan_id).status() == 202
    wait(2s)
    expect Peers.burns_ms == [1000]
  })
}

type End = killed | power_cut | terminated | terminated_then_killed
type DelayMs = Int where 0 <= it <= 29_000
type EndMs = Int where 10 <= it <= 4000

fn end_service(end: End, after: Duration) {
  _ = tasks.all(
    () => if end is :terminated_then_killed { send_sigterm() },
    () => {
      wait(after)
      if not program_is_running() { return }
      match end {
        :killed | :terminated_then_killed => kill()
        :power_cut => power_loss()
        :terminated => send_sigterm()
      }
    },
  )
}

test "however a start ends, and however late its \"off\" is, the next one's step is whole" (
  end: End,
  disk: Disk,
  is_off_asked_for: Bool,
  delay_ms: DelayMs,
  end_ms: EndMs,
  is_restarted_twice: Bool,
) {
  with_exact_times(() => {
    plan_id = add_step(30_000)
    since = checkpoint()
    set_disk(disk, sync: 1s)
    set_peer("relay", :slow(Duration.from_ms(delay_ms)), optional: true)
    _ = tasks.all(
      () => if is_off_asked_for { _ = focus_off() },
      () => end_service(end, Duration.from_ms(end_ms)),
    )

    was_clean = since.exit_codes() == [0]
    set_disk_fault(:ok)
    set_peer("relay", :ok, optional: true)
    start([])
    if is_restarted_twice { start([]) }
    expect since.exit_codes().all(code => code == if was_clean { 0 } else { 1 })

    if not was_clean {
      expect post_run(plan_id).text_at("error") == "lamp_in_doubt"
      wait(31s)
    }

    id = post_run(plan_id).text_at("id")
    wait(31s)
    expect Peers.burns_ms == [30_000] and record_of(id).int_at("steps.0.burned_ms") == 30_000
  })
}

test "an \"off\" for a dark lamp doesn't wait for the disk" {
  with_service(service => {
    is_shutdown = each(false, true)
    light_by_hand()
    set_disk_fault(:slow(2s), optional: true)
    _ = tasks.all(
      () => if is_shutdown { service.signal(:term) } else { _ = focus_off() },
      () => {
        wait(5ms)
        expect Peers.lit_at is none
      },
    )

    // The exit takes as long as one sync, and a little over 100 ms more.
    if is_shutdown { expect service.wait_for_exit(2120ms) == 0 }
  })
}

test "a start that can't listen isn't taken for a crash, and doesn't hide one" {
  with_service(service => {
    plan_id = add_step(1000)
    is_clean = each(true, false)
    service.signal(if is_clean { :term } else { :kill })
    expect service.wait_for_exit(1s) is not none

    listen_at("another program", scenarios.port)
    since = checkpoint()
    expect run_command("").exit_code == 1 and since.outgoing_calls("").is_empty()
    close("another program")
    _ = start_service()
    expect post_run(plan_id).status() == if is_clean { 202 } else { 409 }
  })
}

test "the file that marks a crash keeps the lamp in doubt until a start has waited it out" {
  with_exact_times(() => {
    plan_id = add_step(500)
    expect read_file("data/running") == ""
    first = checkpoint()
    send_sigterm()
    expect first.exit_codes() == [0] and read_file("data/running") is none

    write_file("data/running", "")
    start([])
    second = checkpoint()
    in_doubt = "The relay has yet to confirm that the lamp is off."
    expect_conflict(post_run(plan_id), "lamp_in_doubt", in_doubt)
    expect_conflict(focus_for(1000), "lamp_in_doubt", in_doubt)
    expect post_run("missing").status() == 404 and focus_off().status() == 200
    _ = add_step(500)
    wait(1s)
    send_sigterm()
    expect second.exit_codes() == [1]

    start([])
    expect_conflict(post_run(plan_id), "lamp_in_doubt", in_doubt)
    wait(35s)
    expect post_run(plan_id).status() == 202
    wait(1s)
    expect Peers.burns_ms == [500]
  })
}
