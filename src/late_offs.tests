// Scenes in which an "off" is still on its way to the relay when the service starts again.
import tasks
import server/scenarios { HostProcess, Peers, set_peer, wait }
import ./darkroom {
  FakeRelay, add_step, focus_for, focus_off, post_run, start_service, with_service,
}

with scenarios, Peers = FakeRelay {}

fn crash(service: HostProcess) {
  if service.exit_code() is none { service.signal(:kill) }
  expect service.wait_for_exit(1s) is not none
}

test "after a crash with the lamp dark, nothing starts until an old \"off\" can't arrive" {
  with_service(service => {
    plan_id = add_step(5000)
    is_shutdown = each(false, true)
    set_peer("relay", :slow(3s))
    _ = tasks.all(
      () => if is_shutdown { service.signal(:term) } else { _ = focus_off() },
      () => {
        wait(300ms)
        set_peer("relay", :ok)
        crash(service)
      },
    )

    _ = start_service()
    for refused in [post_run(plan_id), focus_for(100)] {
      expect refused.status() == 409 and refused.text_at("error") == "lamp_in_doubt"
    }

    wait(35s)
    expect Peers.burns_ms.is_empty() and post_run(plan_id).status() == 202
    wait(6s)
    expect Peers.burns_ms == [5000]
  })
}

test "after a clean exit, a run can start at once" {
  with_service(service => {
    plan_id = add_step(1000)
    service.signal(:term)
    expect service.wait_for_exit(1s) == 0
    _ = start_service()
    expect post_run(plan_id).status() == 202
    wait(2s)
    expect Peers.burns_ms == [1000]
  })
}
