// Scenes in which a run is asked for just as the service is terminated.
import tasks
import server/scenarios { Peers, checkpoint, send_sigterm, set_disk_fault, start, wait }
import ./darkroom { FakeRelay, add_print, post_run, statuses, with_exact_times }

with scenarios, Peers = FakeRelay {}

test "a run that's still being saved at SIGTERM is terminated, and isn't taken for a crash" {
  with_exact_times(() => {
    plan_id = add_print()
    since = checkpoint()
    set_disk_fault(:slow(100ms))
    (reply, _) = tasks.all(
      () => post_run(plan_id),
      () => {
        wait(50ms)
        send_sigterm()
      },
    )

    expect reply.status() == 202 and Peers.burns_ms.is_empty() and Peers.lit_at is none
    expect since.exit_codes() == [0]
    set_disk_fault(:ok)
    start([])
    expect statuses(reply.text_at("id"))
      == ["terminated", "not_started", "not_started", "not_started"]
    expect post_run(plan_id).status() == 202
  })
}
