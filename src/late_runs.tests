// Scenes in which a run is asked for just as the service is terminated.
import tasks
import server/scenarios { Peers, anonymous, checkpoint, send_sigterm, set_disk_fault, start, wait }
import ./darkroom { FakeRelay, add_print, post_run, statuses, with_exact_times }

with scenarios, Peers = FakeRelay {}

test "a run that's still being saved at SIGTERM is terminated, and isn't taken for a crash" {
  with_exact_times(() => {
    plan_id = add_print()
    since = checkpoint()
    set_disk_fault(:slow(100ms))
    (reply, _) = tasks.all(
      () => post_run(plan_id),
      () => {
        wait(50ms)
        send_sigterm()
      },
    )

    expect reply.status() == 202 and Peers.burns_ms.is_empty() and Peers.lit_at is none
    expect since.exit_codes() == [0]
    set_disk_fault(:ok)
    start([])
    expect statuses(reply.text_at("id"))
      == ["terminated", "not_started", "not_started", "not_started"]
    expect post_run(plan_id).status() == 202
  })
}

type DiskMs = Int where 0 <= it <= 60
type DelayMs = Int where 0 <= it <= 200

test "however requests for runs fall around SIGTERM, the shutdown is clean" (
  disk_ms: DiskMs,
  first_ms: DelayMs,
  second_ms: DelayMs,
  shutdown_ms: DelayMs,
) {
  with_exact_times(() => {
    plan_id = add_print()
    since = checkpoint()
    set_disk_fault(:slow(Duration.from_ms(disk_ms)), optional: true)
    (replies, _) = tasks.all(
      () => tasks.map([first_ms, second_ms], ms => {
        wait(Duration.from_ms(ms))
        post_run(plan_id)
      }),
      () => {
        wait(Duration.from_ms(shutdown_ms))
        send_sigterm()
      },
    )

    expect since.exit_codes() == [0] and Peers.lit_at is none
    set_disk_fault(:ok)
    start([])
    accepted = replies.filter(reply => reply.end is :status(202))
    expect anonymous().get("/runs").int_at("items.size") == accepted.size
    for reply in accepted {
      id = reply.text_at("id")
      base = if Peers.burns_ms.is_empty() { "not_started" } else { "cut_short" }
      expect statuses(id) == ["terminated", base, "not_started", "not_started"]
      expect since.was_logged("\"run ended\",\"run\":\"{id}\",\"status\":\"terminated\"")
    }

    expect post_run(plan_id).status() == 202
  })
}
