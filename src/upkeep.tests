// Scenes in which the store is due to rewrite its files, on a slow disk, while the lamp is lit.
import server/scenarios { Peers, anonymous, send_sigterm, set_disk_fault, wait }
import ./darkroom {
  FakeRelay, add_step, focus_for, focus_off, post_run, record_of, with_exact_times,
}

with scenarios, Peers = FakeRelay {}

type Burn = whole_step | stopped_step | terminated_step | whole_focus | switched_off_focus

fn wait_until(time: MonotonicTime) { wait(time - Clock.monotonic()) }

// Asks for the lamp at this time, and expects it to go out just `ms` after it comes on.
fn expect_exact_burn(burn: Burn, asked_at: MonotonicTime, ms: Int) {
  planned_ms = if burn is :whole_step | :whole_focus { ms } else { ms + 15_300 }
  plan_id = add_step(planned_ms)
  wait_until(asked_at)
  earlier = copy Peers.burns_ms
  var id = ""
  if burn is :whole_focus | :switched_off_focus {
    expect focus_for(planned_ms).status() == 200
  } else {
    id = post_run(plan_id).text_at("id")
  }

  while Peers.burning_since is none { wait(50ms) }
  wait_until((Peers.burning_since else panic("it's lit")) + Duration.from_ms(ms))
  match burn {
    :stopped_step => expect anonymous().post("/runs/{id}/stop", "").status() == 202
    :terminated_step => send_sigterm()
    :switched_off_focus => expect focus_off().status() == 200
    else => {}
  }

  wait(10s)
  expect Peers.burns_ms == earlier + [ms]
  if burn is :whole_step { expect not record_of(id).contains("mistimed") }
}

test "on a slow disk, the lamp goes out on time a minute after the start" {
  with_exact_times(() => {
    (burn, ms) = each(
      (Burn.whole_step, 5000),
      (Burn.whole_focus, 5000),
      (Burn.stopped_step, 4700),
      (Burn.terminated_step, 4700),
    )

    set_disk_fault(:slow(500ms))
    saves = if burn is :whole_focus { 500ms } else { 1s }
    expect_exact_burn(burn, Clock.monotonic() + 57s - saves, ms)
  })
}
