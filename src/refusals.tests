// Scenes in which a request for light is refused while the disk is still working on it.
import tasks
import server/scenarios { DiskFault, Peers, anonymous, checkpoint, set_disk_fault, wait }
import ./darkroom {
  FakeRelay, add_step, focus_for, focus_off, is_focusing, post_run, with_exact_times,
}

with scenarios, Peers = FakeRelay {}

// After the 5 s that the timer allows a save, the store waits for it anew, and a scene's disk takes
// that for another sync.
fn saves_taking(time: Duration) -> DiskFault {
  :slow(if time > 10s { time - 5s } else { time })
}

test "a focus light that's refused during a long sync never comes on" {
  with_exact_times(() => {
    wait(2s)
    since = checkpoint()
    began = Clock.monotonic()
    is_switched_off = each(false, true)
    set_disk_fault(saves_taking(35s))
    _ = tasks.all(
      () => {
        expect focus_for(5000).status() == 503 and 30s <= Clock.monotonic() - began < 30_010ms
      },
      () => {
        wait(1s)
        if is_switched_off { expect focus_off().status() == 503 } else { wait(30s) }
        set_disk_fault(:ok)
      },
    )

    wait(began + 70s - Clock.monotonic())
    expect not since.outgoing_calls("PUT").any(call => call.contains("true")) and not is_focusing()
    expect focus_for(500).status() == 200
    wait(1s)
    expect Peers.burns_ms == [500]
  })
}
