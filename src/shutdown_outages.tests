// Scenes in which the relay is failing when the service is terminated.
import tasks
import server/scenarios { PeerResponse, Peers, checkpoint, send_sigterm, set_peer, start, wait }
import ./darkroom { FakeRelay, focus_for, record_of, start_step, wait_into_step, with_exact_times }

with scenarios, Peers = FakeRelay {}

// Sends SIGTERM, with a relay that fails until this long after it. Returns how long the exit took.
fn terminate_in_outage(failure: PeerResponse, outage: Duration) -> Duration {
  set_peer("relay", failure, optional: true)
  (taken, _) = tasks.all(time_shutdown, () => {
    wait(outage)
    set_peer("relay", :ok, optional: true)
  })

  taken
}

fn time_shutdown() -> Duration {
  began = Clock.monotonic()
  send_sigterm()
  Clock.monotonic() - began
}

test "a shutdown outlasts a short outage, and records the step's whole burn" {
  with_exact_times(() => {
    outage_ms = each(4000, 6000)
    since = checkpoint()
    id = start_step(20_000)
    wait_into_step(0, 1s)
    _ = terminate_in_outage(:status(503), Duration.from_ms(outage_ms))
    [real_ms] = Peers.burns_ms else panic("the lamp was left on")
    expect 1000 + outage_ms <= real_ms <= 1100 + outage_ms and since.exit_codes() == [1]

    start([])
    burned_ms = record_of(id).int_at("steps.0.burned_ms")
    margin_ms = record_of(id).int_at("steps.0.margin_ms")
    expect (real_ms - burned_ms).abs() <= margin_ms
    expect since.was_logged("\"burned_ms\":{burned_ms},\"margin_ms\":{margin_ms}")
  })
}

test "a shutdown outlasts a short outage, and puts the focus light out" {
  with_exact_times(() => {
    outage_ms = each(4000, 6000)
    expect focus_for(20_000).status() == 200
    wait_into_step(0, 1s)
    _ = terminate_in_outage(:status(503), Duration.from_ms(outage_ms))
    expect Peers.burns_ms is [real_ms] and 1000 + outage_ms <= real_ms <= 1100 + outage_ms
  })
}

test "a shutdown gives up on a burning lamp after 7 s, and within 10 s" {
  with_exact_times(() => {
    id = start_step(20_000)
    wait_into_step(0, 1s)
    since = checkpoint()
    expect 7s <= terminate_in_outage(each(:status(503), :stall), 20s) < 10s
    expect since.exit_codes() == [1]
    expect since.outgoing_calls("PUT").any(call => call.at > since.at + 6000)
    start([])
    expect record_of(id).int_at("steps.0.at_least_ms") == 1000
  })
}

test "a shutdown doesn't wait for the relay if the lamp is dark" {
  with_exact_times(() => {
    if each(false, true) {
      _ = start_step(100)
      wait(1s)
    }

    is_down = each(true, false)
    since = checkpoint()
    expect terminate_in_outage(if is_down { :down } else { :status(503) }, 20s) < 1s
    expect since.exit_codes() == [if is_down { 0 } else { 1 }]
  })
}
