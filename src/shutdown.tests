// Scenes in which the relay is failing when the service is terminated.
import tasks
import server/scenarios {
  PeerResponse, Peers, checkpoint, kill, send_sigterm, set_disk_fault, set_peer, start, wait,
}
import ./darkroom {
  FakeRelay, focus_for, focus_off, record_of, start_step, wait_into_step, with_exact_times,
}

with scenarios, Peers = FakeRelay {}

// Sends SIGTERM, with a relay that fails until this long after it. Returns how long the exit took.
fn terminate_in_outage(failure: PeerResponse, outage: Duration) -> Duration {
  set_peer("relay", failure, optional: true)
  (taken, _) = tasks.all(time_shutdown, () => {
    wait(outage)
    set_peer("relay", :ok, optional: true)
  })

  taken
}

fn time_shutdown() -> Duration {
  began = Clock.monotonic()
  send_sigterm()
  Clock.monotonic() - began
}

test "a shutdown outlasts a short outage, and records the step's whole burn" {
  with_exact_times(() => {
    outage_ms = each(4000, 6000)
    since = checkpoint()
    id = start_step(20_000)
    wait_into_step(0, 1s)
    _ = terminate_in_outage(:status(503), Duration.from_ms(outage_ms))
    [real_ms] = Peers.burns_ms else panic("the lamp was left on")
    expect 1000 + outage_ms <= real_ms <= 1100 + outage_ms and since.exit_codes() == [1]

    start([])
    burned_ms = record_of(id).int_at("steps.0.burned_ms")
    margin_ms = record_of(id).int_at("steps.0.margin_ms")
    expect (real_ms - burned_ms).abs() <= margin_ms
    expect since.was_logged("\"burned_ms\":{burned_ms},\"margin_ms\":{margin_ms}")
  })
}

test "a shutdown outlasts a short outage, and puts the focus light out" {
  with_exact_times(() => {
    outage_ms = each(4000, 6000)
    since = checkpoint()
    expect focus_for(20_000).status() == 200
    wait_into_step(0, 1s)
    _ = terminate_in_outage(:status(503), Duration.from_ms(outage_ms))
    expect Peers.burns_ms is [real_ms] and 1000 + outage_ms <= real_ms <= 1100 + outage_ms
    expect since.exit_codes() == [1]
  })
}

test "a shutdown gives up on a burning lamp after 7 s, and within 10 s" {
  with_exact_times(() => {
    id = start_step(20_000)
    wait_into_step(0, 1s)
    since = checkpoint()
    expect 7s <= terminate_in_outage(each(:status(503), :stall), 20s) < 10s
    expect since.exit_codes() == [1]
    expect since.outgoing_calls("PUT") is [first, .., last] and last.at - first.at > 6000
    start([])
    expect record_of(id).int_at("steps.0.at_least_ms") is 1000 | 1001
  })
}

test "a shutdown doesn't wait for the relay if the lamp is dark" {
  with_exact_times(() => {
    if each(false, true) {
      _ = start_step(100)
      wait(1s)
    }

    is_down = each(true, false)
    since = checkpoint()
    expect terminate_in_outage(if is_down { :down } else { :status(503) }, 20s) < 1s
    expect since.exit_codes() == [if is_down { 0 } else { 1 }]
  })
}

type Burning = step | focus_light | left_by_a_crash
type Failure = refusing | erring | hanging | hanging_up

table response_of(failure: Failure) -> PeerResponse {
  :refusing   => :down
  :erring     => :status(503)
  :hanging    => :stall
  :hanging_up => :drop
}

// Lights the lamp for 2 s, and then has the relay fail, so that nothing can put it out.
fn get_lamp_stuck(burning: Burning, failure: Failure) {
  if burning is :focus_light {
    expect focus_for(2000).status() == 200
  } else {
    _ = start_step(2000)
  }

  wait_into_step(0, 100ms)
  set_peer("relay", response_of(failure), optional: true)
  if burning is :left_by_a_crash {
    kill()
    start([])
  }
}

type LeadMs = Int where 0 <= it <= 12_000  // How long the relay has been failing, at the signal.
type OutageMs = Int where 0 <= it <= 6000
type SyncMs = Int where 0 <= it <= 8000

test "whatever it finds under way, a shutdown puts the lamp out if the relay is back within 6 s" (
  burning: Burning,
  failure: Failure,
  lead_ms: LeadMs,
  outage_ms: OutageMs,
  sync_ms: SyncMs,
) {
  with_exact_times(() => {
    since = checkpoint()
    get_lamp_stuck(burning, failure)
    set_disk_fault(:slow(Duration.from_ms(sync_ms)), optional: true)
    wait(Duration.from_ms(lead_ms))
    _ = tasks.all(send_sigterm, () => {
      wait(Duration.from_ms(outage_ms))
      set_peer("relay", :ok, optional: true)

      // An "off" that hangs has 2 s to be answered, and the next follows 100 ms later.
      wait(if failure is :hanging { 2101ms } else { 101ms })
      expect Peers.lit_at is none
      set_disk_fault(:ok)
    })

    is_in_doubt = burning is :left_by_a_crash or since.was_logged("the relay didn't confirm")
    expect Peers.lit_at is none and since.exit_codes() == [if is_in_doubt { 1 } else { 0 }]
  })
}

test "whatever it finds under way, a shutdown gives a dead relay from 7 s to 10 s" (
  burning: Burning,
  failure: Failure,
  lead_ms: LeadMs,
  is_off_asked_for: Bool,
) {
  with_exact_times(() => {
    get_lamp_stuck(burning, failure)
    since = checkpoint()
    (taken, _) = tasks.all(
      () => {
        wait(Duration.from_ms(lead_ms))
        time_shutdown()
      },
      () => if is_off_asked_for { _ = focus_off() },
    )

    expect 7s <= taken < 10s and since.exit_codes() == [1]
  })
}
