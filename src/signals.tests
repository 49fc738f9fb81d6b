// Scenes in which the service gets signals that mustn't disturb it. Ctrl-Z suspends nothing in a
// scene, so test/darkroom.py sends a real one, and it also closes a real terminal.
import unix { SignalKind }
import server/scenarios { HostProcess, Peers, anonymous, wait }
import ./darkroom {
  FakeRelay, add_plan, add_print, post_run, record_of, start_run, start_service, wait_until,
  with_service,
}

with scenarios, Peers = FakeRelay {}

// Its steps last 1200 and 2400 ms. With the pause, the second starts at 1500 ms.
const sky_print = `{"base_ms":1200,"offsets":[{"region":"sky","stops":"+1"}]}`

// Returns the run's id, and when it first lit the lamp.
fn light_first_step(print: Str) -> (Text, MonotonicTime) {
  id = start_run(add_plan("/prints", print), pause_ms: 300)
  wait(20ms)
  (id, Peers.lit_at else panic("the first step has begun"))
}

// The relay, the record and the log all have to say that the step burned this long.
fn expect_step(service: HostProcess, id: Str, index: Int, status: Str, burned_ms: Int) {
  expect Peers.burns_ms[index] == burned_ms
  shown = record_of(id)
  expect shown.text_at("steps.{index}.status") == status
  expect shown.int_at("steps.{index}.burned_ms") == burned_ms
  planned_ms = shown.int_at("steps.{index}.ms")
  expect service.stderr().contains(
    "\"{status}\",\"step\":{index + 1},\"planned_ms\":{planned_ms},\"burned_ms\":{burned_ms},"
  )
}

test "hang-ups before a run, in its steps or in its pause don't disturb it" {
  with_service(service => {
    is_once = each(true, false)
    if not is_once { service.signal(:hup) }
    (id, began) = light_first_step(sky_print)
    times: List<Duration> = if is_once { [500ms] } else { [1300ms, 1400ms, 2000ms] }
    for time in times {
      wait_until(began + time)
      service.signal(:hup)
    }

    wait(5s)
    expect Peers.lit_at is none and Peers.burns_ms == [1200, 2400]
    expect record_of(id).text_at("status") == "completed"
    for index, ms in Peers.burns_ms { expect_step(service, id, index, "completed", ms) }
    expect anonymous().get("/healthz").status() == 200
  })
}

test "SIGTERM cuts a step short as usual, with a hang-up before it or just after" {
  with_service(service => {
    (id, began) = light_first_step(`{"base_ms":12000}`)
    is_hang_up_first = each(false, true)
    wait_until(began + 1s)
    if is_hang_up_first { service.signal(:hup) }
    wait_until(began + 2s)
    service.signal(:term)
    if not is_hang_up_first { service.signal(:hup) }
    expect service.wait_for_exit(10s) == 0
    expect Peers.lit_at is none and Peers.burns_ms == [2000]

    _ = start_service()
    expect record_of(id).text_at("status") == "terminated"
    expect_step(service, id, 0, "cut_short", 2000)
    expect post_run(add_print()).status() == 202
  })
}

test "Ctrl-Z, SIGUSR1, SIGUSR2 and SIGALRM don't disturb a run" {
  with_service(service => {
    (id, began) = light_first_step(sky_print)
    wait_until(began + 500ms)
    service.signal(:tstp)
    wait_until(began + 2s)
    service.signal(:usr1)
    service.signal(:usr2)
    service.signal(:alrm)

    wait(5s)
    expect Peers.lit_at is none and Peers.burns_ms == [1200, 2400]
    expect record_of(id).text_at("status") == "completed" and not record_of(id).contains("mistimed")
    for index, ms in Peers.burns_ms { expect_step(service, id, index, "completed", ms) }
    expect anonymous().get("/healthz").status() == 200
  })
}

// A time since the lamp was first lit, from after `light_first_step` returns to after the run ends.
type SignalMs = Int where 100 <= it <= 4200

type Shutdown = sigterm | ctrl_c

// When each step of `sky_print` starts and ends. Two saves make the pause 4 ms longer.
const sky_steps: List<(Int, Int)> = [(0, 1200), (1504, 3904)]

// Sends some signals before a run, and others at their times in it or in the shutdown that ends it.
fn expect_no_effect(
  early: [SignalKind],
  timed: [(SignalMs, SignalKind)],
  shutdown: Shutdown,
  shutdown_ms: SignalMs,
) {
  with_service(service => {
    for kind in early { service.signal(kind) }
    (id, began) = light_first_step(sky_print)
    for (ms, kind) in timed.filter(((ms, _)) => ms <= shutdown_ms).sorted_by(((ms, _)) => ms) {
      wait_until(began + Duration.from_ms(ms))
      service.signal(kind)
    }

    wait_until(began + Duration.from_ms(shutdown_ms))
    service.signal(if shutdown is :sigterm { :term } else { :int })

    // A shutdown only takes a few milliseconds, so the later ones come one in each.
    for (_, kind) in timed.filter(((ms, _)) => ms > shutdown_ms) {
      service.signal(kind)
      wait(1ms)
    }

    expect service.wait_for_exit(10s) == 0
    begun = sky_steps.filter(((from, _)) => from <= shutdown_ms)
    expect Peers.lit_at is none and Peers.burns_ms.size == begun.size

    _ = start_service()
    is_whole = sky_steps.all(((_, to)) => to <= shutdown_ms)
    expect record_of(id).text_at("status") == if is_whole { "completed" } else { "terminated" }
    for index, (from, to) in begun {
      status = if to <= shutdown_ms { "completed" } else { "cut_short" }
      expect_step(service, id, index, status, min(to, shutdown_ms) - from)
    }

    expect post_run(add_print()).status() == 202
  })
}

test "wherever hang-ups fall, only the plan and a shutdown decide the light" (
  early_count: u8,
  hang_ups: [SignalMs],
  shutdown: Shutdown,
  shutdown_ms: SignalMs,
) {
  early = List.filled(early_count, SignalKind.hup)
  expect_no_effect(early, hang_ups.map(ms => (ms, SignalKind.hup)), shutdown, shutdown_ms)
}

table Stray | kind: SignalKind {
  hang_up   | :hup
  ctrl_z    | :tstp
  usr1      | :usr1
  usr2      | :usr2
  alarm     | :alrm
}

test "wherever any mix of stray signals falls, only the plan and a shutdown decide the light" (
  early: [Stray],
  timed: [(SignalMs, Stray)],
  shutdown: Shutdown,
  shutdown_ms: SignalMs,
) {
  timed_kinds = timed.map(((ms, stray)) => (ms, stray.kind))
  expect_no_effect(early.map(stray => stray.kind), timed_kinds, shutdown, shutdown_ms)
}
