// Scenes in which the store is due to rewrite its files, on a slow disk, while the lamp is lit.
import server/scenarios {
  Peers, anonymous, checkpoint, kill, move_clock, read_file_bytes, send_sigterm, set_disk_fault,
  set_peer, start, wait,
}
import ./darkroom {
  FakeRelay, add_step, focus_for, focus_off, post_run, record_of, wait_into_step, wait_until,
  with_exact_times,
}

with scenarios, Peers = FakeRelay {}

type Burn = whole_step | stopped_step | terminated_step | whole_focus | switched_off_focus

// Asks for the lamp at this time, and expects it to go out just `ms` after it comes on.
fn expect_exact_burn(burn: Burn, asked_at: MonotonicTime, ms: Int) {
  planned_ms = if burn is :whole_step | :whole_focus { ms } else { ms + 15_300 }
  plan_id = add_step(planned_ms)
  wait_until(asked_at)
  earlier = copy Peers.burns_ms
  var id = ""
  if burn is :whole_focus | :switched_off_focus {
    expect focus_for(planned_ms).status() == 200
  } else {
    id = post_run(plan_id).text_at("id")
  }

  wait_into_step(earlier.size, Duration.from_ms(ms), patience: 1m)  // It may follow a rewrite.
  match burn {
    :stopped_step => expect anonymous().post("/runs/{id}/stop", "").status() == 202
    :terminated_step => send_sigterm()
    :switched_off_focus => expect focus_off().status() == 200
    else => {}
  }

  wait(10s)
  expect Peers.burns_ms == earlier + [ms]
  if burn is :whole_step { expect not record_of(id).contains("mistimed") }
}

test "on a slow disk, the lamp goes out on time a minute after the start" {
  with_exact_times(() => {
    (burn, ms) = each(
      (Burn.whole_step, 5000),
      (Burn.whole_focus, 5000),
      (Burn.stopped_step, 4700),
      (Burn.terminated_step, 4700),
    )

    set_disk_fault(:slow(500ms))
    saves = if burn is :whole_focus { 500ms } else { 1s }
    expect_exact_burn(burn, Clock.monotonic() + 57s - saves, ms)
  })
}

type Shifts = Int where 0 <= it <= 3
type BurnMs = Int where 100 <= it <= 50_000
type SyncMs = Int where 1 <= it <= 1500
type LateMs = Int where 0 <= it <= 6000

// The store looks once a minute whether a rewrite is due, as it is at first and then every 8 hours.
test "however long the service has been up, a slow disk never keeps the lamp on" (
  burn: Burn,
  shifts: Shifts,
  was_lit_before: Bool,
  burn_ms: BurnMs,
  sync_ms: SyncMs,
  late_ms: LateMs,
) {
  with_exact_times(() => {
    for _ in 0..shifts {
      wait(2m)
      move_clock(8h)
    }

    ends_at = Clock.monotonic() + 1m + Duration.from_ms(late_ms)
    if was_lit_before { expect focus_for(100).status() == 200 }
    set_disk_fault(:slow(Duration.from_ms(sync_ms)))
    expect_exact_burn(burn, ends_at - Duration.from_ms(burn_ms), burn_ms)
  })
}

test "on a slow disk, the lamp goes out on time hours after the start" {
  with_exact_times(() => {
    began = Clock.monotonic()
    wait(2m)
    move_clock(8h)
    set_disk_fault(:slow(500ms))
    expect_exact_burn(each(Burn.all), began + 3m - 3s, 5000)
  })
}

test "a rewrite that was kept from the lamp comes once it's dark, with no more warnings" {
  with_exact_times(() => {
    wait(5s)
    since = checkpoint()
    unused = read_file_bytes("data/state.0")
    expect focus_for(120_000).status() == 200
    wait(119s)
    expect read_file_bytes("data/state.0") == unused
    wait(2m)
    expect read_file_bytes("data/state.0") != unused and since.log_lines().is_empty()
  })
}

test "a disk that works again takes plans again, even while the lamp is lit" {
  with_exact_times(() => {
    expect focus_for(120_000).status() == 200
    set_disk_fault(each(:full, :error))
    expect anonymous().post("/prints", `{"base_ms":1000}`).status() >= 500
    set_disk_fault(:ok)
    wait(10s)
    _ = add_step(1000)
  })
}

test "after a crash, no rewrite holds up the \"off\" for a relay that comes back" {
  with_exact_times(() => {
    expect focus_for(1000).status() == 200
    set_peer("relay", :status(503))
    kill()
    start([])
    set_disk_fault(:slow(2s), optional: true)
    wait(each(61s, 63s, 65s))
    set_peer("relay", :ok)
    wait(1s)
    expect Peers.lit_at is none
    wait(1m)
  })
}

test "a lamp that's asked for during a rewrite comes on afterwards" {
  with_exact_times(() => {
    began = Clock.monotonic()
    set_disk_fault(:slow(1500ms))
    asked_at = began + 59_950ms + 1s * each(0..12)
    expect_exact_burn(each(Burn.whole_step, Burn.whole_focus), asked_at, 100)
  })
}
