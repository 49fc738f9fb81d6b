// Scenes in which a request for light is refused while the disk is still working on it.
import tasks
import server/scenarios { Peers, anonymous, checkpoint, set_disk_fault, wait }
import ./darkroom {
  BadDisk, FakeRelay, add_step, focus_for, focus_off, is_focusing, post_run, set_disk, wait_until,
  with_exact_times,
}

with scenarios, Peers = FakeRelay {}

// After the 5 s that the timer allows a save, the store waits for it anew, and a scene's disk takes
// that for another sync.
fn sync_for_saves_of(time: Duration) -> Duration {
  if time > 10s { time - 5s } else { time }
}

test "a focus light that's refused during a long sync never comes on" {
  with_exact_times(() => {
    wait(2s)
    since = checkpoint()
    began = Clock.monotonic()
    is_switched_off = each(false, true)
    set_disk_fault(:slow(sync_for_saves_of(35s)))
    _ = tasks.all(
      () => {
        expect focus_for(5000).status() == 503 and 30s <= Clock.monotonic() - began < 30_010ms
      },
      () => {
        wait(1s)
        if is_switched_off { expect focus_off().status() == 503 } else { wait(30s) }
        set_disk_fault(:ok)
      },
    )

    wait_until(began + 70s)
    expect not since.outgoing_calls("PUT").any(call => call.contains("true")) and not is_focusing()
    expect focus_for(500).status() == 200
    wait(1s)
    expect Peers.burns_ms == [500]
  })
}

type Ask = focus_light | run
type Asks = List<(GapMs, Ask)> where 1 <= it.size <= 3
type GapMs = Int where 0 <= it <= 10_000
type TroubleMs = Int where 10 <= it <= 40_000
type AnswerMs = Int where 0 <= it <= 1900
type SaveMs = Int where 0 <= it <= 70_000
type NearMs = Int where 27_000 <= it <= 34_000  // Around the 30 s that a request has.

// Makes requests for light while the disk is bad, and expects light just if one was accepted.
fn expect_no_refused_light(
  asks: Asks,
  disk: BadDisk,
  save_ms: Int,
  trouble_ms: TroubleMs,
  is_behind_a_plan: Bool,
  answer_ms: AnswerMs,
) {
  with_exact_times(() => {
    plan_id = add_step(3000)
    wait(2s)
    Peers.on_answer_ms = answer_ms
    set_disk(disk, sync_for_saves_of(Duration.from_ms(save_ms)))
    (replies, _, _) = tasks.all(
      () => tasks.map(asks, ((gap_ms, ask)) => {
        wait(Duration.from_ms(gap_ms))
        if ask is :run { post_run(plan_id) } else { focus_for(3000) }
      }),
      () => if is_behind_a_plan { _ = anonymous().post("/prints", `{"base_ms":1}`) },
      () => {
        wait(Duration.from_ms(trouble_ms))
        set_disk_fault(:ok)
      },
    )

    wait(90s)
    accepted = replies.count(reply => reply.status() < 300)
    expect Peers.lit_at is none and Peers.burns_ms.size <= accepted
    if replies.any(reply => reply.status() == 200) { expect not Peers.burns_ms.is_empty() }
  })
}

test "whatever the disk does, the lamp is lit just if a request for it was accepted" (
  asks: Asks,
  disk: BadDisk,
  save_ms: SaveMs,
  trouble_ms: TroubleMs,
  is_behind_a_plan: Bool,
  answer_ms: AnswerMs,
) {
  expect_no_refused_light(asks, disk, save_ms, trouble_ms, is_behind_a_plan, answer_ms)
}

test "however near its limit a save ends, the lamp is lit just if a request for it was accepted" (
  asks: Asks,
  save_ms: NearMs,
  trouble_ms: TroubleMs,
  is_behind_a_plan: Bool,
  answer_ms: AnswerMs,
) {
  expect_no_refused_light(asks, :slow, save_ms, trouble_ms, is_behind_a_plan, answer_ms)
}

test "a focus light whose save ends just in time is accepted, even if the relay is slow to answer" {
  with_exact_times(() => {
    wait(2s)
    Peers.on_answer_ms = each(0, 1900)
    set_disk_fault(:slow(sync_for_saves_of(29_900ms)))
    expect focus_for(5000).status() == 200
    set_disk_fault(:ok)
    wait(10s)
    expect Peers.burns_ms == [5000]
  })
}
