// Scenes about the focus light, on a relay and a disk that work.
import server/scenarios { Peers, anonymous, checkpoint, set_peer, wait }
import ./darkroom {
  FakeRelay, add_plan, add_print, add_step, expect_conflict, focus_for, focus_off, is_focusing,
  light_by_hand, post_run, record_of, start_print, statuses, wait_into_step, with_exact_times,
}

with scenarios, Peers = FakeRelay {}

test "the focus light comes on at once, and goes out by itself" {
  with_exact_times(() => {
    expect anonymous().get("/focus").body == `{"on":false}`
    reply = focus_for(1000)
    expect reply.status() == 200 and reply.body == `{"on":true}` and Peers.lit_at is not none
    wait(500ms)
    expect anonymous().get("/focus").body == `{"on":true}`
    wait(1s)
    expect Peers.burns_ms == [1000] and not is_focusing()
  })
}

test "the focus light lasts two minutes unless another time is asked for" {
  with_exact_times(() => {
    expect anonymous().post("/focus", `{}`).status() == 200
    wait(3m)
    expect Peers.burns_ms == [120_000]
  })
}

test "asking again replaces the time, even with a shorter one, and the lamp doesn't blink" {
  with_exact_times(() => {
    (first_ms, second_ms, burn_ms) = each((1000, 1000, 1600), (5000, 200, 800))
    expect focus_for(first_ms).body == `{"on":true}`
    wait_into_step(0, 600ms)
    again = focus_for(second_ms)
    expect again.status() == 200 and again.body == `{"on":true}`
    wait(10s)
    expect Peers.burns_ms == [burn_ms] and Peers.lit_at is none
  })
}

test "any other body is refused, and changes nothing" {
  with_exact_times(() => {
    bodies = [
      `{"ms":0}`,
      `{"ms":600001}`,
      `{"ms":1.5}`,
      `{"ms":"500"}`,
      `{"seconds":5}`,
      `{"ms":null}`,
      `{"ms":-1}`,
      `{"ms":500,"seconds":5}`,
      `[]`,
      `null`,
      "",
    ]
    for body in bodies { expect anonymous().post("/focus", body).status() == 400 }
    expect Peers.lit_at is none and Peers.burns_ms.is_empty()

    expect focus_for(1000).status() == 200
    wait(300ms)
    for body in bodies { expect anonymous().post("/focus", body).status() == 400 }
    wait(2s)
    expect Peers.burns_ms == [1000]
  })
}

test "the focus light can last from 1 ms to ten minutes" {
  with_exact_times(() => {
    ms = each(1, 600_000)
    expect focus_for(ms).status() == 200
    for _ in 0..2 { wait(6m) }
    expect Peers.burns_ms == [ms]
  })
}

test "a run is refused while the focus light is on, but a plan isn't" {
  with_exact_times(() => {
    expect focus_for(1000).status() == 200
    plan_id = add_print()
    refused = post_run(plan_id)
    expect refused.status() == 409 and refused.text_at("error") == "busy"
    wait(2s)
    expect anonymous().get("/runs").int_at("items.size") == 0
    expect post_run(plan_id).status() == 202
    wait(10s)
    expect Peers.burns_ms == [1000, 2000, 2520, 1000]
  })
}

test "the focus light is refused in a step and in a pause, and doesn't come on later" {
  with_exact_times(() => {
    id = start_print()
    wait(each(0ms, 1s, 2500ms, 7s))
    refused = focus_for(100)
    expect refused.status() == 409 and refused.text_at("error") == "busy" and not is_focusing()
    wait(10s)
    expect Peers.burns_ms == [2000, 2520, 1000] and Peers.lit_at is none
    expect statuses(id) == ["completed", "completed", "completed", "completed"]
  })
}

test "I can switch the focus light off, and doing so again gives the same reply" {
  with_exact_times(() => {
    expect anonymous().post("/focus", `{}`).status() == 200
    wait_into_step(0, 700ms)
    for _ in 0..2 {
      reply = focus_off()
      expect reply.status() == 200 and reply.body == `{"on":false}`
      expect Peers.lit_at is none and Peers.burns_ms == [700] and not is_focusing()
    }
  })
}

test "the time of a focus light that I switched off doesn't end the next one" {
  with_exact_times(() => {
    expect focus_for(1000).status() == 200
    wait_into_step(0, 300ms)
    expect focus_off().status() == 200
    wait(200ms)
    expect focus_for(2000).status() == 200
    wait(3s)
    expect Peers.burns_ms == [300, 2000]
  })
}

test "focusing leaves no plan, run or exposure, and I can print straight after it" {
  with_exact_times(() => {
    since = checkpoint()
    expect anonymous().post("/focus", `{}`).status() == 200
    wait_into_step(0, 400ms)
    expect focus_off().status() == 200
    for path in ["/plans", "/runs"] { expect anonymous().get(path).int_at("items.size") == 0 }
    expect not since.was_logged("exposure")

    id = post_run(add_plan("/prints", `{"base_ms":1000}`)).text_at("id")
    wait(3m)
    expect Peers.burns_ms == [400, 1000]
    expect record_of(id).text_at("status") == "completed"
    expect record_of(id).int_at("steps.0.burned_ms") == 1000
    expect anonymous().get("/runs").int_at("items.size") == 1
  })
}

test "switching the focus light off during a run leaves the run's lamp alone" {
  with_exact_times(() => {
    id = start_print()
    wait(each(0ms, 1s, 2500ms, 7s))
    reply = focus_off()
    expect reply.status() == 200 and reply.body == `{"on":false}`
    wait(10s)
    expect Peers.burns_ms == [2000, 2520, 1000]
    expect statuses(id) == ["completed", "completed", "completed", "completed"]
  })
}

test "switching the focus light off puts out a lamp that was lit by hand" {
  with_exact_times(() => {
    light_by_hand()
    expect focus_off().status() == 200 and Peers.lit_at is none
  })
}

test "a slow relay's replies wait for it, and its steady delay doesn't change the time" {
  with_exact_times(() => {
    set_peer("relay", :slow(300ms))
    expect focus_for(1000).status() == 200 and Peers.lit_at is not none
    wait(2s)
    expect Peers.burns_ms == [1000]
    expect focus_for(1000).status() == 200
    expect focus_off().status() == 200 and Peers.lit_at is none
  })
}

test "a refusal says what has the enlarger, and an unknown plan is 404 even then" {
  with_exact_times(() => {
    plan_id = add_step(2000)
    expect post_run(plan_id).status() == 202
    wait_into_step(0, 500ms)
    expect_conflict(post_run(plan_id), "busy", "Another run is under way.")
    expect_conflict(focus_for(1000), "busy", "A run is under way.")
    expect post_run("missing").status() == 404

    wait(2s)
    expect focus_for(1000).status() == 200
    expect_conflict(post_run(plan_id), "busy", "The focus light is on.")
    expect post_run("missing").status() == 404
    wait(2s)
    expect Peers.burns_ms == [2000, 1000]
  })
}

test "a request that's repeated under its idempotency key lights the focus light again" {
  with_exact_times(() => {
    printer = anonymous().with_header("idempotency-key", "the-first-focus-of-the-day")
    for _ in 0..2 {
      reply = printer.post("/focus", `{"ms":300}`)
      expect reply.status() == 200 and reply.body == `{"on":true}`
      wait(1s)
    }

    expect Peers.burns_ms == [300, 300]
  })
}
