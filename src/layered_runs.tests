// Scenes in which layered plans are run.
import json
import server/scenarios {
  Checkpoint, Peers, Reply, anonymous, checkpoint, kill, power_loss, send_sigterm, set_peer, start,
  wait,
}
import ./darkroom {
  FakeRelay, add_offset, add_plan, post_run, record_of, statuses, wait_into_step, with_exact_times,
}

with scenarios, Peers = FakeRelay {}

// Returns what the log says of each step, as in "dodge face cut_short 300".
fn logged_steps(since: Checkpoint) -> List<Text> {
  since.log_lines().filter(line => line.contains(`"msg":"exposure"`)).map(line => {
    entry = json.parse(line)
    words = ["action", "name", "status"].map(field => entry.at(field).text())
    "{words.join(" ")} {entry.at("burned_ms").int()}"
  })
}

test "a layered strip's run burns for each step's time, and logs its action" {
  with_exact_times(() => {
    since = checkpoint()
    strip = `{"layered":true,"base_ms":1000,"interval":"1/2","patches":3}`
    id = post_run(add_plan("/strips", strip)).text_at("id")
    wait(10s)
    expect Peers.burns_ms == [1000, 414, 586]
    expect logged_steps(since) == [
      "expose sheet completed 1000",
      "cover patch 1 completed 414",
      "cover patch 2 completed 586",
    ]

    shown = record_of(id)
    expect shown.text_at("status") == "completed" and shown.json_at("layered") == "true"
    expect shown.json_at("steps.1")
      == `{"action":"cover","name":"patch 1","ms":414,"status":"completed",`
        + `"burned_ms":414,"margin_ms":0}`
  })
}

// Returns the light that each area shows, as in "face 1415±2" or "sky at least 1998".
fn light_in(shown: Reply) -> List<Text> {
  json.parse(shown.body).at("areas").items().map(area => {
    name = area.at("name").text()
    burned = area.at("burned_ms").opt_int()
    margin = area.at("margin_ms").opt_int()
    match (burned, margin, area.at("at_least_ms").opt_int()) {
      (some(burned_ms), some(margin_ms), none) => "{name} {burned_ms}±{margin_ms}"
      (none, none, some(least_ms)) => "{name} at least {least_ms}"
      else => panic("an area has either a measurement or a least time")
    }
  })
}

// Its steps are the sheet for 1414 ms, a dodge of the face for 586, and a burn of the sky for 828.
fn add_portrait() -> Text {
  offsets = `[{"region":"sky","stops":"+1/2"},{"region":"face","stops":"-1/2"}]`
  add_plan("/prints", "\{\"layered\":true,\"base_ms\":2000,\"offsets\":{offsets}}")
}

fn run_briskly(plan_id: Str) -> Reply {
  anonymous().post("/runs", json.object().put("plan", plan_id).put("pause_ms", 300).finish())
}

test "a layered print builds each area up to the total that it had when the run started" {
  with_exact_times(() => {
    since = checkpoint()
    plan_id = add_portrait()
    started = run_briskly(plan_id)
    id = started.text_at("id")
    expect started.status() == 202 and light_in(started) == ["base 0±0", "sky 0±0", "face 0±0"]

    wait_into_step(0, 500ms)
    expect add_offset(plan_id, "sky", "+1").status() == 200
    wait_into_step(1, 300ms)
    expect light_in(record_of(id)) == ["base 1414±0", "sky 1414±0", "face 1414±0"]

    wait(5s)
    expect Peers.burns_ms == [1414, 586, 828]
    expect logged_steps(since)
      == ["expose sheet completed 1414", "dodge face completed 586", "burn sky completed 828"]

    shown = record_of(id)
    expect shown.text_at("status") == "completed"
    expect [0, 1, 2].map(i => shown.int_at("areas.{i}.ms")) == [2000, 2828, 1414]
    expect light_in(shown) == ["base 2000±0", "sky 2828±0", "face 1414±0"]
    expect shown.json_at("areas.1")
      == `{"name":"sky","stops":"1/2","ms":2828,"burned_ms":2828,"margin_ms":0}`
  })
}

test "SIGTERM during a dodge leaves the dodged region with just the first step's light" {
  with_exact_times(() => {
    since = checkpoint()
    id = run_briskly(add_portrait()).text_at("id")
    wait_into_step(1, 300ms)
    send_sigterm()
    expect Peers.lit_at is none
    expect logged_steps(since) == ["expose sheet completed 1414", "dodge face cut_short 300"]

    start([])
    expect statuses(id) == ["terminated", "completed", "cut_short", "not_started"]
    expect light_in(record_of(id)) == ["base 1714±0", "sky 1714±0", "face 1414±0"]
    expect anonymous().get("/runs").json_at("items.0") == record_of(id).body
  })
}

test "a stop's reply has the light so far, and the record then gains the cut-short burn" {
  with_exact_times(() => {
    id = run_briskly(add_portrait()).text_at("id")
    wait_into_step(2, 100ms)
    expect light_in(anonymous().post("/runs/{id}/stop", ""))
      == ["base 2000±0", "sky 2000±0", "face 1414±0"]
    wait(5s)
    expect statuses(id) == ["stopped", "completed", "completed", "cut_short"]
    expect light_in(record_of(id)) == ["base 2000±0", "sky 2100±0", "face 1414±0"]
  })
}

test "after a crash during a burn, only the burned region's light is in doubt" {
  with_exact_times(() => {
    Peers.on_answer_ms = 1
    Peers.off_answer_ms = 3
    id = run_briskly(add_portrait()).text_at("id")
    wait_into_step(2, 400ms)
    if each(true, false) { kill() } else { power_loss() }
    start([])
    wait(2s)

    shown = record_of(id)
    expect [0, 1].map(i => shown.int_at("steps.{i}.burned_ms")) == [1415, 587]
    expect [0, 1].map(i => shown.int_at("steps.{i}.margin_ms")) == [2, 2]
    expect shown.int_at("steps.2.at_least_ms") == 0
    expect light_in(shown) == ["base 2002±4", "sky at least 1998", "face 1415±2"]
  })
}

test "if the relay fails during a dodge, every other area has only a least time" {
  with_exact_times(() => {
    id = run_briskly(add_portrait()).text_at("id")
    wait_into_step(1, 300ms)
    set_peer("relay", :down)
    wait(10s)
    expect statuses(id) == ["relay_failed", "completed", "relay_failed", "not_started"]
    expect light_in(record_of(id)) == ["base at least 2000", "sky at least 2000", "face 1414±0"]
  })
}

test "a layer that's shorter than the relay's answer is mistimed, and its patch shows the extra" {
  with_exact_times(() => {
    Peers.on_answer_ms = 300
    Peers.off_answer_ms = 300
    strip = `{"layered":true,"base_ms":1000,"interval":"1/6","patches":2}`
    id = post_run(add_plan("/strips", strip)).text_at("id")
    wait(10s)
    expect Peers.burns_ms == [1000, 300]

    shown = record_of(id)
    expect shown.int_at("steps.1.ms") == 122 and shown.int_at("areas.1.ms") == 1122
    expect shown.json_at("mistimed") == "true" and shown.json_at("steps.1.mistimed") == "true"
    expect not shown.json_at("steps.0").contains("mistimed")
    expect light_in(shown) == ["patch 1 1000±300", "patch 2 1300±600"]
    expect not shown.json_at("areas").contains("mistimed")
  })
}
