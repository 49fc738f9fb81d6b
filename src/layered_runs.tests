// Scenes in which layered plans are run.
import json
import server/scenarios {
  Checkpoint, Peers, Reply, anonymous, checkpoint, kill, power_loss, send_sigterm, set_disk_fault,
  set_peer, start, wait,
}
import ./darkroom {
  FakeRelay, add_offset, add_plan, post_run, record_of, start_run, statuses, wait_into_step,
  with_exact_times,
}

with scenarios, Peers = FakeRelay {}

// Returns what the log says of each step, as in "dodge face cut_short 300".
fn logged_steps(since: Checkpoint) -> List<Text> {
  since.log_lines().filter(line => line.contains(`"msg":"exposure"`)).map(line => {
    entry = json.parse(line)
    words = ["action", "name", "status"].map(field => entry.at(field).text())
    "{words.join(" ")} {entry.at("burned_ms").int()}"
  })
}

test "a layered strip's run burns for each step's time, and logs its action" {
  with_exact_times(() => {
    since = checkpoint()
    strip = `{"layered":true,"base_ms":1000,"interval":"1/2","patches":3}`
    id = post_run(add_plan("/strips", strip)).text_at("id")
    wait(10s)
    expect Peers.burns_ms == [1000, 414, 586]
    expect logged_steps(since) == [
      "expose sheet completed 1000",
      "cover patch 1 completed 414",
      "cover patch 2 completed 586",
    ]

    shown = record_of(id)
    expect shown.text_at("status") == "completed" and shown.json_at("layered") == "true"
    expect shown.json_at("steps.1")
      == `{"action":"cover","name":"patch 1","ms":414,"status":"completed",`
        + `"burned_ms":414,"margin_ms":0}`
  })
}

// Returns the light that each area shows, as in "face 1415±2" or "sky at least 1998".
fn light_in(shown: Reply) -> List<Text> {
  json.parse(shown.body).at("areas").items().map(area => {
    name = area.at("name").text()
    burned = area.at("burned_ms").opt_int()
    margin = area.at("margin_ms").opt_int()
    match (burned, margin, area.at("at_least_ms").opt_int()) {
      (some(burned_ms), some(margin_ms), none) => "{name} {burned_ms}±{margin_ms}"
      (none, none, some(least_ms)) => "{name} at least {least_ms}"
      else => panic("an area has either a measurement or a least time")
    }
  })
}

// Its steps are the sheet for 1414 ms, a dodge of the face for 586, and a burn of the sky for 828.
fn add_portrait() -> Text {
  offsets = `[{"region":"sky","stops":"+1/2"},{"region":"face","stops":"-1/2"}]`
  add_plan("/prints", "\{\"layered\":true,\"base_ms\":2000,\"offsets\":{offsets}}")
}

const brisk_ms = 300  // The pause between steps.

test "a layered print builds each area up to the total that it had when the run started" {
  with_exact_times(() => {
    since = checkpoint()
    plan_id = add_portrait()
    started = post_run(plan_id, brisk_ms)
    id = started.text_at("id")
    expect started.status() == 202 and light_in(started) == ["base 0±0", "sky 0±0", "face 0±0"]

    wait_into_step(0, 500ms)
    expect add_offset(plan_id, "sky", "+1").status() == 200
    wait_into_step(1, 300ms)
    expect light_in(record_of(id)) == ["base 1414±0", "sky 1414±0", "face 1414±0"]

    wait(5s)
    expect Peers.burns_ms == [1414, 586, 828]
    expect logged_steps(since)
      == ["expose sheet completed 1414", "dodge face completed 586", "burn sky completed 828"]

    shown = record_of(id)
    expect shown.text_at("status") == "completed"
    expect [0, 1, 2].map(i => shown.int_at("areas.{i}.ms")) == [2000, 2828, 1414]
    expect light_in(shown) == ["base 2000±0", "sky 2828±0", "face 1414±0"]
    expect shown.json_at("areas.1")
      == `{"name":"sky","stops":"1/2","ms":2828,"burned_ms":2828,"margin_ms":0}`
  })
}

test "SIGTERM during a dodge leaves the dodged region with just the first step's light" {
  with_exact_times(() => {
    since = checkpoint()
    id = start_run(add_portrait(), brisk_ms)
    wait_into_step(1, 300ms)
    send_sigterm()
    expect Peers.lit_at is none
    expect logged_steps(since) == ["expose sheet completed 1414", "dodge face cut_short 300"]

    start([])
    expect statuses(id) == ["terminated", "completed", "cut_short", "not_started"]
    expect light_in(record_of(id)) == ["base 1714±0", "sky 1714±0", "face 1414±0"]
    expect anonymous().get("/runs").json_at("items.0") == record_of(id).body
  })
}

test "a stop's reply has the light so far, and the record then gains the cut-short burn" {
  with_exact_times(() => {
    id = start_run(add_portrait(), brisk_ms)
    wait_into_step(2, 100ms)
    expect light_in(anonymous().post("/runs/{id}/stop", ""))
      == ["base 2000±0", "sky 2000±0", "face 1414±0"]
    wait(5s)
    expect statuses(id) == ["stopped", "completed", "completed", "cut_short"]
    expect light_in(record_of(id)) == ["base 2000±0", "sky 2100±0", "face 1414±0"]
  })
}

test "after a crash during a burn, only the burned region's light is in doubt" {
  with_exact_times(() => {
    Peers.on_answer_ms = 1
    Peers.off_answer_ms = 3
    id = start_run(add_portrait(), brisk_ms)
    wait_into_step(2, 400ms)
    if each(true, false) { kill() } else { power_loss() }
    start([])
    wait(2s)

    shown = record_of(id)
    expect [0, 1].map(i => shown.int_at("steps.{i}.burned_ms")) == [1415, 587]
    expect [0, 1].map(i => shown.int_at("steps.{i}.margin_ms")) == [2, 2]
    expect shown.int_at("steps.2.at_least_ms") == 0
    expect light_in(shown) == ["base 2002±4", "sky at least 1998", "face 1415±2"]
  })
}

test "if the relay fails during a dodge, every other area has only a least time" {
  with_exact_times(() => {
    id = start_run(add_portrait(), brisk_ms)
    wait_into_step(1, 300ms)
    set_peer("relay", :down)
    wait(10s)
    expect statuses(id) == ["relay_failed", "completed", "relay_failed", "not_started"]
    expect light_in(record_of(id)) == ["base at least 2000", "sky at least 2000", "face 1414±0"]
  })
}

test "a layer that's shorter than the relay's answer is mistimed, and its patch shows the extra" {
  with_exact_times(() => {
    Peers.on_answer_ms = 300
    Peers.off_answer_ms = 300
    strip = `{"layered":true,"base_ms":1000,"interval":"1/6","patches":2}`
    id = post_run(add_plan("/strips", strip)).text_at("id")
    wait(10s)
    expect Peers.burns_ms == [1000, 300]

    shown = record_of(id)
    expect shown.int_at("steps.1.ms") == 122 and shown.int_at("areas.1.ms") == 1122
    expect shown.json_at("mistimed") == "true" and shown.json_at("steps.1.mistimed") == "true"
    expect not shown.json_at("steps.0").contains("mistimed")
    expect light_in(shown) == ["patch 1 1000±300", "patch 2 1300±600"]
    expect not shown.json_at("areas").contains("mistimed")
  })
}

// Returns how long the relay really lit an area, going by what the steps tell the printer to do.
// `planned` has the run's areas and steps, and `burns_ms` has a time for each step that was lit.
fn real_light(planned: json.Doc, area: Int, burns_ms: [Int]) -> Int {
  name = planned.at("areas").item(area).at("name").text()
  var total = 0, is_covered = false
  for index, step in planned.at("steps").items() {
    is_named = step.at("name").text() == name
    is_lit = match step.at("action").text() {
      "expose" => true
      "dodge" => not is_named
      "burn" => is_named
      "cover" => {
        is_covered = is_covered or is_named
        not is_covered
      }
      else => panic("there's no other action")
    }

    if is_lit and index < burns_ms.size { total += burns_ms[index] }
  }

  total
}

// Checks each area's light against what the relay really did.
fn expect_true_areas(id: Str) {
  shown = json.parse(record_of(id).body)
  expect shown.at("status").text() != "running"
  for at, area in shown.at("areas").items() {
    real_ms = real_light(shown, at, Peers.burns_ms)
    if area.at("at_least_ms").opt_int() is some(least_ms) {
      expect real_ms >= least_ms
    } else {
      expect (real_ms - area.at("burned_ms").int()).abs() <= area.at("margin_ms").int()
    }
  }
}

type Place = sky | face | rock | sheet  // A region may share the first step's name.
type Nudge = Int where -12 <= it <= 12
type Nudges = List<(Place, Nudge)> where it.size <= 6
type BaseMs = Int where 100 <= it <= 5000

fn rounded_total(base_ms: Int, twelfths: Int) -> Int {
  (F64(base_ms) * F64(2).pow(F64(twelfths) / 12.0)).round().to_int() else panic("it fits")
}

// This goes from the text that a printer sends to the paper, against floating point.
test "each area of any layered print gets base × 2^offset, unless a dodge was refused" (
  base_ms: BaseMs,
  nudges: Nudges,
) {
  with_exact_times(() => {
    body = json.object().put("layered", true).put("base_ms", base_ms).finish()
    plan_id = add_plan("/prints", body)
    var totals = Map.of_pairs([("base", 0)])
    for (place, twelfths) in nudges {
      var wanted = copy totals
      wanted.get_or_insert(place.name, 0) += twelfths
      dodged_ms = wanted.values().sum(total => max(base_ms - rounded_total(base_ms, total), 0))
      reply = add_offset(plan_id, place.name, "{twelfths}/12")
      expect reply.status() == if dodged_ms > base_ms { 422 } else { 200 }
      if dodged_ms <= base_ms { totals = wanted }
    }

    id = post_run(plan_id).text_at("id")
    wait(10m)
    shown = record_of(id)
    expect shown.text_at("status") == "completed" and shown.int_at("areas.size") == totals.size
    for at, total in totals.entry_list() {
      ms = rounded_total(base_ms, total.value)
      expect light_in(shown)[at] == "{total.key} {ms}±0"
      expect real_light(json.parse(shown.body), at, Peers.burns_ms) == ms
    }
  })
}

// Its steps last 1000, 414, 586 and 828 ms.
fn add_strip() -> Text {
  add_plan("/strips", `{"layered":true,"base_ms":1000,"interval":"1/2","patches":4}`)
}

type Upset = stop | sigterm | crash | relay_down | disk_error
type UpsetMs = Int where 0 <= it <= 4000

test "however and whenever a layered run ends, each area's light is true" (
  is_strip: Bool,
  upset: Upset,
  after_ms: UpsetMs,
) {
  with_exact_times(() => {
    id = start_run(if is_strip { add_strip() } else { add_portrait() }, brisk_ms)
    wait(Duration.from_ms(after_ms))
    match upset {
      :stop => _ = anonymous().post("/runs/{id}/stop", "")
      :sigterm => start([])
      :crash => {
        kill()
        wait(1s)
        start([])
      }
      :relay_down => set_peer("relay", :down, optional: true)
      :disk_error => set_disk_fault(:error, optional: true)
    }

    wait(8s)
    set_peer("relay", :ok)
    set_disk_fault(:ok)
    wait(5s)
    expect Peers.lit_at is none
    expect_true_areas(id)
  })
}
