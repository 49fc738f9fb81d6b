// Scenes in which a slow relay makes a step miss its time.
import json
import server/scenarios { Checkpoint, Peers, anonymous, checkpoint, set_peer, start, wait }
import ./darkroom { FakeRelay, add_plan, post_run, record_of, statuses, with_exact_times }

with scenarios, Peers = FakeRelay {}

// Returns the log's line for a step, counting from 0.
fn logged_step(since: Checkpoint, index: Int) -> Text {
  since.log_lines().filter(line => line.contains(`"msg":"exposure"`))[index]
}

test "patches that are shorter than the relay's answer are marked, and so is their run" {
  with_exact_times(() => {
    since = checkpoint()
    Peers.on_answer_ms = 300
    Peers.off_answer_ms = 300
    id = post_run(add_plan("/strips", `{"base_ms":100,"interval":"1","patches":3}`)).text_at("id")
    wait(10s)
    expect Peers.burns_ms == [300, 300, 400]
    for index in 0..2 {
      expect logged_step(since, index).contains(`"level":"warn"`)
      expect logged_step(since, index).contains(`"mistimed":"true"`)
    }

    expect logged_step(since, 2).contains(`"level":"info"`)
    expect not logged_step(since, 2).contains("mistimed")

    if each(false, true) { start([]) }
    shown = record_of(id)
    expect statuses(id) == ["completed", "completed", "completed", "completed"]
    expect shown.json_at("mistimed") == "true"
    expect shown.json_at("steps.0.mistimed") == "true"
    expect shown.json_at("steps.1.mistimed") == "true"
    expect not shown.json_at("steps.2").contains("mistimed")
    expect anonymous().get("/runs").json_at("items.0") == shown.body
  })
}

test "a step that's short of light is marked, since the relay was slow to switch on" {
  with_exact_times(() => {
    set_peer("relay", :slow(600ms))
    id = post_run(add_plan("/prints", `{"base_ms":2000}`)).text_at("id")
    wait(1s)
    set_peer("relay", :ok)
    wait(5s)
    shown = record_of(id)
    expect shown.text_at("steps.0.status") == "completed"
    expect shown.int_at("steps.0.burned_ms") == 1700
    expect shown.json_at("steps.0.mistimed") == "true" and shown.json_at("mistimed") == "true"
  })
}

type BaseMs = Int where 1 <= it <= 12_000
type AnswerMs = Int where 0 <= it <= 1500
type StopMs = Int where 0 <= it <= 40_000

test "however slow the relay is, the record and the log mark just the steps that missed their time" (
  base_ms: BaseMs,
  on_answer_ms: AnswerMs,
  off_answer_ms: AnswerMs,
  stop_ms: StopMs,
) {
  with_exact_times(() => {
    since = checkpoint()
    Peers.on_answer_ms = on_answer_ms
    Peers.off_answer_ms = off_answer_ms
    offsets = `[{"region":"sky","stops":"1"},{"region":"face","stops":"-1"}]`
    id = post_run(add_plan("/prints", "\{\"base_ms\":{base_ms},\"offsets\":{offsets}}"))
      .text_at("id")
    wait(Duration.from_ms(stop_ms))
    was_marked = record_of(id).contains("mistimed")
    stop = anonymous().post("/runs/{id}/stop", "")
    if stop.status() == 202 and was_marked { expect stop.json_at("mistimed") == "true" }
    wait(5s)

    shown = json.parse(record_of(id).body)
    var has_missed = false
    for index, step in shown.at("steps").items() {
      is_completed = step.at("status").text() == "completed"
      planned = F64(step.at("ms").int())
      is_missed = is_completed
        and (F64(step.at("burned_ms").int()) - planned).abs() > max(50.0, planned / 20.0)
      has_missed = has_missed or is_missed
      expect step.at("mistimed").opt_bool() == if is_missed { true } else { none }
      if index < Peers.burns_ms.size {
        line = json.parse(logged_step(since, index))
        expect line.at("mistimed").opt_text() == if is_missed { "true" } else { none }
        expect line.at("level").text()
          == if is_completed and not is_missed { "info" } else { "warn" }
      }
    }

    expect shown.at("mistimed").opt_bool() == if has_missed { true } else { none }
    expect anonymous().get("/runs").json_at("items.0") == record_of(id).body
  })
}
