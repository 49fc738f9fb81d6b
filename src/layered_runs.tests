// Scenes in which layered plans are run.
import json
import server/scenarios { Checkpoint, Peers, Reply, anonymous, checkpoint, wait }
import ./darkroom { FakeRelay, add_plan, post_run, record_of, with_exact_times }

with scenarios, Peers = FakeRelay {}

// Returns what the log says of each step, as in "dodge face cut_short 300".
fn logged_steps(since: Checkpoint) -> List<Text> {
  since.log_lines().filter(line => line.contains(`"msg":"exposure"`)).map(line => {
    entry = json.parse(line)
    words = ["action", "name", "status"].map(field => entry.at(field).text())
    "{words.join(" ")} {entry.at("burned_ms").int()}"
  })
}

test "a layered strip's run burns for each step's time, and logs its action" {
  with_exact_times(() => {
    since = checkpoint()
    strip = `{"layered":true,"base_ms":1000,"interval":"1/2","patches":3}`
    id = post_run(add_plan("/strips", strip)).text_at("id")
    wait(10s)
    expect Peers.burns_ms == [1000, 414, 586]
    expect logged_steps(since) == [
      "expose sheet completed 1000",
      "cover patch 1 completed 414",
      "cover patch 2 completed 586",
    ]

    shown = record_of(id)
    expect shown.text_at("status") == "completed" and shown.json_at("layered") == "true"
    expect shown.json_at("steps.1")
      == `{"action":"cover","name":"patch 1","ms":414,"status":"completed",`
        + `"burned_ms":414,"margin_ms":0}`
  })
}
