// Scenes about making layered plans. Those about running them are in layered_runs.tests.
import json
import server/scenarios { Reply, anonymous }
import ./darkroom { add_plan, with_server }

with scenarios

// Returns each step of a plan or a run in a few words, as in "dodge face 2476".
fn steps_in(shown: Reply) -> List<Text> {
  json.parse(shown.body).at("steps").items().map(step => {
    "{step.at("action").text()} {step.at("name").text()} {step.at("ms").int()}"
  })
}

// Returns each area's name and total, as in "face 9524".
fn areas_in(shown: Reply) -> List<Text> {
  json.parse(shown.body)
    .at("areas")
    .items()
    .map(area => { "{area.at("name").text()} {area.at("ms").int()}" })
}

fn post_strip(interval: Str, patches: Int) -> Reply {
  body = json.object().put("layered", true).put("base_ms", 10_000).put("interval", interval)
  anonymous().post("/strips", body.put("patches", patches).finish())
}

test "a layered strip exposes the sheet, and then covers each patch but the last" {
  with_server(() => {
    made = post_strip("1/6", 5)
    expect made.status() == 201 and made.json_at("layered") == "true"
    expect areas_in(made)
      == ["patch 1 10000", "patch 2 11225", "patch 3 12599", "patch 4 14142", "patch 5 15874"]
    expect steps_in(made) == [
      "expose sheet 10000",
      "cover patch 1 1225",
      "cover patch 2 1374",  // The exact times differ by 1374.6 ms.
      "cover patch 3 1543",
      "cover patch 4 1732",
    ]

    expect made.json_at("areas.1") == `{"name":"patch 2","stops":"1/6","ms":11225}`
    expect made.json_at("steps.1") == `{"action":"cover","name":"patch 1","ms":1225}`
    expect anonymous().get("/plans/{made.text_at("id")}").body == made.body
    expect anonymous().get("/plans").json_at("items.0") == made.body
  })
}

test "a layered strip may have one patch, and has to go up if it has more" {
  with_server(() => {
    expect steps_in(post_strip("1/6", 1)) == ["expose sheet 10000"]
    flat = post_strip("0", 5)
    expect flat.status() == 422 and flat.text_at("error") == "not_increasing"
  })
}
