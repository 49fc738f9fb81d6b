// Scenes about making layered plans. Those about running them are in layered_runs.tests.
import json
import tasks
import server/scenarios { Reply, anonymous, checkpoint, kill, start, wait }
import ./darkroom { add_offset, add_plan, post_run, with_server }

with scenarios

// Returns each step of a plan or a run in a few words, as in "dodge face 2476".
fn steps_in(shown: Reply) -> List<Text> {
  json.parse(shown.body).at("steps").items().map(step => {
    "{step.at("action").text()} {step.at("name").text()} {step.at("ms").int()}"
  })
}

// Returns each area's name and total, as in "face 9524".
fn areas_in(shown: Reply) -> List<Text> {
  json.parse(shown.body)
    .at("areas")
    .items()
    .map(area => { "{area.at("name").text()} {area.at("ms").int()}" })
}

fn post_strip(interval: Str, patches: Int) -> Reply {
  body = json.object().put("layered", true).put("base_ms", 10_000).put("interval", interval)
  anonymous().post("/strips", body.put("patches", patches).finish())
}

test "a layered strip exposes the sheet, and then covers each patch but the last" {
  with_server(() => {
    made = post_strip("1/6", 5)
    expect made.status() == 201 and made.json_at("layered") == "true"
    expect areas_in(made)
      == ["patch 1 10000", "patch 2 11225", "patch 3 12599", "patch 4 14142", "patch 5 15874"]
    expect steps_in(made) == [
      "expose sheet 10000",
      "cover patch 1 1225",
      "cover patch 2 1374",  // The exact times differ by 1374.6 ms.
      "cover patch 3 1543",
      "cover patch 4 1732",
    ]

    expect made.json_at("areas.1") == `{"name":"patch 2","stops":"1/6","ms":11225}`
    expect made.json_at("steps.1") == `{"action":"cover","name":"patch 1","ms":1225}`
    expect anonymous().get("/plans/{made.text_at("id")}").body == made.body
    expect anonymous().get("/plans").json_at("items.0") == made.body
  })
}

test "a layered strip may have one patch, and has to go up if it has more" {
  with_server(() => {
    expect steps_in(post_strip("1/6", 1)) == ["expose sheet 10000"]
    flat = post_strip("0", 5)
    expect flat.status() == 422 and flat.text_at("error") == "not_increasing"
  })
}

// Each offset is a region and its stops, as in "sky +1/3".
fn print_body(base_ms: Int, offsets: [Str], layered: Str? = "true") -> Text {
  listed = offsets.map(offset => {
    (region, stops) = offset.cut(' ')
    json.object().put("region", region).put("stops", stops else panic("it has stops")).finish()
  })

  choice = if layered is some(value) { ",\"layered\":{value}" } else { "" }
  "\{\"base_ms\":{base_ms},\"offsets\":[{listed.join(",")}]{choice}}"
}

fn post_print(base_ms: Int, offsets: [Str]) -> Reply {
  anonymous().post("/prints", print_body(base_ms, offsets))
}

const landscape: [Str] = ["sky +1/3", "face -1/3", "corner +1", "rock -1/2"]

test "a layered print is exposed, dodged and burned, and is worked out afresh for each offset" {
  with_server(() => {
    made = post_print(12_000, landscape)
    expect made.status() == 201 and made.json_at("layered") == "true"
    expect areas_in(made) == ["base 12000", "sky 15119", "face 9524", "corner 24000", "rock 8485"]
    expect steps_in(made) == [
      "expose sheet 6009",
      "dodge face 2476",
      "dodge rock 3515",
      "burn sky 3119",
      "burn corner 12000",
    ]

    id = made.text_at("id")
    expect add_offset(id, "sky", "-1/3").status() == 200
    kill()
    start([])
    shown = add_offset(id, "corner", "-7/6")
    expect areas_in(shown) == ["base 12000", "sky 12000", "face 9524", "corner 10691", "rock 8485"]
    expect steps_in(shown)
      == ["expose sheet 4700", "dodge face 2476", "dodge corner 1309", "dodge rock 3515"]
    expect anonymous().get("/plans/{id}").body == shown.body
  })
}

test "dodges may take the whole base, and no more" {
  with_server(() => {
    made = post_print(12_000, ["face -1", "rock -1"])
    expect steps_in(made) == ["dodge face 6000", "dodge rock 6000"]

    id = made.text_at("id")
    added = add_offset(id, "tree", "-1/12")
    afresh = post_print(12_000, ["face -1", "rock -1", "tree -1/12"])
    for refusal in [added, afresh] {
      expect refusal.status() == 422 and refusal.text_at("error") == "dodges_too_long"
    }

    expect anonymous().get("/plans").json_at("items") == "[{made.body}]"
  })
}

test "a new print is judged on its final totals" {
  with_server(() => {
    expect steps_in(post_print(12_000, ["face -1", "rock -1", "tree -1/12", "face +1/2"]))
      == ["expose sheet 1811", "dodge face 3515", "dodge rock 6000", "dodge tree 674"]
  })
}

test "the limits on a print's areas come before the one on its dodges" {
  with_server(() => {
    too_long: List<Str> = ["face -2", "rock -2"]
    expect post_print(12_000, too_long + [each("sky 20", "sky -20")]).text_at("error")
      == "time_out_of_range"
    expect post_print(12_000, too_long + List.filled(199, "sky 0")).text_at("error")
      == "too_many_offsets"
  })
}

test "of several dodges that are added at once, only those that fit are kept" {
  with_server(() => {
    id = post_print(12_000, []).text_at("id")
    replies = simulate(only: [], () => tasks.map_index(3, i => add_offset(id, "rock {i}", "-1")))
    expect replies.map(reply => reply.status()).sorted() == [200, 200, 422]
    expect anonymous().get("/plans/{id}").int_at("areas.size") == 3
  })
}

test "a print that isn't layered has no new fields, and nor has its run or its log" {
  with_server(() => {
    since = checkpoint()
    id = add_plan("/prints", print_body(12_000, landscape, each(none, "false")))
    shown = anonymous().get("/plans/{id}")
    expect shown.int_at("steps.size") == 5
    expect [0, 1, 2, 3, 4].map(i => shown.int_at("steps.{i}.ms"))
      == [12_000, 15_119, 9524, 24_000, 8485]

    // These dodges wouldn't fit in layers.
    changed = add_offset(id, "tree", "-5")
    started = post_run(id)
    expect changed.status() == 200 and started.status() == 202
    wait(13s)
    expect since.was_logged(`"msg":"exposure"`) and not since.was_logged(`"action"`)
    for reply in [shown, changed, started, anonymous().get("/runs")] {
      for field in ["layered", "areas", "action"] { expect not reply.body.contains(field) }
    }
  })
}

test "`layered` has to be true or false" {
  with_server(() => {
    value = each(`"yes"`, "1", "null")
    expect anonymous().post("/prints", print_body(12_000, landscape, value)).status() == 400
    strip = "\{\"base_ms\":1000,\"interval\":\"1\",\"patches\":2,\"layered\":{value}}"
    expect anonymous().post("/strips", strip).status() == 400
  })
}
