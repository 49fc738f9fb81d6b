// Scenes about making plans without layers. Those about running them are in timer.tests.
import json
import tasks
import server/scenarios { Reply, anonymous, kill, start }
import ./darkroom { add_offset, add_plan, add_step, post_run, with_server }

with scenarios

test "a print is planned an offset at a time, and survives a crash" {
  with_server(() => {
    id = add_plan("/prints", `{"base_ms":10000,"offsets":[{"region":"sky","stops":"1/3"}]}`)
    expect add_offset(id, "face", "-1/3").status() == 200
    expect add_offset(id, "sky", "+1/6").status() == 200
    kill()
    start([])
    shown = anonymous().get("/plans/{id}")
    expect shown.int_at("offsets.size") == 3 and shown.int_at("steps.size") == 3
    expect shown.json_at("steps.0") == `{"name":"base","stops":"0","ms":10000}`
    expect shown.json_at("steps.1") == `{"name":"sky","stops":"1/2","ms":14142}`
    expect shown.json_at("steps.2") == `{"name":"face","stops":"-1/3","ms":7937}`
  })
}

test "a bad offset is refused, and changes nothing" {
  with_server(() => {
    expect anonymous().post("/prints", `{"base_ms":0}`).status() == 400
    id = add_plan("/prints", `{"base_ms":10000}`)
    expect add_offset(id, "sky", "1/5").status() == 400
    expect add_offset(id, "base", "1").status() == 400
    expect add_offset(id, "sky", "20").text_at("error") == "time_out_of_range"
    expect add_offset("missing", "sky", "1").status() == 404
    expect anonymous().get("/plans/{id}").int_at("steps.size") == 1
  })
}

test "a print that can't be planned is refused, and isn't saved" {
  with_server(() => {
    too_long = `{"base_ms":86400000,"offsets":[{"region":"sky","stops":"1/12"}]}`
    expect anonymous().post("/prints", too_long).text_at("error") == "time_out_of_range"
    expect anonymous().get("/plans").int_at("items.size") == 0

    offsets = List.filled(200, `{"region":"sky","stops":"0"}`).join(",")
    id = add_plan("/prints", "\{\"base_ms\":1000,\"offsets\":[{offsets}]}")
    expect add_offset(id, "sky", "1").text_at("error") == "too_many_offsets"
    expect anonymous().get("/plans/{id}").int_at("offsets.size") == 200
  })
}

// Returns a print with 200 regions, whose names are filled to 100 characters with this one.
fn largest_print(character: Str) -> Text {
  offsets = List.filled_by(200, i => {
    "\{\"region\":\"{i.zero_pad(3)}{character.repeat(97)}\",\"stops\":\"-11/12\"}"
  })

  "\{\"base_ms\":1000,\"offsets\":[{offsets.join(",")}]}"
}

test "the largest print is accepted with accents in its names" {
  with_server(() => {
    // Python's json module, for one, writes é this way.
    expect anonymous().post("/prints", largest_print(`\u00e9`)).status() == 201
  })
}

test "the largest print is accepted and can be run, however its names and its JSON are written" {
  with_server(() => {
    // These are all the widths that a character can have in UTF-8, and as an escape.
    (written, meant) = each(
      ("x", "x"),
      ("é", "é"),
      ("空", "空"),
      ("🌙", "🌙"),
      (`\"`, `"`),
      (`\u7a7a`, "空"),
      (`\ud83c\udf19`, "🌙"),
    )

    indent = each("", "\n" + " ".repeat(16))
    body = largest_print(written).replace("\{", "\{{indent}").replace(",", ",{indent}")
    reply = post_run(add_plan("/prints", body))
    expect reply.status() == 202 and reply.text_at("steps.200.name") == "199{meant.repeat(97)}"
  })
}

test "offsets that are added at the same time all count" {
  with_server(() => {
    id = add_plan("/prints", `{"base_ms":10000}`)
    _ = simulate(only: [], () => tasks.map_index(3, _ => add_offset(id, "sky", "1/3")))
    expect anonymous().get("/plans/{id}").int_at("steps.1.ms") == 20_000
  })
}

test "a test strip is planned from its interval, and takes no offsets" {
  with_server(() => {
    id = add_plan("/strips", `{"base_ms":10000,"first":"-1/3","interval":"1/3","patches":3}`)
    shown = anonymous().get("/plans/{id}")
    expect shown.text_at("kind") == "strip" and shown.int_at("steps.size") == 3
    expect shown.json_at("steps.2") == `{"name":"patch 3","stops":"1/3","ms":12599}`
    expect add_offset(id, "sky", "1").text_at("error") == "not_a_print"

    too_short = anonymous().post("/strips", `{"base_ms":1,"interval":"1/6","patches":3}`)
    expect too_short.status() == 422 and too_short.text_at("error") == "not_increasing"
  })
}

test "plans are listed newest first, a page at a time" {
  with_server(() => {
    ids = [1, 2, 3].map(_ => add_plan("/prints", `{"base_ms":1000}`))
    first = anonymous().get("/plans?limit=2")
    expect [first.text_at("items.0.id"), first.text_at("items.1.id")] == [ids[2], ids[1]]
    rest = anonymous().get("/plans?limit=2&from={first.text_at("next")}")
    expect rest.int_at("items.size") == 1 and rest.text_at("items.0.id") == ids[0]
    expect not rest.contains("next")
  })
}

// Returns each of a plan's steps, as in "sky 1000".
fn steps_of(id: Str) -> List<Text> {
  json.parse(anonymous().get("/plans/{id}").body)
    .at("steps")
    .items()
    .map(step => { "{step.at("name").text()} {step.at("ms").int()}" })
}

test "a region's name is compared exactly, and has 1 to 100 characters" {
  with_server(() => {
    id = add_plan(
      "/prints",
      `{"base_ms":1000,"offsets":[{"region":"sky","stops":"1"},{"region":"Sky","stops":"-1"},`
        + `{"region":"Base","stops":"1/2"},{"region":"sky","stops":"-1"}]}`,
    )

    expect steps_of(id) == ["base 1000", "sky 1000", "Sky 500", "Base 1414"]
    for name in ["", "x".repeat(101)] {
      body = "\{\"base_ms\":1000,\"offsets\":[\{\"region\":\"{name}\",\"stops\":\"1\"}]}"
      expect anonymous().post("/prints", body).status() == 400
      expect add_offset(id, name, "1").status() == 400
    }
  })
}

fn downward_strip(patches: Int) -> Text {
  json.object().put("base_ms", 1000).put("interval", "-1").put("patches", patches).finish()
}

test "a strip has 1 to 100 patches, and with just one its interval needn't go up" {
  with_server(() => {
    expect steps_of(add_plan("/strips", downward_strip(1))) == ["patch 1 1000"]
    expect anonymous().post("/strips", downward_strip(each(0, 101))).status() == 400
  })
}

fn bases_in(page: Reply) -> List<Int> {
  json.parse(page.body).at("items").items().map(item => item.at("base_ms").int())
}

test "a page has 50 items, unless it's asked for 1 to 200" {
  with_server(() => {
    for base_ms in 1..=51 { _ = add_step(base_ms) }
    first = anonymous().get("/plans")
    expect bases_in(first) == List.filled_by(50, i => 51 - i)
    rest = anonymous().get("/plans?from={first.text_at("next")}")
    expect bases_in(rest) == [1] and not rest.contains("next")

    for path in ["/plans", "/runs"] {
      expect [200, 0, 201].map(limit => anonymous().get("{path}?limit={limit}").status())
        == [200, 400, 400]
    }
  })
}
