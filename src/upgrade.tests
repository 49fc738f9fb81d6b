// Scenes that start on data which an earlier build saved.
import server/scenarios { anonymous, peer_address }
import ./main

with scenarios

// The last build that had no layers saved one print in this, and a run of it.
const before_layers: [u8] = embed "fixtures/before_layers.journal"

test "a plan and a run that were saved before there were layers are shown as they were" {
  settings = ["RELAY_URL={peer_address("relay")}"]
  scenarios.run(main.main, settings: settings, files: [("data/state.1", before_layers)], () => {
    expect anonymous().get("/plans").json_at("items.0")
      == `{"id":"06647d5b380ed04af973738923ed16ea","kind":"print","base_ms":200,`
        + `"offsets":[{"region":"sky","stops":"1"}],`
        + `"steps":[{"name":"base","stops":"0","ms":200},{"name":"sky","stops":"1","ms":400}]}`

    expect anonymous().get("/runs").json_at("items.0")
      == `{"id":"06647d5b3812b8cc0a9de583a44d575e","plan":"06647d5b380ed04af973738923ed16ea",`
        + `"status":"completed","started_at":"2027-01-07T16:30:24.355Z","pause_ms":0,"steps":[`
        + `{"name":"base","stops":"0","ms":200,"status":"completed","burned_ms":201,"margin_ms":2},`
        + `{"name":"sky","stops":"1","ms":400,"status":"completed","burned_ms":401,"margin_ms":2}]}`
  })
}
