// These tests run the real server on a simulated network, disk and clock.
import server/scenarios { anonymous, kill, start, stored_rows }

with scenarios

fn with_server(scene: fn()) { scenarios.run(main, scene) }

test "a print's plan survives a crash" {
  with_server(() => {
    expect anonymous().post("/prints", `{"base_ms":12000}`).status() == 201
    expect anonymous().post("/prints", `{"base_ms":0}`).status() == 400
    kill()
    start([])
    expect stored_rows("plans").size == 1
  })
}
