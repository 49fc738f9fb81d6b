// Helpers for the scenes, which run the real server on a simulated network, disk and clock.
import fake_net { Network }
import json
import sim
import server/scenarios {
  DiskFault, FakeResponse, HostProcess, PeerRequest, Peers, Reply, anonymous, becomes_true,
  peer_address, set_disk_fault, start_command, wait,
}
import ./main

// A relay that keeps what really happened to the lamp.
pub shared type FakeRelay {
  pub lit_at: MonotonicTime? = none,
  pub burns_ms: List<Int> = [],
  pub on_answer_ms: Int = 0,  // It switches at once, and answers this much later.
  pub off_answer_ms: Int = 0,
}

pub FakeRelay is Peers {
  fn respond(edit self, request: PeerRequest) -> FakeResponse {
    expect request.route == ["PUT", "lamp"]
    if json.parse(request.body).at("on").bool() catch _ { panic("it's on or off") } {
      expect @lit_at is none  // Two exposures never overlap.

      // `request.at` is a date in whole milliseconds, so a difference of two could be one out.
      @lit_at = Clock.monotonic()
    } else if @lit_at.take() is some(since) {
      @burns_ms.push((Clock.monotonic() - since).ms())
    }

    FakeResponse {
      status: 204,
      delay_ms: if @lit_at is none { @off_answer_ms } else { @on_answer_ms },
    }
  }
}

with Peers = FakeRelay {}

pub fn light_by_hand() { Peers.lit_at = Clock.monotonic() }

pub fn with_server(scene: fn()) {
  scenarios.run(main.main, settings: ["RELAY_URL={peer_address("relay")}"], scene)
}

// The same, without the milliseconds that the simulator otherwise adds to waits and to the network.
pub fn with_exact_times(scene: fn()) {
  with_server(() => {
    sim.set_max_delay(0ms)
    Network.set_faults(fake_net.no_faults)
    scene()
  })
}

// Starts the service as a command, so that a scene can send it any signal.
pub fn start_service() -> HostProcess {
  service = start_command("")
  expect becomes_true(5s, () => service.stdout().starts_with("ready"))
  service
}

pub fn with_service(scene: fn(HostProcess)) {
  settings = ["RELAY_URL={peer_address("relay")}", "PORT={scenarios.port}"]
  scenarios.run(main.main, autostart: false, settings: settings, () => {
    sim.set_max_delay(0ms)
    Network.set_faults(fake_net.no_faults)
    scene(start_service())
  })
}

// Saves a plan, and returns its id.
pub fn add_plan(path: Str, body: Str) -> Text {
  reply = anonymous().post(path, body)
  expect reply.status() == 201
  reply.text_at("id")
}

pub fn add_offset(id: Str, region: Str, stops: Str) -> Reply {
  body = json.object().put("region", region).put("stops", stops).finish()
  anonymous().post("/plans/{id}/offsets", body)
}

pub fn post_run(plan_id: Str, pause_ms: Int = 1000) -> Reply {
  anonymous().post("/runs", json.object().put("plan", plan_id).put("pause_ms", pause_ms).finish())
}

// Returns the run's id.
pub fn start_run(plan_id: Str, pause_ms: Int = 1000) -> Text {
  reply = post_run(plan_id, pause_ms)
  expect reply.status() == 202
  reply.text_at("id")
}

// Plans steps of 2000, 2520 and 1000 ms. With their pauses, they start at 0, 3 s and 6.52 s.
pub fn add_print() -> Text {
  add_plan(
    "/prints",
    `{"base_ms":2000,"offsets":[{"region":"sky","stops":"1/3"},{"region":"face","stops":"-1"}]}`,
  )
}

pub fn start_print() -> Text { start_run(add_print()) }

// Plans a print that has just one step.
pub fn add_step(ms: Int) -> Text {
  add_plan("/prints", json.object().put("base_ms", ms).finish())
}

pub fn start_step(ms: Int) -> Text { start_run(add_step(ms)) }

pub type Disk = sound | full | failing | slow
pub type BadDisk = Disk where it is not :sound

// `sync` is how long a slow disk takes. A drawn scene may end before it uses the disk again.
pub fn set_disk(disk: Disk, sync: Duration) {
  fault: DiskFault = match disk {
    :sound => :ok
    :full => :full
    :failing => :error
    :slow => :slow(sync)
  }

  set_disk_fault(fault, optional: true)
}

pub fn wait_until(time: MonotonicTime) { wait(time - Clock.monotonic()) }

// Waits until the lamp has been burning this long for a step, counting from 0. The focus light
// counts as a step. It has to come on within `patience`.
pub fn wait_into_step(index: Int, time: Duration, patience: Duration = 10s) {
  // `becomes_true` only looks every 400 ms, so it can overshoot a short time.
  deadline = Clock.monotonic() + patience
  while Clock.monotonic() < deadline {
    if Peers.burns_ms.size == index and Peers.lit_at is some(lit_at) {
      return wait_until(lit_at + time)
    }

    wait(50ms)
  }

  panic("that step wasn't lit in time")
}

pub fn record_of(id: Str) -> Reply { anonymous().get("/runs/{id}") }

// Returns the run's status, and then each step's.
pub fn statuses(id: Str) -> List<Text> {
  shown = record_of(id)
  [shown.text_at("status")]
    + List.filled_by(shown.int_at("steps.size"), i => shown.text_at("steps.{i}.status"))
}

pub fn focus_for(ms: Int) -> Reply {
  anonymous().post("/focus", json.object().put("ms", ms).finish())
}

pub fn focus_off() -> Reply { anonymous().post("/focus/off", "") }

pub fn is_focusing() -> Bool {
  shown = anonymous().get("/focus")
  expect shown.status() == 200
  shown.json_at("on") == "true"
}

pub fn expect_conflict(reply: Reply, code: Str, message: Str) {
  expect reply.status() == 409 and reply.text_at("error") == code
  expect reply.text_at("message") == message
}
