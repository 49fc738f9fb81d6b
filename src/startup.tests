// Scenes in which the service ends before it has finished starting.
import server/scenarios {
  HostProcess, Peers, checkpoint, listen_at, run_command, set_disk_fault, start_command, wait,
  write_file,
}
import ./darkroom {
  FakeRelay, focus_for, light_by_hand, record_of, start_print, start_step, wait_into_step,
  with_service,
}

with scenarios, Peers = FakeRelay {}

fn crash_with_the_lamp_on(service: HostProcess) {
  _ = start_print()
  wait(1s)
  service.signal(:kill)
  expect service.wait_for_exit(1s) is not none and Peers.lit_at is not none
}

test "after a crash, the lamp is put out even if the port is taken" {
  with_service(service => {
    crash_with_the_lamp_on(service)
    listen_at("another program", scenarios.port)
    restarted = start_command("")
    expect restarted.wait_for_exit(10s) == 1 and restarted.stderr().contains("can't listen")
    expect Peers.lit_at is none
  })
}

test "after a crash, the lamp is put out even if SIGTERM comes while the data is being opened" {
  with_service(service => {
    crash_with_the_lamp_on(service)
    set_disk_fault(:slow(200ms))
    restarted = start_command("")
    wait(100ms)
    expect restarted.stdout() == ""
    restarted.signal(:term)
    expect restarted.wait_for_exit(10s) is not none
    expect Peers.lit_at is none
  })
}

type Obstacle = nothing | taken_port | damaged_data
type Shutdown = sigterm | ctrl_c

// A time since the service was started, to well after it listens on a slow disk.
type StartMs = Int where 1 <= it <= 400

// Starts the service, and shuts it down after this long, unless it has ended by itself.
fn start_and_end(shutdown: Shutdown, shutdown_ms: StartMs) {
  set_disk_fault(:slow(20ms), optional: true)
  started = start_command("")
  wait(Duration.from_ms(shutdown_ms))
  if started.exit_code() is none {
    started.signal(if shutdown is :sigterm { :term } else { :int })
  }

  expect started.wait_for_exit(10s) is not none
}

test "however and whenever a start after a crash ends, the lamp is off" (
  obstacle: Obstacle,
  shutdown: Shutdown,
  shutdown_ms: StartMs,
) {
  with_service(service => {
    crash_with_the_lamp_on(service)
    match obstacle {
      :nothing => {}
      :taken_port => listen_at("another program", scenarios.port)
      :damaged_data => write_file("data/state.1", "This is not a journal. ".repeat(3))
    }

    start_and_end(shutdown, shutdown_ms)
    expect Peers.lit_at is none
  })
}

test "whenever a start is terminated, a lamp that was lit by hand is put out" (
  shutdown: Shutdown,
  shutdown_ms: StartMs,
) {
  with_service(service => {
    service.signal(:term)
    expect service.wait_for_exit(10s) == 0
    light_by_hand()
    start_and_end(shutdown, shutdown_ms)
    expect Peers.lit_at is none
  })
}

test "whenever a second copy of the service ends, the first one's lamp is left alone" (
  shutdown: Shutdown,
  shutdown_ms: StartMs,
) {
  with_service(_ => {
    _ = start_print()
    wait(100ms)
    start_and_end(shutdown, shutdown_ms)
    wait(15s)
    expect Peers.burns_ms == [2000, 2520, 1000]
  })
}

test "a second start that can't open its data sends the relay nothing" {
  with_service(_ => {
    write_file("a_file", "")
    (settings, exit_code) = each(("DATA=mistyped DATA_THERE=1", 2), ("DATA=a_file", 1))
    var id: Text? = none
    if each(true, false) { id = start_step(5000) } else { expect focus_for(5000).status() == 200 }
    wait_into_step(0, 1s)
    since = checkpoint()
    expect run_command(settings).exit_code == exit_code and since.outgoing_calls("").is_empty()
    wait(5s)
    expect Peers.burns_ms == [5000]
    if id is some(run) { expect record_of(run).int_at("steps.0.burned_ms") == 5000 }
  })
}

test "a start that can't open its data sends \"off\" once if its port is free" {
  with_service(service => {
    expect focus_for(5000).status() == 200
    service.signal(:kill)
    expect service.wait_for_exit(1s) is not none
    write_file("a_file", "")
    since = checkpoint()
    expect run_command("DATA=a_file").exit_code == 1
    expect since.outgoing_calls("").size == 1 and Peers.lit_at is none
  })
}

table Mistake  | settings: Str {
  same_data    | ""
  missing_data | "DATA=mistyped DATA_THERE=1"
  new_data     | "DATA=other"
  not_a_folder | "DATA=a_file"
  below_a_file | "DATA=a_file/data"
  damaged      | "DATA=damaged"
  bad_setting  | "DATA_THERE=perhaps"
}

type Mistakes = List<(Mistake, StartMs?)> where it.size <= 4

test "whatever is wrong with other starts on its port, the lamp burns for its whole time" (
  mistakes: Mistakes,
  is_focus_light: Bool,
) {
  with_service(_ => {
    write_file("a_file", "")
    write_file("damaged/state.1", "This is not a journal. ".repeat(3))
    if is_focus_light { expect focus_for(5000).status() == 200 } else { _ = start_step(5000) }
    wait_into_step(0, 100ms)
    set_disk_fault(:slow(20ms), optional: true)
    for (mistake, shutdown_ms) in mistakes {
      other = start_command(mistake.settings)
      if shutdown_ms is some(ms) and other.wait_for_exit(Duration.from_ms(ms)) is none {
        other.signal(:term)
      }

      expect other.wait_for_exit(10s) is not none
    }

    wait(5s)
    expect Peers.burns_ms == [5000]
  })
}
