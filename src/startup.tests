// Scenes in which the service ends before it has finished starting.
import server/scenarios { HostProcess, Peers, listen_at, set_disk_fault, start_command, wait }
import ./darkroom { FakeRelay, start_print, with_service }

with scenarios, Peers = FakeRelay {}

fn crash_with_the_lamp_on(service: HostProcess) {
  _ = start_print()
  wait(1s)
  service.signal(:kill)
  expect service.wait_for_exit(1s) is not none and Peers.lit_at is not none
}

test "after a crash, the lamp is put out even if the port is taken" {
  with_service(service => {
    crash_with_the_lamp_on(service)
    listen_at("another program", scenarios.port)
    restarted = start_command("")
    expect restarted.wait_for_exit(10s) == 1 and restarted.stderr().contains("can't listen")
    expect Peers.lit_at is none
  })
}

test "after a crash, the lamp is put out even if SIGTERM comes while the data is being opened" {
  with_service(service => {
    crash_with_the_lamp_on(service)
    set_disk_fault(:slow(200ms))
    restarted = start_command("")
    wait(100ms)
    expect restarted.stdout() == ""
    restarted.signal(:term)
    expect restarted.wait_for_exit(10s) is not none
    expect Peers.lit_at is none
  })
}
