// These tests play the relay on a simulated network, one connection at a time.
import client
import fake_net { Network }
import sim
import server/fakes { FakeSignal }
import ./light { Measurement }

with fake_net, Http = client.new_pool()

const ok = "HTTP/1.1 204 No Content\r\n\r\n"
const broken = "HTTP/1.1 500 Oops\r\ncontent-length: 0\r\n\r\n"

// Exposes until SIGTERM, beside a relay that gives these replies and then refuses connections. Each
// reply takes 10 ms. Returns the exposure, and the body of each command that the relay got.
fn expose_with(replies: [Str], time: Duration) -> (Exposure, List<Text>) {
  sim.set_max_delay(0ms)
  Network.set_faults(fake_net.no_faults)
  enlarger = relay.at("http://relay:80")
  (exposure, requests) = tasks.all(
    () => tasks.cancel_when(() => expose(enlarger, time), () => { _ = Signal.wait_for_term() }),
    () => replies.map(reply => fakes.serve_once(80, reply)),
  )

  expect requests.all(request => request.starts_with("PUT /lamp HTTP/1.1\r\n"))
  (exposure, requests.map(request => copy (request.cut_text("\r\n\r\n").1 else "")))
}

const on = `{"on":true}`
const off = `{"on":false}`

fn measured(burned_ms: Int, margin_ms: Int) -> Light {
  :measured(Measurement { burned_ms, margin_ms })
}

test "the lamp burns for the step's time" with Signal = FakeSignal {} {
  (exposure, commands) = expose_with([ok, ok], 12_599ms)
  expect commands == [on, off]
  expect exposure == Exposure { ending: :completed, light: measured(12_599, 10) }
}

test "SIGTERM puts the lamp out" with Signal = FakeSignal { at_ms: 4321 } {
  (exposure, commands) = expose_with([ok, ok], 12s)
  expect commands == [on, off]
  expect exposure == Exposure { ending: :cut_short, light: measured(4321, 10) }
}

test "SIGTERM waits for the answer to \"on\", and then puts the lamp out"
    with Signal = FakeSignal { at_ms: 5 } {
  (exposure, commands) = expose_with([ok, ok], 12s)
  expect commands == [on, off]
  expect exposure == Exposure { ending: :cut_short, light: measured(10, 10) }
}

test "\"off\" is repeated, even after SIGTERM" with Signal = FakeSignal { at_ms: 1000 } {
  (exposure, commands) = expose_with([ok, broken, broken, ok], 12s)
  expect commands == [on, off, off, off]
  expect exposure == Exposure { ending: :relay_failed, light: measured(1060, 70) }
}

test "an unconfirmed \"on\" is followed by \"off\" at once" with Signal = FakeSignal {} {
  (exposure, commands) = expose_with([each(broken, ""), ok], 12s)
  expect commands == [on, off]
  expect exposure == Exposure { ending: :relay_failed, light: :at_least(0) }
}

test "any 2xx confirms a command, and no other status does" with Signal = FakeSignal {} {
  status = each(200, 202, 299, 302, 304, 400, 404, 503)
  reply = "HTTP/1.1 {status} Reply\r\ncontent-length: 0\r\n\r\n"
  expected: Ending = if status < 300 { :completed } else { :relay_failed }
  expect expose_with([reply, ok], 1s).0.ending == expected
}

test "if \"off\" is never confirmed, only the least light is known" with Signal = FakeSignal {} {
  expect expose_with([ok], 12s).0 == Exposure { ending: :relay_failed, light: :at_least(11_990) }
}

test "a relay that can't be reached gives no light" with Signal = FakeSignal {} {
  expect expose_with([], 12s).0 == Exposure { ending: :relay_failed, light: measured(0, 0) }
}
