// An f-stop timer for a darkroom enlarger. Nobody signs in, so anyone who can reach it can use it.
// NOTES.md has the rules that must always hold.

import client
import io
import logging
import net
import settings
import sockets { Signals }
import system
import tasks
import server/auth
import server/http
import server/mailbox
import server/saved_state
import ./focus_routes
import ./focus_switch { FocusLight, FocusSwitch }
import ./lifecycle { LastExit }
import ./plan_routes
import ./recovery
import ./relay { Relay }
import ./run_routes
import ./shutdown { Shutdown }
import ./stop_button { StopButton }
import ./upkeep

fn add_routes(edit router: http.Router<()>, enlarger: Relay) {
  plan_routes.add_routes(edit router)
  run_routes.add_routes(edit router)
  focus_routes.add_routes(edit router)
  router.health("/healthz", () => true)
  router.on_ready(port => say_ready(port))
  router.background(upkeep.run)
  router.background(() => lifecycle.run_timer(enlarger))
}

// The server would print this line itself, but if the terminal had already gone, the lost output
// would turn a clean exit into 101.
fn say_ready(port: Int) {
  line = "ready {port}"
  tasks.uncanceled(10ms, () => io.write_stdout("{line}\n")) catch e {
    // The timer doesn't start until this returns, so a reader that's only slow gets the line later.
    if e.reason is :canceled { Console.print(line) }
  }
}

fn main() -> u8 {
  // Losing the terminal mustn't end the service. This returns at once, and from then on SIGHUP is
  // only counted. Unlike `sockets.ignore_signals`, that lasts through the exit itself.
  _ = Reload.wait(-1)

  // Unless a queue catches them, Ctrl-Z would suspend the process with the lamp on, and a second
  // Ctrl-C or one of the others would kill it. The server still sees the first Ctrl-C. This queue
  // is never read or released, so it also lasts through the exit.
  _ = Signals.open_queue([:int, :tstp, :usr1, :usr2, :alrm])
  with Log = logging.JsonLogger.new(), Http = client.new_pool() {
    tasks.cancel_when(serve, catch_shutdown)
  }
}

// SIGTERM and Ctrl-C end the process on the spot until some task waits for them, and the server
// only does that once it listens. This keeps an earlier one for it, tells the timer, and never
// returns by itself.
fn catch_shutdown() {
  if Signal.wait_for_term() is :stop { Shutdown.begin(Clock.monotonic()) }
  _ = tasks.sleep(forever)
}

data Settings { host: net.Host, port: net.Port, enlarger: Relay }

const http_config = http.Config { max_body: 65_536 }

fn read_settings() -> Settings {
  host = settings.host("HOST") else "127.0.0.1"
  port = settings.port("PORT") else 8080
  enlarger = relay.from_settings()
  http_config.validate(host)
  Settings { host, port, enlarger }
}

// Serves until the termination signal, and returns the exit code.
fn serve() -> u8 {
  system.private_file_modes()  // so that this machine's other users can't read what it saves

  // Check the settings first, since opening the data may upgrade it, and that can't be undone.
  given = read_settings()
  with saved_state.Store = lifecycle.open_data(given.enlarger, given.host, given.port) {
    last_exit = lifecycle.begin(given.enlarger)
    listen(given, last_exit) catch e {
      lifecycle.undo_begin(last_exit)
      fail e
    }

    lifecycle.close_data()
  }
}

fn listen(given: Settings, last_exit: LastExit) {
  with recovery.Startup = recovery.opening(follows_crash: last_exit is :crash),
      StopButton = stop_button.new(),
      FocusSwitch = mailbox.new(),
      FocusLight = focus_switch.indicator() {
    http.serve(
      given.host,
      given.port,
      http_config,
      auth.no_sign_in,
      http.coded_errors,
      router => add_routes(edit router, given.enlarger),
    )
  }
}
