// How the service starts and exits, in the order that it happens. Only this module touches the
// crash mark: `begin` makes it, and `undo_begin` or a clean end of `run_timer` removes it.
import error
import logging
import net { Net }
import tasks
import server/http
import server/saved_state { OpenStore }
import ./crash_mark
import ./focus
import ./focus_switch { FocusSwitch }
import ./lamp
import ./recovery
import ./relay { Relay }
import ./runner
import ./shutdown { Shutdown }
import ./state { State, database }
import ./timer { Finish }

const data_in_use = 3  // The server library's exit code for that.

// If this fails, a crash may have left the lamp on, and only the data could say. So it sends "off",
// unless another copy of the service has the data or may have the port, and so the lamp.
pub fn open_data(enlarger: Relay, host: net.Host, port: net.Port) -> OpenStore<State> {
  database.open() catch error.Error(e) {
    if e.exit_code() != data_in_use and not is_taken(host, port) { _ = enlarger.turn_off() }
    fail e
  }
}

fn is_taken(host: net.Host, port: net.Port) -> Bool { Net.listen(host, port) is :failed(:in_use) }

// How the start before this one ended.
pub type LastExit = clean | crash

// Does what has to come between opening the data and listening.
pub fn begin(enlarger: Relay) -> LastExit {
  // The timer recovers in full, but it never starts if the server can't listen.
  if not database.state().is_at_rest() { _ = enlarger.turn_off() }

  // The mark comes before any "off" that the data doesn't account for.
  if crash_mark.is_there() { return :crash }
  crash_mark.add()
  tasks.cancel_when(crash_mark.sync, shutdown.wait_for_signal)
  :clean
}

// A start that never listened leaves the mark as it found it.
pub fn undo_begin(last_exit: LastExit) {
  if last_exit is :clean { crash_mark.remove() }
}

// The server only cancels background work once its requests have drained, which can take seconds.
// The lamp can't wait for that, so this listens for the signal itself.
pub fn run_timer(enlarger: Relay) {
  claim never uses lamp.expose except [runner.expose_steps]
  claim never uses Relay.turn_on except [lamp.expose, focus.light]

  // Once no more runs can start, "off" is sent, unless the shutdown has had to insist on it.
  claim after work_until_signal(_) returned _ {
    Relay.turn_off called or Shutdown.has_insisted returned true
  }

  finish = http.finish_before_shutdown(() => {
    left = work_until_signal(enlarger)
    last_off = switch_off_for_exit(enlarger)

    // The mark goes now, so that a kill while slow requests drain isn't taken for a crash.
    if left is :runs_ended and last_off is :settled and shutdown.has_begun() { crash_mark.remove() }
    left
  })

  if finish is :runs_ended { end_late_run() }
}

fn work_until_signal(enlarger: Relay) -> Finish {
  tasks.cancel_when(
    () => {
      finish = tasks.cancel_when(() => timer.work(enlarger), shutdown.wait_for_signal)
      if http.is_stopping() { FocusSwitch.close() }
      finish
    },
    () => shutdown.guard_lamp(enlarger),
  )
}

// An "off" is settled if the relay confirmed it or never got it, so that it can't arrive later.
type LastOff = settled | in_doubt

// This is sent even between runs, since someone may have lit the lamp by hand to focus. But
// a shutdown that has had to insist on "off" may have no time for another.
fn switch_off_for_exit(enlarger: Relay) -> LastOff {
  if not Shutdown.has_insisted() and enlarger.turn_off() is not :unconfirmed { return :settled }
  _ = recovery.try_to_save_doubt(true)
  :in_doubt
}

// A request that was under way at the signal may yet save a run, which would look like a crashed
// one if it were left.
fn end_late_run() {
  _ = tasks.sleep(forever)  // The server cancels this once its requests have drained.
  runner.end_unstarted_run()
}

// Closes the data once the server has stopped, and returns the exit code.
pub fn close_data() -> u8 {
  is_known_off = database.state().is_at_rest() and not crash_mark.is_there()

  // Their two syncs overlap, so a slow disk only delays the exit by one.
  _ = tasks.all(() => database.close(), crash_mark.sync)
  if is_known_off { return 0 }
  logging.error("the lamp isn't known to be off")
  1
}
