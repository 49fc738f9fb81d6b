// The store's upkeep, which only runs while the lamp is dark. Now and then it rewrites the store's
// files, with syncs that hold up every task, so on a slow disk it would keep a lit lamp on.
import system
import tasks
import server/rules
import server/saved_state
import ./state { database }

const time_to_first_rewrite = 1m  // The library waits that long, whenever its upkeep begins.

const changed = tasks.Notify.new()

pub type Turns { is_pause_wanted: Bool = false, is_under_way: Bool = false }

pub shared port Upkeep = Turns { set_paused, is_paused, set_running, is_running }

default Upkeep = Turns {}

fn Turns.set_paused(edit self, is_wanted: Bool) {
  @is_pause_wanted = is_wanted
  changed.wake_all()
}

fn Turns.is_paused(self) -> Bool { @is_pause_wanted }

fn Turns.set_running(edit self, is_under_way: Bool) {
  @is_under_way = is_under_way
  changed.wake_all()
}

fn Turns.is_running(self) -> Bool { @is_under_way }

// Returns once the upkeep has stopped, or this task is canceled. It stays stopped until `resume`.
pub fn pause() {
  Upkeep.set_paused(true)
  _ = changed.wait_until(() => not Upkeep.is_running())
}

pub fn resume() { Upkeep.set_paused(false) }

// Maintains the store between pauses, until this task is canceled.
pub fn run() {
  Upkeep.set_running(false)  // This task starts again after a panic.
  with Log = Unrepeated {} {
    while changed.wait_until(() => not Upkeep.is_paused()) and not tasks.is_canceled() {
      Upkeep.set_running(true)
      began = Clock.monotonic()
      tasks.cancel_when(
        () => saved_state.run_maintenance(database),
        () => { _ = changed.wait_until(() => Upkeep.is_paused()) },
      )

      if Clock.monotonic() - began >= time_to_first_rewrite { finish_rewrite() }
      Upkeep.set_running(false)
    }
  }
}

// A rewrite that's canceled is finished by the next change, which could use up the time that the
// timer allows a save. So this makes an empty one. If the disk fails it, that save will say so.
fn finish_rewrite() {
  database.change(rules.no_caller(), (_, _) => {}) catch _ {}
}

// The library warns about backups whenever its upkeep begins, which would be after every print.
shared type Unrepeated { warning: Text = "" }

Unrepeated is Log {
  forward line, is_enabled

  fn record(edit self, entry: system.LogRecord) {
    if entry.message == @warning { return }
    if entry.message.starts_with("backup:") { @warning = entry.message }
    Log.record(entry)
  }
}
