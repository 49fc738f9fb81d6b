// What a shutdown does about a lamp that may be burning. It's all in memory, so that no disk can
// hold it up.
import tasks
import ./relay { Relay, answer_timeout, max_command_delay }

// The shutdown gives up once an "off" has failed that was sent this long after the signal.
const patience = 7s

// It waits for no answer past this, since the server cuts its requests off at 8.4 s, and many
// supervisors only allow 10 s. It leaves a retry for an "off" that hangs at 6 s.
const time_limit = 8300ms

const changed = tasks.Notify.new()

pub type Progress {
  signal_at: MonotonicTime? = none,

  // The latest that the lamp may come on, if it may be burning with nothing left to time it.
  lit_by: MonotonicTime? = none,

  has_insisted: Bool = false,
}

pub shared port Shutdown = Progress {
  begin,
  began_at,
  note_left_burning,
  note_off,
  may_be_left_burning,
  note_insisted,
  has_insisted,
}

default Shutdown = Progress {}

pub fn Progress.begin(edit self, at: MonotonicTime) {
  @signal_at = at
  changed.wake_all()
}

pub fn Progress.began_at(self) -> MonotonicTime? { @signal_at }

// `may_be_lit_late` is whether an "on" could still be on its way to the relay.
pub fn Progress.note_left_burning(edit self, may_be_lit_late: Bool) {
  @lit_by = Clock.monotonic() + if may_be_lit_late { max_command_delay } else { 0s }
  changed.wake_all()
}

// Notes that the relay confirmed an "off" that was sent at this time.
pub fn Progress.note_off(edit self, sent: MonotonicTime) {
  if @lit_by is some(latest) and latest <= sent { @lit_by = none }
}

fn Progress.may_be_left_burning(self) -> Bool { @lit_by is not none }

fn Progress.note_insisted(edit self) { @has_insisted = true }

// Whether `insist_on_off` has sent anything.
pub fn Progress.has_insisted(self) -> Bool { @has_insisted }

pub fn has_begun() -> Bool { Shutdown.began_at() is not none }

// Returns once the shutdown has begun, or this task is canceled.
pub fn wait_for_signal() { _ = changed.wait_until(has_begun) }

// Sees to a lamp that's left burning at shutdown. This runs beside the timer, which may be waiting
// for the disk just then.
pub fn guard_lamp(enlarger: Relay) {
  _ = changed.wait_until(() => has_begun() and Shutdown.may_be_left_burning())
  if Shutdown.may_be_left_burning() and not Shutdown.has_insisted() { _ = insist_on_off(enlarger) }
}

// Repeats "off" for as long as a shutdown can, and returns whether the relay confirmed one. Unless
// a shutdown has begun, it sends nothing.
pub fn insist_on_off(enlarger: Relay) -> Bool {
  claim result == Relay.turn_off returned :confirmed

  // It never gives up in the first 7 s.
  claim result
    or Shutdown.began_at returned none
    or any time_since(_) returned elapsed { elapsed >= 7s }

  // It never waits for the relay beyond 10 s.
  claim before Relay.turn_off(_, timeout) {
    last time_since(_) returned elapsed and elapsed + timeout < 10s
  }

  began = Shutdown.began_at() else return false
  loop {
    elapsed = time_since(began)
    if elapsed >= time_limit { return false }
    Shutdown.note_insisted()
    if enlarger.turn_off(min(answer_timeout, time_limit - elapsed)) is :confirmed { return true }
    if elapsed >= patience or time_since(began) >= time_limit { return false }
    relay.pause_before_retry()
  }
}

fn time_since(began: MonotonicTime) -> Duration { Clock.monotonic() - began }
