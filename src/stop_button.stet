// How a stop reaches the timer. It's only in memory, so that no disk can delay or refuse it.
import tasks

const pressed = tasks.Notify.new()

// It keeps the run's id, so that a stop can't carry over to a later run.
pub type Button { run_id: Text? }

pub shared port StopButton = Button { press, is_pressed_for }

pub fn new() -> Button { Button { run_id: none } }

// This replaces any earlier stop, so `id` has to be the run that's under way.
pub fn Button.press(edit self, id: Str) {
  @run_id = id
  pressed.wake_all()
}

pub fn Button.is_pressed_for(self, id: Str) -> Bool { @run_id == id }

// Returns once this run is stopped, or this task is canceled.
pub fn wait_for_press(id: Str) { _ = pressed.wait_until(() => StopButton.is_pressed_for(id)) }
