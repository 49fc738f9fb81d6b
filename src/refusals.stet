// The replies to a request for light that can't be met just now.
import error

pub fn shutting_down() -> error.Error { error.new(503, code: "shutting_down") }

pub fn busy_with_another_run() -> error.Error { busy("Another run is under way.") }

// The same, in the words for a request that isn't itself for a run.
pub fn busy_with_a_run() -> error.Error { busy("A run is under way.") }

pub fn busy_focusing() -> error.Error { busy("The focus light is on.") }

fn busy(take why: error.Sentence) -> error.Error { error.conflict(why, code: "busy") }

pub fn lamp_in_doubt() -> error.Error {
  error.conflict("The relay has yet to confirm that the lamp is off.", code: "lamp_in_doubt")
}
