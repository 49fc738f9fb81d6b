// An empty file that's in the data's folder from a start until its clean exit. A start that finds
// it knows that an earlier one's "off" may still be on its way. It's made just once, so that no
// "off" has to wait for a save, and it's outside the store, so that a full disk can't keep it
// there.
import io
import logging
import ./state { database }

// The store has no call that returns DATA, but its upload folder is that same folder. Asking it,
// and not reading the setting again, keeps the mark beside the data that was really opened.
fn path() -> Path { "{database.upload_folder().path}/running" }

// A mark that can't be looked for has to be taken to be there.
pub fn is_there() -> Bool {
  io.exists(path()) catch why {
    log_failure(why)
    true
  }
}

// This and `remove` outlast a crash at once, and a power cut after `sync`.
pub fn add() {
  { _ = io.open_to_write(path(), durable: false) } catch why { log_failure(why) }
}

pub fn remove() {
  io.remove(path(), durable: false) catch why { log_failure(why) }
}

pub fn sync() {
  io.sync_parent(path()) catch why {
    if why.reason is not :canceled { log_failure(why) }
  }
}

// A bad disk mustn't keep the service from switching the lamp off.
fn log_failure(why: io.Error) {
  logging.error("a crash may not be told from a clean exit", [("why", "{why}")])
}
