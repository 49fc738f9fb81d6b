// The enlarger's networked relay.
import json
import logging
import settings
import tasks
import web

pub const answer_timeout = 2s

// How long a command that was never confirmed is assumed to be able to reach the relay.
pub const max_command_delay = 30s

pub type Relay { api: web.Client }

// A command that's `unconfirmed` may have switched the lamp, and may still do so.
pub type Answer = confirmed | not_sent | unconfirmed

pub fn at(url: Url) -> Relay { Relay { api: web.Client { site: web.site(url) } } }

pub fn from_settings() -> Relay {
  at(settings.url("RELAY_URL") else fail settings.invalid("RELAY_URL", "it isn't set"))
}

pub fn Relay.turn_on(self) -> Answer { @switch(true, answer_timeout) }

pub fn Relay.turn_off(self, timeout: Duration = answer_timeout) -> Answer {
  @switch(false, timeout)
}

pub fn pause_before_retry() { _ = tasks.uncanceled(1s, () => tasks.sleep(100ms)) }

// Sends one command. A shutdown doesn't cancel it, since that would leave the lamp in doubt.
fn Relay.switch(self, is_on: Bool, timeout: Duration) -> Answer {
  // With `status_only` each command has a new connection, so "on" and "off" take equally long, and
  // "off" never goes to a connection that died during the exposure.
  command = web.Request {
    method: "PUT",
    body: :json(json.object().put("on", is_on).finish()),
    status_only: true,
    max_body: 0,
  }

  sent = tasks.uncanceled(timeout, () => @api.send("/lamp", command))
  if sent.status() is some(200..=299) { return :confirmed }

  logging.warn("the relay didn't confirm a command", [("on", "{is_on}"), ("why", "{sent}")])
  if sent is :not_sent(_) { :not_sent } else { :unconfirmed }
}
