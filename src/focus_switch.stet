// How a request for the focus light reaches the timer, which answers it whatever else it's doing.
// One that was left waiting could light the lamp much later, on paper that's still on the easel.
import error
import tasks
import server/mailbox { Ticket }
import ./refusals
import ./relay { Answer }

// From `light_by` on, the asker may have been refused, so it's too late to send "on".
pub type Wish = on(time: Duration, asked_at: MonotonicTime, light_by: MonotonicTime) | off

pub type Outcome = done | relay_failed | refused(error.Error)

pub shared port FocusSwitch = mailbox.Mailbox<Wish, Outcome>

pub type Indicator { is_lit: Bool }

// Whether the relay has confirmed the focus light's "on", and no "off" since.
pub shared port FocusLight = Indicator { is_on, set }

pub fn indicator() -> Indicator { Indicator { is_lit: false } }

pub fn Indicator.is_on(self) -> Bool { @is_lit }

pub fn Indicator.set(edit self, is_lit: Bool) { @is_lit = is_lit }

pub fn outcome_of(answer: Answer) -> Outcome {
  if answer is :confirmed { :done } else { :relay_failed }
}

// Answers requests without touching the lamp, until this task is canceled.
pub fn answer_during_run() {
  while mailbox.receive(FocusSwitch) is some((ticket, wish)) {
    FocusSwitch.reply(ticket, match wish {
      :on(_, _, _) => :refused(refusals.busy_with_a_run())
      :off => :done
    })
  }
}

// Waits up to this long for a request for "off", and refuses any to light a lamp that's in doubt.
pub fn wait_for_off(time: Duration) -> Ticket? {
  tasks.limit_waits(time, () => {
    while mailbox.receive(FocusSwitch) is some((ticket, wish)) {
      if wish is :off { return ticket }
      FocusSwitch.reply(ticket, :refused(refusals.lamp_in_doubt()))
    }

    none
  })
}
