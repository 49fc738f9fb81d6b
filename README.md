# F-stop enlarger timer

This is an HTTP service that times a darkroom's exposures in stops. You plan a test strip, or a print with
burns and dodges. It switches the enlarger's lamp through a networked relay, and records how much light the
paper got. If it's shut down during an exposure, it switches the lamp off and logs how long that burned.

A plan divides the sheet into *areas*, which are a strip's patches, or a print's regions and the base around
them. Each area gets base × 2^offset of light. A *step* is one burn of the lamp, and a *run* exposes a plan's
steps in order, with a pause for you to move your mask.

## Make a test strip and a print
You don't need a relay to try this, since demo/relay.py stands in for one and prints each switch. Paste these
lines into bash in the project's folder. They need Python 3 and curl 7.82 or later.

    stet build
    python3 demo/relay.py & RELAY=$!
    RELAY_URL=http://127.0.0.1:9000 tmp/main & TIMER=$!
    sleep 2
    post() { curl -s "127.0.0.1:8080$1" --json "$2" -w '\n'; }
    id_of() { cut -d'"' -f4; }

    # Expose a strip whose patches are a third of a stop apart: 1000, 1260 and 1587 ms.
    STRIP=$(post /strips '{"base_ms":1000,"interval":"1/3","patches":3}' | id_of)
    post /runs '{"plan":"'$STRIP'","pause_ms":1000}'
    sleep 7

    # Say that the second patch looks best. Print at its time, burn the sky, and then add a dodge.
    PRINT=$(post /prints '{"base_ms":1260,"offsets":[{"region":"sky","stops":"+2/3"}]}' | id_of)
    post /plans/$PRINT/offsets '{"region":"face","stops":"-1/6"}'
    post /runs '{"plan":"'$PRINT'","pause_ms":1000}'
    sleep 8

    # See how much light the print got, and shut down.
    curl -s '127.0.0.1:8080/runs?limit=1' -w '\n'
    kill $TIMER; wait $TIMER; kill $RELAY

In those plans, each step gives one area its whole time, so mask the rest of the sheet.

A real relay has to take `PUT /lamp` with `{"on":true}` or `{"on":false}`, and answer with a 2xx once it has
switched. The service listens on `HOST` and `PORT` (127.0.0.1:8080), keeps its data in the folder `DATA`
(data/), and logs JSON lines to standard error. There's no sign-in, so anyone who can reach it can light the lamp.

| Route | What it does |
|-|-|
| `POST /strips`, `POST /prints` | Saves a plan. A strip's first patch is `first` stops (0) from the base |
| `POST /plans/:id/offsets` | Adds a burn or a dodge to a print. A region's offsets add up |
| `POST /runs` | Exposes a plan, with `pause_ms` (5000) of dark between its steps |
| `POST /runs/:id/stop` | Cuts a run short |
| `POST /focus` | Lights the lamp to focus by, for `ms` (120000) from now, which may be 1 to 600000. Asking again replaces the time |
| `POST /focus/off`, `GET /focus` | Switches the focus light off, or says whether it's on |
| `GET /plans/:id`, `GET /runs/:id` | Shows one |
| `GET /plans`, `GET /runs` | Lists them, newest first. Pass `limit`, and a page's `next` as `from` |
| `GET /healthz` | Says whether the service is up |

Focusing and a run are each refused with 409 `busy` during the other.

## Work in layers
Add `"layered":true` to a new strip or print, and its steps build the light up instead. A strip exposes the whole
sheet, and then each `cover` step has you slide a card over one more patch. A print's regions mustn't overlap,
and its dodges have to fit in the base's time, or you get 422 `dodges_too_long`. With a base of 12000 ms, a sky
of +1/3 and a face of -1/3, its steps are these.

| Step | ms | What you do |
|-|-:|-|
| `expose` sheet | 9524 | Leave the whole sheet uncovered |
| `dodge` face | 2476 | Hold back just the face |
| `burn` sky | 3119 | Hold back everything but the sky |

## Read what happened
A run is `running`, `completed`, `stopped`, `terminated`, `relay_failed`, or after a crash or a disk failure,
`interrupted`. Each step that has ended has `burned_ms`, give or take `margin_ms` for the time that the relay took
to answer. If the service can't know, the step has `at_least_ms` instead. The log has an `exposure` line with the
same numbers. A layered run's `areas` add them up, taking it that your card stayed in place. A step that completed
but missed its time by over 50 ms and over 5% is marked `mistimed`, and so is its run, which goes on.

After a crash, or a command that the relay didn't confirm, **the lamp may be on.** The service then sends "off"
every second, and refuses runs and the focus light with 409 `lamp_in_doubt` for at least 30 s. A request for the
focus light gets 502 `relay_failed` if its own command wasn't confirmed. That brings the same refusals, unless it
was an "off" for a dark lamp that couldn't connect.

## Shut it down
Press Ctrl-C, or send SIGTERM. While the lamp may be burning, the service repeats "off" until one is confirmed,
and gives up after 7 to 10 s. A second signal doesn't hurry it. **If it exits with 1, look at the lamp.** Closing
its terminal doesn't end it, and Ctrl-Z does nothing. To end it without a terminal, run
`kill $(lsof -t -i TCP:8080 -s TCP:LISTEN)`.

## Limits
The relay can't switch itself off, so the lamp depends on the service. The service has only met fake relays,
and it doesn't count a real lamp's warm-up or afterglow.

**A dead or frozen service**
- After SIGKILL, a crash, a power cut or a rarer fatal signal, the lamp stays on until the service starts
  again, so run it under a supervisor. Even then, an invalid setting or a data file that was cut short can
  leave the lamp on.
- SIGSTOP, SIGTTIN, SIGTTOU or a debugger leaves the lamp as it is until the service is resumed.
- If the machine sleeps, the lamp burns on, and `burned_ms` leaves the sleep out. **Don't close a laptop's lid
  to hide its screen.**

**A slow or failing relay**
- No step and no focus light burns shorter than the relay's answer. Requests for the focus light take turns,
  so an "off" waits behind any "on" that came before it.
- While the relay is failing, `{"on":false}` doesn't show that the lamp is dark.
- If the relay isn't back within 6 s of a shutdown's signal, or acts on a late "on" after the exit, the lamp
  stays on until the service starts again.

**A slow disk**
- After a relay's outage of over 3 s, slow syncs delay the next "off", even for a stop. With syncs of 4 s, a
  burn was 12 s in place of 5.
- Saving a plan while the lamp is lit can freeze the service, which delays a step's end, a stop or a shutdown.
  That happens if the write hangs, as on a dead network mount. It also happens for up to eight syncs when the
  data's files are rewritten, at most once in about 4 MB of saves, which asking for a run can set off too.
- `POST /focus` during a run's last save waits, and then lights the lamp.
- A shutdown's saves come after it gives up on the relay. With syncs of 2 s, the exit took 13 s.

**Other starts.** Give each relay one `DATA`, one `HOST` and one `PORT`. In these cases, another start's "off"
can cut your step short **while its record says that it had its whole time.**
- A start has other data, and is on another host or port.
- A start has other data which says that the lamp may be on, even if its port is taken.
- A start with other data, or none, had the port less than 30 s ago, and the relay acts on its "off" late.
- After a crash with the lamp dark, a start that's terminated before it has saved the doubt exits with 0, and
  the next start skips the 30 s. An old "off" then cut a step of 5000 ms to 2662, while its record said
  `completed`, with 4999.

**The log**
- If the log goes to a terminal, closing that loses the rest of it, and a terminal that's paused through the
  exit loses its last lines. Every exposure is still saved. To keep the log, start with `2>> timer.log`.

## What's proved, and what's only tested
**Plans**
- Each area's total is proved to be base × 2^offset to the nearest millisecond, in whatever order the offsets
  came, and the steps that light it add up to exactly that. Which areas a layered step lights is only tested.
- A print has the base and then one area for each region. It's refused exactly when it has over 200 offsets, a
  total that isn't from 1 ms to a day, or layered dodges that don't fit. Which error you get is only tested.
- A layered plan's steps are worked out in the order shown above. That they're saved, shown and logged so, with
  the right names, is only tested.
- A strip has the patches that you asked for. If it goes up from 18 ms or more to a day or less, it's accepted and
  its totals strictly increase. Any other strip is checked on every call, and refused if they don't increase.

**Runs.** These proofs are about a step's own commands, and don't show that nothing else switches the lamp.
- The steps are exposed in order, at most once, and never after one that didn't complete. A run is only judged
  `completed` if every step was.
- A step sends "on" once and then, short of a crash, "off", which the relay confirmed unless the step reports a
  failure. It doesn't send "off" early unless "on" failed or it was cut short. That it isn't late is only tested.
- The true burn is within `margin_ms` of `burned_ms`, if the relay switched between each command and its answer.
  Those numbers are passed unchanged to the log and the data, and a step shows the ones that are stored.
- A step and its run are shown as `mistimed` exactly by the rule above. If each step's record is true, so is the
  light that's shown for each area of a layered run.

**The focus light and failures**
- The focus light sends "on" at most once and then, short of a crash, "off", with no save between them. It tries
  to save that it's on first, and stays dark if that ends past the request's deadline. Its saves change no plan or run.
- Your "on", and the "off" that ends it, only succeed once the relay has confirmed them. Each wait is set to end at
  the time that you last asked for. That the lamp then goes out on time is only tested.
- A recovery only ends the doubt after an "off" that the relay confirmed. Its 30 s are only tested.
- Once a shutdown is repeating "off", it doesn't give up for 7 s from the signal, and sets no wait that runs to
  10 s. That it begins whenever the lamp may be burning is only tested.
- The data's timed rewrites are asked to pause before the lamp is lit. That they then stay away is only tested.

**The stored data.** These proofs rely on the library that stores it. They don't cover what was saved before a rule
was added, or show that the data matches the real lamp.
- A saved plan's areas and steps match its base and offsets, and it only ever changes by gaining offsets.
- A run starts with its plan's steps, and only while the data shows no run, focus light or doubt. The focus light
  doesn't start during a run or doubt, and a run that ends as `relay_failed` leaves the lamp in doubt.
- No change removes a run, alters a recorded exposure or edits a run that has ended. That a run has no more
  exposures than steps, and that only one is under way, rests on checks at run time.

**Everything else is only tested.** That includes reading requests, sending replies and the relay's commands,
writing the log and the data, pauses, stops, signals, exit codes, restarts, and that a refused request gets no
light. The scenes in src/*.tests run the service on a simulated network, disk and clock, with crashes and
failures, and test/darkroom.py runs the built program in real time. `stet prove` checks the proofs, and
`stet test --scripts` runs the tests. NOTES.md has the rules in full.
