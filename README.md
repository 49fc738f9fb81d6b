# F-stop enlarger timer

An HTTP service that times darkroom exposures in stops. It plans test strips, burns and dodges,
switches the enlarger's lamp through a networked relay, and records how much light each step got.
On SIGTERM or Ctrl-C it switches the lamp off, and logs how long the cut-short step burned.

Each area of the sheet (a patch, a region or the base) gets base × 2^offset of light, in one of two ways.
- **A layered plan builds that up.** You expose the whole sheet, dodge during the base and burn on top
  of it, or cover a strip's patches one by one. See [Working in layers](#working-in-layers).
- **In any other plan, the lamp burns for each area's whole time,** so mask everything but that step's
  region or patch. A burn isn't added on top of the base.

No step can be shorter than the time that the relay takes to answer, so look for `mistimed` (below) if
your steps are very short.

## Running it

    stet build
    RELAY_URL=http://127.0.0.1:9000 tmp/main

The relay has to take `PUT /lamp` with `{"on":true}` or `{"on":false}`, and answer with a 2xx once
it has switched. The service listens on `HOST` and `PORT` (127.0.0.1:8080), keeps its data in the
folder `DATA` (data/), and logs JSON lines to standard error. There's no sign-in, so anyone who can
reach it can light the lamp.

    # Five patches, a third of a stop apart: 7937, 10000, 12599, 15874 and 20000 ms.
    curl 127.0.0.1:8080/strips --json '{"base_ms":10000,"first":"-1/3","interval":"1/3","patches":5}'

    # A print with a burn. Set PLAN to the id in the reply, and then add a dodge.
    curl 127.0.0.1:8080/prints --json '{"base_ms":12599,"offsets":[{"region":"sky","stops":"2/3"}]}'
    curl 127.0.0.1:8080/plans/$PLAN/offsets --json '{"region":"face","stops":"-1/6"}'

    # Expose it, and see what happened.
    curl 127.0.0.1:8080/runs --json '{"plan":"'$PLAN'","pause_ms":3000}'
    curl '127.0.0.1:8080/runs?limit=1'

| Route | What it does |
|-|-|
| `POST /strips`, `POST /prints` | Saves a plan. `first` is 0, `offsets` is empty and `layered` is false unless you give them |
| `POST /plans/:id/offsets` | Adds a burn or a dodge to a print. A region's offsets add up to one total |
| `POST /runs` | Starts exposing a plan, with `pause_ms` (5000) of dark between its steps |
| `POST /runs/:id/stop` | Cuts a run short at once, even if nothing can be saved |
| `POST /focus`, `POST /focus/off` | Switches the focus light on for `ms` (120000), or off |
| `GET /focus` | Says whether the focus light is on |
| `GET /plans/:id`, `GET /runs/:id` | Shows one |
| `GET /plans`, `GET /runs` | Lists them, newest first. Pass `limit`, and a page's `next` as `from` |
| `GET /healthz` | Says whether the service is up |

A run is `running`, `completed`, `stopped`, `terminated`, `relay_failed`, or after a crash or a disk
failure, `interrupted`. Each step that has ended has `burned_ms`, give or take `margin_ms` for the
time that the relay took to answer. If the service can't know, the step has `at_least_ms` instead.
The log has the same numbers:

    {"time":"…","level":"warn","msg":"exposure","run":"…","name":"sky","status":"cut_short","step":2,"planned_ms":20000,"burned_ms":4321,"margin_ms":2}

A `completed` step has `"mistimed":true` if its `burned_ms` misses its planned time, either way, by
more than 50 ms and also by more than 5%. So does its run, which goes on and keeps its status.
`margin_ms` plays no part. The step's line in the log is then a `warn`, with `"mistimed":"true"`.

## Focusing before you print
With no paper on the easel, switch the lamp on to frame and focus. That makes no plan, no run and no
`exposure` line in the log.

    curl 127.0.0.1:8080/focus --json '{}'              # {"on":true}, for two minutes
    curl 127.0.0.1:8080/focus --json '{"ms":300000}'   # Five minutes from now instead, with no blink
    curl -X POST 127.0.0.1:8080/focus/off              # {"on":false}

    # Now lay your paper on the easel, and expose it.
    curl 127.0.0.1:8080/runs --json '{"plan":"'$PLAN'"}'

The light goes out by itself, so that its heat doesn't buckle your negative. `ms` is from 1 to 600000,
and the latest that you asked for replaces the one before, even if it's shorter.

**Focusing and a run never overlap.** Each is refused with 409 `busy` during the other, even in a run's
pauses. `POST /focus/off` doesn't touch a run's lamp, so use `POST /runs/:id/stop` for that.

If the relay doesn't confirm a switch, you get 502 `relay_failed`, and **the lamp may be on.** As after a
failed run or a crash, the service then keeps sending "off", and refuses runs and the focus light with 409
`lamp_in_doubt` for at least 30 s. The exception is an "off" for a dark lamp that couldn't connect, which
brings no refusals. A run that was accepted during that switch is `interrupted`, with no
light. The focus light is also refused if the disk can't save that it's on, since a restart needs that to
put it out, or if that takes over 30 s. Once you've had an error, no "on" is sent for that request.

## Working in layers
Add `"layered":true` to a new strip or print, and it stays layered for life. Its `areas` have each one's
total light in `ms`. Its `steps` say what to do, each with an `action`, a `name` and the `ms` that the
lamp burns. Move your card in the pause between two steps.

**A strip.** This one's patches get 10000, 11225, 12599, 14142 and 15874 ms.

    curl 127.0.0.1:8080/strips --json '{"layered":true,"base_ms":10000,"interval":"1/6","patches":5}'

| Step | ms | What you do |
|-|-:|-|
| `expose` sheet | 10000 | Leave the whole strip uncovered |
| `cover` patch 1 | 1225 | Lay a card over the first patch |
| `cover` patch 2 | 1374 | Slide it on, so that it covers the first two |
| `cover` patch 3 | 1543 | Cover the first three |
| `cover` patch 4 | 1732 | Cover all but the last |

**A print.** Here the sky gets 15119 ms and the face 9524. The area "base", which is all that's outside
the regions, gets 12000. Regions mustn't overlap.

    curl 127.0.0.1:8080/prints --json '{"layered":true,"base_ms":12000,"offsets":[
      {"region":"sky","stops":"+1/3"},{"region":"face","stops":"-1/3"}]}'

| Step | ms | What you do |
|-|-:|-|
| `expose` sheet | 9524 | Leave the whole sheet uncovered. This is the base, less all the dodges |
| `dodge` face | 2476 | Hold back the face, and nothing else |
| `burn` sky | 3119 | Hold back everything but the sky |

Dodges come before burns, each in the order that their regions were first named. A step of 0 ms is left
out, so a region whose total is the base has none, and if the dodges take the whole base, there's no
`expose`. Adding an offset works the steps out afresh. You hold back one region at a time, so if the
dodges add up to more than the base, the print or the offset is refused with 422 `dodges_too_long`.

**Running one** works as it does for any plan, and each step's line in the log also has its `action`.
The run's `areas` show the light that each has had so far, from the ended steps that lit it:

    {"name":"face","stops":"-1/3","ms":9524,"burned_ms":9525,"margin_ms":2}

Those are the sums of the steps' own numbers, and a step that's still `lit` isn't counted yet. If one of
those steps has `at_least_ms`, the area has only that, which is the least that they can add up to. This
takes it that your card stayed in place for as long as the lamp burned.

Once a layered plan is saved, a release from before layers won't start on that data.

## Ending it
Press Ctrl-C, or send SIGTERM. Doing so again doesn't hurry it, since it may still be waiting for the
relay. While the lamp may be burning, it keeps sending "off" until one is confirmed, for at least 7 s and
less than 10 s. **If it exits with 1, look at the lamp.**

**The service outlives its terminal,** so closing that doesn't end it or stop a run, and nor does
SIGHUP. To end it then, find the process that has its port and send that SIGTERM:

    kill $(lsof -t -i TCP:8080 -s TCP:LISTEN)

A log that went to the terminal is lost from then on, but every exposure is still saved. To see how
long a cut-short step burned, start the service again and read `GET /runs?limit=1`. To keep the log
too, start it with `2>> timer.log`.

Ctrl-Z, SIGUSR1, SIGUSR2 and SIGALRM do nothing.

**After any crash, you wait 30 s to print,** even if the lamp was dark, since an old "off" may still be on its
way to the relay. That includes SIGKILL and a power cut. Meanwhile the service sends "off" every second, and
refuses runs and the focus light with 409 `lamp_in_doubt`. It knows a crash by the file `running` in `DATA`,
which a clean exit removes. After exit code 0, you can print at once.

## Limits
The relay can't switch itself off, so the lamp depends on the service. The service has only met fake relays,
and it doesn't count a real lamp's warm-up or afterglow.

**A dead or frozen service**
- After SIGKILL, a crash, a power cut or a rarer fatal signal, the lamp stays on until the service starts
  again, so run it under a supervisor. Even then, an invalid setting or a data file that was cut short can
  leave the lamp on.
- SIGSTOP, SIGTTIN, SIGTTOU or a debugger leaves the lamp as it is until the service is resumed.
- If the machine sleeps, the lamp burns on, and `burned_ms` leaves the sleep out. **Don't close a laptop's lid
  to hide its screen.**

**A slow or failing relay**
- No step and no focus light burns shorter than the relay's answer. Requests for the focus light take turns,
  so an "off" waits behind any "on" that came before it.
- While the relay is failing, `{"on":false}` doesn't show that the lamp is dark.
- If the relay isn't back within 6 s of a shutdown's signal, or acts on a late "on" after the exit, the lamp
  stays on until the service starts again.

**A slow disk**
- After a relay's outage of over 3 s, slow syncs delay the next "off", even for a stop. With syncs of 4 s, a
  burn was 12 s in place of 5.
- Saving a plan while the lamp is lit can freeze the service, which delays a step's end, a stop or a shutdown.
  That happens if the write hangs, as on a dead network mount. It also happens for up to eight syncs when the
  data's files are rewritten, at most once in about 4 MB of saves, which asking for a run can set off too.
- `POST /focus` during a run's last save waits, and then lights the lamp.
- A shutdown's saves come after it gives up on the relay. With syncs of 2 s, the exit took 13 s.

**Other starts.** Give each relay one `DATA`, one `HOST` and one `PORT`. In these cases, another start's "off"
can cut your step short **while its record says that it had its whole time.**
- A start has other data, and is on another host or port.
- A start has other data which says that the lamp may be on, even if its port is taken.
- A start with other data, or none, had the port less than 30 s ago, and the relay acts on its "off" late.
- After a crash with the lamp dark, a start that's terminated before it has saved the doubt exits with 0, and
  the next start skips the 30 s. An old "off" then cut a step of 5000 ms to 2662, while its record said
  `completed`, with 4999.

**The log**
- If the log goes to a terminal, closing that loses the rest of it, and a terminal that's paused through the
  exit loses its last lines. Every exposure is still saved. To keep the log, start with `2>> timer.log`.

## What's proved
**Plans**
- Each area's total is base × 2^offset, to the nearest millisecond. A region's offset is the sum of
  all that were added to it, and no order of adding them gives it another total.
- The steps that light an area add up to exactly that total. Without layers, it has one step of its own.
  These proofs take it as given which areas an `expose`, `cover`, `dodge` or `burn` lights. That's only tested.
- A print has the base, and then one area for each region, in the order they were first named. It's
  refused exactly when it has over 200 offsets, or a total that isn't from 1 ms to a day, or is layered
  and has dodges that add up to more than its base. Which error you get is only tested.
- A layered print's steps are worked out as at most one `expose`, then its dodges and then its burns.
  Each dodge or burn lasts its region's difference from the base. A layered strip's are an `expose`, and
  then a `cover` for each patch but the last. It's only tested that the saved plan keeps that order, and
  that each step is shown and logged with the right action and name.
- A strip has the patches that were asked for, at the offsets that were asked for. If it goes up,
  from a first patch of 18 ms or more to a last of a day or less, its totals strictly increase and it's
  accepted, layered or not. Any other strip is checked on every call, and refused if they don't increase.

**A run's light.** These are about the commands that a step itself sends. They don't prove that nothing
else switches the lamp meanwhile, such as `POST /focus/off` or a command that reaches the relay late.
- A run's steps are exposed in order and at most once, each is timed by its own length, and none
  follows one that didn't complete. The run is only judged `completed` if every step was.
- A step sends "on" once and then "off", unless the service crashes in between. Unless it reports that
  the relay failed, the relay confirmed that "off".
- A step doesn't send "off" until its time has passed on the service's clock, counting from just before
  it sent "on", unless "on" failed or the step was cut short. It only sleeps for the time that's left, but
  that it wakes promptly is only tested. It also waits for the answer to "on", so a slow relay can make
  it last longer.
- The true burn is within `margin_ms` of `burned_ms`, if the relay switched between each command and
  its answer. The margin is at most 1.5 ms more than the average wait for the answers.
- What was measured for a step is passed unchanged to the log and then to the stored data, and the step
  shows the light that's stored for it.
- A step is marked `mistimed` exactly when it completed and missed its time by over 50 ms and over 5%,
  and a run exactly when one of its steps is.
- In a layered run, if each step's record is true, so is the light that's shown for each area, as the sum
  of just the steps that lit it. It's `at_least_ms` exactly when one of those steps has that.
- Recovery from a crash or a failure only ends `lamp_in_doubt` after an "off" that the relay confirmed.
  It's only tested that it waits 30 s first, and that nothing else ends the doubt.

For all of these, the last stage is only tested: writing the log's line and its warning, saving the
light and the run's status, saving again after a disk failure, and sending the reply.

**The focus light**
- Each time that it's lit, "on" is sent once and then "off", unless the service crashes in between. It
  saves nothing between those two.
- It goes out when you switch it off or when its latest time is up, but only part of that is proved. Each
  wait for your next request is set to end at the time that you last asked for, and there's no more waiting
  for requests once your "off" is received. **That the lamp then goes out on time is only tested.**
- It tries to save that it's on before it's lit. That a failed save keeps it dark is only tested.
- It only sends "on" if, after that save, the clock is short of the request's deadline. That the request isn't
  refused before that deadline, or during the "on", is only tested.
- Your "on", and the "off" that ends it, only succeed once the relay has confirmed them. Any other "off",
  such as a second try after a 502, is only tested.
- As it ends, it's only saved as safely out if the relay confirmed every command.
- Its own saves change no plan and no run. That it logs no `exposure` is only tested.

**Shutdowns and slow disks**
- Once a shutdown starts repeating "off", it doesn't give up until 7 s after it noticed the signal, and sets no
  wait for the relay that runs to 10 s. That it does start whenever the lamp may be burning is only tested.
- A run and the focus light ask for the data's upkeep to be paused before they light the lamp, and don't resume
  it while it's lit. That this keeps a rewrite away from the lamp is only tested.

**The stored data.** Nothing that the service does can break these rules. The proofs rely on the library
that stores the data, which also checks the rules at every change. What was saved before a rule was added
isn't checked again.
- A saved print has just the areas that its base and offsets call for. A saved strip's totals match its
  patches' offsets, and increase. A layered plan's steps add up to each area's total.
- No plan is removed or changed, except that a print gains offsets, and it stays layered or not.
- A run starts with its plan's steps and areas, and keeps them.
- Neither a run nor focusing starts while the data says that a run is under way or the lamp is in doubt.
  Nor does a run while it says that the focus light is on. A run that ends as `relay_failed` leaves the lamp
  in doubt. That the data matches the real lamp isn't proved.
- A run has no more exposures than steps. This rests on checks at run time, that a step is the run's
  next before its lamp is lit, and that it has begun before it's recorded.
- No change removes a run, alters a recorded exposure, or edits a run that has ended.

## What's only tested, or checked at run time
- The store checks at every change that only one run is under way.
- It's only tested that requests and their offsets are read correctly and reach the planner, that a
  good plan or run is then saved, and that a strip under 18 ms is accepted if its times increase. A
  generated scene follows prints from the request to the relay, and another does so for layered ones.
- It's only tested that a layered run's areas match what the relay did. A scene draws when and how it
  ends: by a stop, SIGTERM, a crash, or a failure of the relay or the disk.
- It's only tested that a plan and a run that were saved before layers are shown as they were.
- It's only tested that "on" and "off" are the right HTTP requests, and that just a 2xx confirms one.
- It's only tested that the timer takes up each new run and never resumes an old one, that pauses
  last as long as they should, that SIGTERM and a stop cut a step short, and that the log and the
  record match what the relay did. A simulation adds crashes, power cuts, disk faults, jumps of the
  date and lost or late commands, and test/darkroom.py runs the built program in real time.
- It's only tested that a stop doesn't wait for a sync, and ends no other run. A scene draws when it
  comes and what the disk is doing, and test/darkroom.py stops a service that can write no file.
- It's only tested that requests for the focus light are read correctly and reach the timer, that one is
  refused at once in a run, and that `GET /focus` is right. Scenes draw any mix of requests, alone, around a
  run and around SIGTERM, and a simulation adds crashes and failures of the relay and the disk.
- It's only tested that hang-ups, Ctrl-Z, SIGUSR1, SIGUSR2 and SIGALRM change nothing. Scenes send any
  mix of them around a SIGTERM or Ctrl-C at any point in a run. test/darkroom.py sends real ones, which
  is the only test that Ctrl-Z suspends nothing, and closes a real terminal and a real pipe.
- It's only tested that the lamp is off after a start that ends early, that a run which is asked for
  just at SIGTERM ends cleanly, and that a second Ctrl-C changes nothing.
- It's only tested that a second start leaves the lamp alone, that any crash leaves it in doubt, that a clean
  exit doesn't, and that a refused run gets no light. Scenes draw the mistaken settings, how a start ends, how
  late its "off" is, and what the disk is doing.
