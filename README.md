# F-stop enlarger timer

An HTTP service that times darkroom exposures in stops. It plans test strips, burns and dodges,
switches the enlarger's lamp through a networked relay, and records how much light each step got.
On SIGTERM or Ctrl-C it switches the lamp off, and logs how long the cut-short step burned.

**The lamp burns for each step's whole time, base × 2^offset,** so mask everything but that step's
region or patch. A burn isn't added on top of the base.

## Running it

    stet build
    RELAY_URL=http://127.0.0.1:9000 tmp/main

The relay has to take `PUT /lamp` with `{"on":true}` or `{"on":false}`, and answer with a 2xx once
it has switched. The service listens on `HOST` and `PORT` (127.0.0.1:8080), keeps its data in the
folder `DATA` (data/), and logs JSON lines to standard error. There's no sign-in, so anyone who can
reach it can light the lamp.

    # Five patches, a third of a stop apart: 7937, 10000, 12599, 15874 and 20000 ms.
    curl 127.0.0.1:8080/strips --json '{"base_ms":10000,"first":"-1/3","interval":"1/3","patches":5}'

    # A print with a burn. Set PLAN to the id in the reply, and then add a dodge.
    curl 127.0.0.1:8080/prints --json '{"base_ms":12599,"offsets":[{"region":"sky","stops":"2/3"}]}'
    curl 127.0.0.1:8080/plans/$PLAN/offsets --json '{"region":"face","stops":"-1/6"}'

    # Expose it, and see what happened.
    curl 127.0.0.1:8080/runs --json '{"plan":"'$PLAN'","pause_ms":3000}'
    curl '127.0.0.1:8080/runs?limit=1'

| Route | What it does |
|-|-|
| `POST /strips`, `POST /prints` | Saves a plan. `first` is 0 and `offsets` is empty unless you give them |
| `POST /plans/:id/offsets` | Adds a burn or a dodge to a print. A region's offsets add up to one step |
| `POST /runs` | Starts exposing a plan, with `pause_ms` (5000) of dark between its steps |
| `POST /runs/:id/stop` | Cuts a run short |
| `GET /plans/:id`, `GET /runs/:id` | Shows one |
| `GET /plans`, `GET /runs` | Lists them, newest first. Pass `limit`, and a page's `next` as `from` |
| `GET /healthz` | Says whether the service is up |

A run is `running`, `completed`, `stopped`, `terminated`, `relay_failed`, or after a crash or a disk
failure, `interrupted`. Each step that has ended has `burned_ms`, give or take `margin_ms` for the
time that the relay took to answer. If the service can't know, the step has `at_least_ms` instead.
The log has the same numbers:

    {"time":"…","level":"warn","msg":"exposure","run":"…","name":"sky","status":"cut_short","step":2,"planned_ms":20000,"burned_ms":4321,"margin_ms":2}

## Ending it
Press Ctrl-C, or send SIGTERM. **The service outlives its terminal,** so closing that doesn't end it
or stop a run, and nor does SIGHUP. To end it then, find the process that has its port and send that
SIGTERM:

    kill $(lsof -t -i TCP:8080 -s TCP:LISTEN)

A log that went to the terminal is lost from then on, but every exposure is still saved. To see how
long a cut-short step burned, start the service again and read `GET /runs?limit=1`. To keep the log
too, start it with `2>> timer.log`.

If the service is killed outright or loses power, nothing switches the lamp off until it starts
again, so run it under a supervisor that restarts it. Don't suspend it with Ctrl-Z during a run,
since the lamp stays as it is until the service is resumed.

## What's proved
- Each step's time in a plan is base × 2^offset, to the nearest millisecond. A region's offset is
  the sum of all that were added to it, and no order of adding them gives it another time.
- A strip has the patches that were asked for, at the offsets that were asked for. That its times
  strictly increase is checked on every call, and a strip is refused if they don't.
- An exposure sends "on" once and then "off", unless the service crashes in between. Unless it
  reports that the relay failed, the relay confirmed that "off".
- Given the times at which "on" and "off" were sent and answered, the true burn is within
  `margin_ms` of `burned_ms`, if the relay switched between each command and its answer. The margin
  is at most 1.5 ms more than the average wait for those answers. Taking the times is only tested.
- No change to the stored data removes a run, alters a recorded exposure, or edits a run that has
  ended. This relies on the store's library.

## What's only tested, or checked at run time
- The store checks at every change that only one run is under way.
- It's only tested that offsets are read and saved correctly, that good plans are accepted, and that
  the base and each region get a step.
- It's only tested that steps run in order and on time, that SIGTERM and a stop put the lamp out,
  and that the log and the record match what the relay did. A simulation adds crashes, power cuts,
  disk faults and lost or late commands, and test/darkroom.py runs the built program in real time.
- It's only tested that hang-ups change nothing. Scenes send any number of them around a SIGTERM or
  Ctrl-C at any point in a run, and test/darkroom.py closes a real terminal and a real pipe.
- It has only met fake relays. A real lamp's warm-up and afterglow aren't counted.
