# Notes

## Open questions about the spec
None.

## Rules that must always hold
A name in brackets points to the group of [limits in README.md](README.md#limits) that bears on the rule.

1. The planned times of the steps that light an area add up to exactly base × 2^offset, to the nearest
   millisecond, in whatever order I added the offsets. Each patch of a strip has a longer total than the last.
2. A good plan is never refused, even while the lamp is lit. A layered print that's otherwise good is
   refused exactly when its dodges add up to more than its base.
3. A saved plan's areas and steps always match its offsets, and it's layered, or not, for life. A run keeps
   the ones that its plan had when it started.
4. The lamp is never left on. When the service is terminated, the lamp is off before it exits, so long as
   the relay works again within 6 s of the signal. (A dead or frozen service. A slow or failing relay.)
5. The lamp goes out at once when I stop my run or switch the focus light off, and otherwise when the step's
   time or the focus light's latest time is up. That holds on a disk that's full, failing or slow, however
   long the service has been up. (A slow disk. A slow or failing relay.)
6. My paper gets no light that I didn't ask for. There's one run at a time, and its steps come in order, each
   at most once. No step follows a stop, nothing starts again by itself after a restart, and no "on" is sent
   for a request that has been answered with an error.
7. Focusing and a run never overlap, even in a pause. Switching the focus light off never touches a run's lamp,
   and a stop only ends the run that I named. Focusing leaves no plan, run or `exposure` line. (A slow disk.)
8. However a run ends, the log and its record tell me how much light each step really gave. A layered run's
   areas show the light of just the steps that lit them. "Exactly" means `burned_ms` with its `margin_ms`, or
   `at_least_ms` where the service can't know. No "off" from another start leaves a record untrue, and a
   recorded exposure is never changed or lost. (Other starts. A dead or frozen service. The log.)
9. A `completed` step is marked `mistimed` exactly when its `burned_ms` misses its planned time by over 50 ms
   and also by over 5%. Then so is its run, however old it is, and the step's line in the log is a warning.
   Nothing else is marked.
10. Losing my terminal or my log, a hang-up, Ctrl-Z, SIGUSR1, SIGUSR2 and SIGALRM never leave the lamp on, or
    change my paper's light or its record. They don't suspend or end the service, or change what SIGTERM and
    Ctrl-C do. (The log.)
11. After exit code 0, I can print at once. (Other starts.)

## Other rules that a user would notice
**Plans**
- An offset has to be a whole number of twelfths of a stop, from -30 to 30 stops.
- Half a millisecond rounds up. A plan is refused if an area would round to 0 ms or last over a day.
- A strip has up to 100 patches. One of several patches is refused if its interval doesn't go up, or if two
  would round to the same time, which only happens at 17 ms or less.
- A print has up to 200 offsets. Its first area is named "base", so no region can be. A region's name has 1 to
  100 characters, and is compared exactly. It may be "sheet", since a step's `action` tells it from the `expose`.
- Regions follow the base in the order that they were first named. One whose offsets add up to 0 keeps its
  area, and unless the print is layered, its step.
- A layered print's dodges come before its burns, each in the order of their regions. A step of 0 ms is left
  out, so if the dodges take the whole base, there's no `expose`.
- A new print is judged on its final totals. An added offset is refused if its region's time is then out of
  range, or the dodges don't fit, even if a later one would mend that. `dodges_too_long` is the last check.
- Plans and runs are never deleted, and a plan can be run any number of times. Once a layered plan is saved,
  a release from before layers won't start on that data.
- A page has 50 items unless `limit` asks for 1 to 200. A page of very large ones may end early, and its `next`
  leads to the rest.

**Runs**
- A pause lasts up to an hour.
- A run or the focus light is refused, and not queued, while a run is under way or the service is shutting
  down (A slow disk). A run that's accepted just as a shutdown begins is `terminated`, with no light.
- A step or the focus light only starts once that's been saved, so that a restart knows to put it out.
- A stop gets 202 if the run's record still says `running`, and the record may take longer to change. One that
  comes after the last step's light leaves the run `completed`.
- A stop that has an `idempotency-key` acts as soon as any other, even if the key was used before. Its reply
  waits up to 4 s for the run to end, and then for the key to be saved.
- If a step's light can't be saved, the run ends as `interrupted`. The light is recorded once the disk works
  again, unless the service has ended by then.
- A step's line in the log has its `action` if the run is layered, and `"mistimed":"true"` if it's marked.
- A step that's still `lit` isn't counted in its areas yet. If a step that lit an area has `at_least_ms`, the
  area has only that, which is the least that its steps can add up to.

**The focus light**
- Its time counts from when "on" is sent. Asking again while it's on sends the relay nothing. An
  `idempotency-key` is ignored.
- A request for it gets 503 after 30 s, except that an "on" has 3 s more if the light is saved as on by then.
- `POST /focus/off` during a run is 200, and sends the relay nothing. At any other time it sends "off", even if
  the focus light is off. Its reply waits to save that the light is out, so that a run can follow. It's 502 if
  the first "off" wasn't confirmed, even if a later one was.
- `GET /focus` says that it's on from a confirmed "on" until a confirmed "off", or a restart. A run's light
  doesn't count. (A slow or failing relay.)

**Doubt, starts and exits**
- The relay has 2 s to answer. Any command that it doesn't confirm ends the run or the focus light.
- The lamp is also in doubt after a failed save during either. Doubt lasts until the relay confirms an "off"
  that's sent at least 30 s after any command that could still be on its way. A restart begins the 30 s again.
- A run that was accepted during a switch that leaves the lamp in doubt is `interrupted`, with no light.
- At shutdown "off" is sent even between runs. It's only repeated while the lamp may be burning, which is from
  when "on" is sent until the relay confirms an "off" that no "on" can follow. That includes a start whose data
  has a run under way, the focus light on or the lamp in doubt.
- A shutdown exits with 1 if it leaves the lamp in doubt, as it does after any "off" that may yet arrive, or if
  it can't save that a run or the focus light ended. (Other starts.)
- A start knows a crash by the file `running` in `DATA`, which a clean exit removes. One that can't listen is
  neither a crash nor a clean exit, so the next finds what it found. One that can't make the file logs an error
  and goes on, and then its crash only counts if the data shows it.
- If the data can't be opened, "off" is sent once, unless another copy of the service has the data, or
  something is listening on the host and port. If the data says that the lamp may be on, it's also sent if the
  service can't listen. A start with an invalid setting sends nothing, since it can't tell whether another copy
  is using the lamp. (A dead or frozen service.)
- The data's timed rewrites, after a start and every 8 hours, wait until the enlarger has been idle for a
  minute. A lamp that I ask for during one comes on afterwards.
