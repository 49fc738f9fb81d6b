# Notes

## Open questions about the spec
None.

## Rules that must always hold
1. An area is a patch of a strip, a region of a print, or the base, which is the rest of the print.
   The planned times of the steps that light it add up to exactly my base time multiplied by two to the
   power of its offset, to the nearest millisecond. Unless the plan is layered, that's one step, with
   the rest of the sheet masked. A step that misses its time is marked (rule 14).
2. The order in which I added offsets never changes an area's total.
3. Each patch of my test strip, layered or not, has a longer planned total than the one before. A step
   that misses its time is marked (rule 14).
4. The lamp is never left on, by a run or by the focus light. When the service is terminated, the lamp
   is off before it exits, so long as the relay works again within 6 s of the signal.
5. The log and the run's record tell me how much light the paper really got, even for a step that
   was cut short. "Exactly" means `burned_ms` with its `margin_ms`, or `at_least_ms` where the
   service can't know.
6. My paper gets no light that I didn't ask for: one run at a time, its steps in order, each at most
   once, and nothing starts again by itself after a restart. Focusing and a run never overlap, even in
   a pause, and switching the focus light off never touches a run's lamp.
7. Once an exposure is recorded, it's never changed or lost.
8. Losing my terminal never leaves the lamp on, or changes the light that my paper gets. No hang-up
   ends the service, disturbs a run, or changes what SIGTERM and Ctrl-C do. If the log can't be
   written, the lamp is still switched on time and the run's record is still saved.
9. The relay takes `PUT /lamp` with `{"on":true}` or `{"on":false}`, and a 2xx means that the lamp
   has switched.
10. A good plan is never refused, even while the lamp is lit. A layered print that's within the limits
    below is refused exactly when its dodges' times add up to more than its base. A print has an area
    for the base and for each region, and a saved plan's areas and steps always match its offsets. A
    plan is layered, or not, for life.
11. A run's steps and areas are the ones that its plan had when it started, and it never has more
    exposures than steps.
12. Ctrl-Z, SIGUSR1, SIGUSR2 and SIGALRM never leave the lamp on, or change the light that my paper
    gets. They don't suspend or end the service, or change what SIGTERM and Ctrl-C do.
13. My stop puts the lamp out at once, even if the disk is full, failing or slow to sync, and no later
    step starts. It only ever stops the run that I named. That holds however long the service has been
    up, and for a step's end too. The one limit is a plan that's saved while the lamp is lit, if the disk
    hangs in that write, or it has the store rewrite its files. README.md says when.
14. A `completed` step is marked `mistimed` exactly when its `burned_ms` differs from its planned time,
    either way, by over 50 ms and also by over 5%. Then so is its run, however old it is, and the step's
    line in the log is a warning. No other step or run is marked, and no area is.
15. However a layered run ends, the light that's shown for each area is true, and comes from just the
    steps that lit it.
16. The focus light goes out when I switch it off or when its latest time is up, whichever comes first.
    A shutdown puts it out sooner. No disk delays that, with the same limit as in rule 13.
17. Focusing leaves nothing among my plans and runs, and no `exposure` line in the log.
18. No "off" from another start of the service leaves a step's record untrue, within the limit that
    README.md gives for two copies that share a relay. After exit code 0, I can print at once.
19. A request that was refused never lights the lamp afterwards: once it has been answered with an error,
    no "on" is sent for it.

## Other rules that a user would notice
- An offset is text, such as "1", "+1/3" or "-5/6". It has to be a whole number of twelfths of a
  stop, from -30 to 30 stops.
- Half a millisecond rounds up. A plan is refused if an area would round to 0 ms or last over a day.
- A strip of several patches is refused if its interval doesn't go up, or if two would round to the
  same time, which only happens at 17 ms or less.
- A strip has up to 100 patches, and a print up to 200 offsets. A pause lasts up to an hour.
- A region's name has up to 100 characters. An offset is refused if it takes its region's time out of
  range, even if a later one would bring it back.
- A print's first area is named "base", so no region can be. Regions follow in the order they were
  first named, and their names are compared exactly. One whose offsets add up to 0 keeps its area, and
  unless the print is layered, its step.
- A layered plan's limits are on its areas, and those refusals come before `dodges_too_long`. A new
  print is judged on its final totals, but an added offset is refused if the dodges then don't fit,
  even if a later one would make room.
- A region may be named "sheet". Its step's `action` tells it from the `expose`.
- A page of very large plans or runs may end before its `limit`, and its `next` leads to the rest.
- A run keeps the steps that it started with, even if its plan gains an offset. A plan can be run
  any number of times. Plans and runs are never deleted.
- A run or the focus light is refused, and not queued, while a run is under way or the service is
  shutting down. A run that's accepted just as a shutdown begins is `terminated`, with no light.
- A run that's asked for while the focus light is on gets 409 `busy`, and the light stays on.
- The relay has 2 s to answer. Any command that it doesn't confirm ends the run or the focus light.
- After that, after a failed save during either, or after any crash, "off" is sent every second, and both
  are refused with `lamp_in_doubt`. That lasts until the relay confirms an "off" that's sent at least
  30 s after any command that could still be on its way. A restart begins the 30 s again.
- A start that can't listen is neither a crash nor a clean exit, so the next finds what it found. One that
  can't make the file `running` logs an error and goes on, and then its crash only counts if the data shows it.
- At shutdown "off" is sent even between runs. While the lamp may be burning, it's repeated until one is
  confirmed, whatever the disk is doing, and the service gives up from 7 s to 10 s after the signal. It
  exits with 1 if it leaves the lamp in doubt, as it does after any "off" that may yet arrive, or can't
  save that a run or the focus light ended.
- The lamp may be burning from when "on" is sent until the relay confirms an "off" that no "on" can
  follow. That includes a start whose data has a run under way, the focus light on or the lamp in doubt.
- If the data can't be opened, "off" is sent once, unless another copy of the service has the data, or
  something is listening on the host and port. If the data says that the lamp may be on, it's also sent
  if the service can't listen. A start with an invalid setting sends nothing, since it ends before it can
  tell whether another copy is using the lamp.
- A step or the focus light only starts once that's been saved, so that a restart knows to put it out.
- A stop gets 202 if the run's record still says `running`, and the record may take longer to change.
  One that comes after the last step's light leaves the run `completed`.
- A stop that has an `idempotency-key` acts as soon as any other, even if the key was used before. Its
  reply waits up to 4 s for the run to end, and then for the key to be saved.
- If a step's light can't be saved, the run ends as `interrupted`. The light is recorded once the disk
  works again, unless the service has ended by then.
- The focus light's time counts from when "on" is sent. Asking again while it's on sends the relay
  nothing. An `idempotency-key` is ignored.
- Requests for the focus light take turns. So an "off" that comes while a slow disk is saving an "on"
  waits for it, and the lamp then burns just until the relay has answered. Either gets 503 after
  30 s, except that an "on" has 3 s more if the light is saved as on by then.
- `POST /focus/off` during a run is 200, and sends the relay nothing. At any other time it sends "off",
  even if the focus light is off. If that may yet arrive late, the lamp is in doubt, and a run that was
  accepted meanwhile is `interrupted`, with no light.
- The reply to `POST /focus/off` waits to save that the light is out, so that a run can follow.
  It's 502 if the first "off" wasn't confirmed, even if a later one was.
- `GET /focus` says that it's on from a confirmed "on" until a confirmed "off", or a restart. A run's
  light doesn't count.
