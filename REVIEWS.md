# Reviews
Bugs 1, 2, 5 and 6 below are fixed, and 3, 4 and 7 are open. A shutdown now tries for longer, and the
owner has settled the other questions as built.

## 2027-01-07, of 9a3ddab
I ran the built program against a fake relay on a real socket, and slowed its disk with
`strace -f -e inject=fsync,fdatasync:delay_enter=…`. Times are in ms.

**What I tried, and found right**
- 3,000 drawn prints and strips, layered or not, against 60-digit arithmetic. Odd offsets and names,
  paging after a crash, repeats under an idempotency key, and 20 offsets added at once.
- Two dozen bodies for `POST /focus`, asking again, and the full 600000 ms in real time.
- Six callers mixing runs, "on" and "off" for 30 s, which made 324 runs with no overlap.
- A relay that's slow, down or failing, a disk that takes no writes, a log that nobody reads, SIGTERM
  in a layered step, SIGKILL while focusing, and writes from another site's page.

### Bugs, worst first
**1. After a crash, an "off" that's still on its way cuts a step short, and the record hides it.**
- Input: save a print with a base of 5000. With the lamp off, send `POST /focus/off`, and have the relay
  take 3000 to act on that one command. SIGKILL the service at 300, start it again, and run the print.
  The same happens with SIGTERM between runs in place of `POST /focus/off`.
- Right: the run is refused with `lamp_in_doubt`, as it is without the crash, or else its record is
  true. Rule 5 says that the record tells how much light the paper really got.
- It did: 202. The relay saw on at 309 and off at 3001, so the paper got **2692**. The record and the log
  say `completed`, with **`burned_ms` 5002 and `margin_ms` 2**, and no `mistimed` or warning.

**2. A focus light that was refused comes on later, even after I've switched it off.**
- Input: one sync takes 35 s, while writes and other requests go on working. Send `POST /focus` with
  `{"ms":20000}` at 0, and `POST /focus/off` at 1000.
- Right: the lamp stays dark, or burns just until the relay has answered. Rule 16 says that my "off" puts
  it out and that no disk delays that, short of one that hangs in a write. NOTES.md promises this for an
  "off" that comes while a slow disk is saving an "on".
- It did: both got 503 `unavailable`, at 30004 and 31006, and `GET /focus` then said `{"on":false}`.
  **The lamp came on at 35005 and burned for the whole 20000,** when paper could be on the easel. Without
  the "off", the refused request lights it just the same.

**3. Near a run's end, a request for the focus light is queued, and then lights the lamp.**
- Input: each sync takes 100 ms, as on a slow card. Run a print with a base of 200. About 420 after the
  202, when `GET /runs/:id` still says `running`, send `POST /focus`.
- Right: 409 `busy`. NOTES.md says that it's "refused, and not queued, while a run is under way".
- It did: 200, and the lamp came on 190 later, 300 after the print's own light ended. With syncs of 1500
  it came on 2800 after the request. The same happens at the end of a run that was stopped.

**4. README.md promises a lockout that doesn't always come.** This one is minor.
- Input: with the focus light off and the relay refusing connections, send `POST /focus/off`. Bring the
  relay back, and start a run.
- Right: README.md says that after a 502 the service keeps sending "off", and refuses runs for at least
  30 s. NOTES.md only promises that if the "off" may yet arrive, so it may be README.md that's wrong.
- It did: 502, and then 202 for the run at once.

### For the owner to decide
Each of these looks deliberate or is a known gap, but could spoil a sheet or a negative.
- **Should `GET /focus` say `{"on":false}` when the lamp may be on?** It did with the lamp burning, both
  after an "on" that was answered too late and after a crash, while the relay was failing "off".
- **Should an "off" cancel the "on"s that are waiting ahead of it?** With a relay that takes 1500, I sent
  on, off, on, off, on, off within 500. The lamp lit three times, and last went out at 9016. On a slow
  disk, an "on" that I had already switched off still flashed the lamp.
- **Is it all right that a slow relay changes the focus light?** With 1500 to answer, `{"ms":200}` burned for
  1502. With 1500 to switch, asking again in the last 1500 of a burn made it go dark for 1502, though
  `GET /focus` had just said that it was on.
- **Can the relay be given a time limit of its own?** A focus of 500 burned until the service was resumed
  after SIGSTOP, or restarted after SIGKILL. One of 2000 burned for 6708 when a plan's write hung for
  6000. I couldn't try a machine that sleeps.
- **Should every start send "off"?** I killed the service while focusing, and cut its data file in half.
  It started with 15 of 50 plans and just a warning in the log, and left the lamp on. After a clean
  shutdown, the same damage is refused with exit code 4.

## 2027-01-07, a second review, of 5ca058c
The code hasn't changed, so the four bugs above are still open. I used the same means, and looked where
that review didn't. Times are in ms.

**What I tried, and found right**
- 150 layered runs that SIGKILL, SIGTERM or Ctrl-C ended at a drawn moment. Each step's record matched the relay.
- An https relay, with signals to the whole process group, and with the TLS helper killed in mid-step.
  Eight shapes of the relay's reply, and a relay's URL with a path or a query.
- Stops and "off"s with odd keys and bodies, a repeat of a run's key after a crash, and another site's host name.
- A second SIGTERM, SIGQUIT, `STET_LINGER`, closed standard streams, and 800 stalled clients with 256 descriptors.
- 1,500 runs of the largest layered print, and then steps under the heaviest requests, which were at most 11 late.
- The data folder removed, moved or overwritten in mid-step, a second copy that reaches it through a
  link, and `POST /runs` with a sync that fails or takes 35 s.

### Bugs, worst first
**5. A second start that can't open its data cuts the first one's step short, and the record hides it.**
- Input: run a print with a base of 5000. At 1000, start the program again on the same port and relay,
  with a mistyped `DATA` and `DATA_THERE=1`, which the log advises. A `DATA` that names a file, or a folder
  that can't be made, does the same.
- Right: the step gets its 5000, as it does if the second start has the right `DATA` or a bad `PORT`, or
  else its record is true (rule 5). NOTES.md allows an "off" when the data can't be opened, but not a false record.
- It did: the second start sent "off" and exited, so the paper got **1002**. The record and the log say
  `completed`, with **`burned_ms` 5000 and `margin_ms` 2**. Neither copy's log says that the lamp was switched off early.

**6. With a disk that's slow to sync, the service freezes a minute after it starts, even with the lamp on.**
- Input: each sync takes 500, and no write hangs. Start the service, on new data or old, and have the lamp
  come on 57 s after the start. Save nothing while it's lit.
- Right: the lamp goes out on time, as it does for a step at 40 s, and at once for a stop or SIGTERM.
  Rules 13 and 16 say that a slow sync delays none of this, and README.md only warns of a write that hangs.
- It did: from 60 s to about 64.5 s, with one short break, nothing switched the lamp.
  - **A step of 5000 burned for 7489.** It's marked `mistimed`, but the sheet is spoiled.
  - A focus light of 5000 burned for 7491.
  - A stop, a `POST /focus/off` or a SIGTERM at 61.7 s each **left the lamp on for another 2800**.
  - With syncs of 2000 and SIGTERM at 60.5 s, the lamp stayed on for 3500, and the exit took 19.5 s.
- `strace -f` shows eight `fsync` calls on the main thread at 60 s, on a fast disk too. It shows such calls
  again once about 4 MB has been saved, though I didn't get those to fall in a step.
  `stet doc saved_state.Options` says that the store is also rewritten every 8 hours, which I didn't wait for.

**7. After a relay's short outage, a slow disk keeps the lamp on, and holds up my "off" or my stop.**
- Input: each sync takes 4000. Light the lamp for 1000, as the focus light or as a step, and have the relay
  answer 503 to every command until 4500. At 5000, send `POST /focus/off`, or stop the run.
- Right: the lamp is off at about 5000, as it is with a fast disk. NOTES.md says that "off" is sent every
  second after a failure, and rules 13 and 16 say that no slow sync delays a stop or the focus light's end.
- It did: the focus light burned until **8066**. The stop got 202 at once, and the step burned until
  **12066**. With syncs of 8000, the relay was sent nothing from 3972 to 20076, though it worked from 4500.

### For the owner to decide
- **Should a shutdown try for longer before it leaves the lamp on?** I sent SIGTERM in mid-step, with a relay
  that answered 503 for the next 4000. The service exited with 1 at 3167, and the lamp stayed on. NOTES.md
  allows it up to 10 s, which would have been enough.
- **Should `POST /focus/off` say `{"on":false}` while a run's "off" is failing?** It gave 200 with the lamp
  still burning, 800 after the step should have ended.
- **Should a start with an invalid setting try to put the lamp out?** After SIGKILL while focusing, a
  restart with a bad `PORT` exited with 2 and left it on, as NOTES.md says. Bug 5 is the risk of sending "off".
- **Is it all right that Ctrl-S loses the log?** With the terminal's output paused, SIGTERM put the lamp out
  on time and the exit code was 0, but no `exposure` line appeared, even after Ctrl-Q.
