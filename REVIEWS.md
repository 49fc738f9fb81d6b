# Reviews

## 2027-01-07, of 9a3ddab
I ran the built program against a fake relay on a real socket, and slowed its disk with
`strace -f -e inject=fsync,fdatasync:delay_enter=…`. Times are in ms.

**What I tried, and found right**
- 3,000 drawn prints and strips, layered or not, against 60-digit arithmetic. Odd offsets and names,
  paging after a crash, repeats under an idempotency key, and 20 offsets added at once.
- Two dozen bodies for `POST /focus`, asking again, and the full 600000 ms in real time.
- Six callers mixing runs, "on" and "off" for 30 s, which made 324 runs with no overlap.
- A relay that's slow, down or failing, a disk that takes no writes, a log that nobody reads, SIGTERM
  in a layered step, SIGKILL while focusing, and writes from another site's page.

### Bugs, worst first
**1. After a crash, an "off" that's still on its way cuts a step short, and the record hides it.**
- Input: save a print with a base of 5000. With the lamp off, send `POST /focus/off`, and have the relay
  take 3000 to act on that one command. SIGKILL the service at 300, start it again, and run the print.
  The same happens with SIGTERM between runs in place of `POST /focus/off`.
- Right: the run is refused with `lamp_in_doubt`, as it is without the crash, or else its record is
  true. Rule 5 says that the record tells how much light the paper really got.
- It did: 202. The relay saw on at 309 and off at 3001, so the paper got **2692**. The record and the log
  say `completed`, with **`burned_ms` 5002 and `margin_ms` 2**, and no `mistimed` or warning.

**2. A focus light that was refused comes on later, even after I've switched it off.**
- Input: one sync takes 35 s, while writes and other requests go on working. Send `POST /focus` with
  `{"ms":20000}` at 0, and `POST /focus/off` at 1000.
- Right: the lamp stays dark, or burns just until the relay has answered. Rule 16 says that my "off" puts
  it out and that no disk delays that, short of one that hangs in a write. NOTES.md promises this for an
  "off" that comes while a slow disk is saving an "on".
- It did: both got 503 `unavailable`, at 30004 and 31006, and `GET /focus` then said `{"on":false}`.
  **The lamp came on at 35005 and burned for the whole 20000,** when paper could be on the easel. Without
  the "off", the refused request lights it just the same.

**3. Near a run's end, a request for the focus light is queued, and then lights the lamp.**
- Input: each sync takes 100 ms, as on a slow card. Run a print with a base of 200. About 420 after the
  202, when `GET /runs/:id` still says `running`, send `POST /focus`.
- Right: 409 `busy`. NOTES.md says that it's "refused, and not queued, while a run is under way".
- It did: 200, and the lamp came on 190 later, 300 after the print's own light ended. With syncs of 1500
  it came on 2800 after the request. The same happens at the end of a run that was stopped.

**4. README.md promises a lockout that doesn't always come.** This one is minor.
- Input: with the focus light off and the relay refusing connections, send `POST /focus/off`. Bring the
  relay back, and start a run.
- Right: README.md says that after a 502 the service keeps sending "off", and refuses runs for at least
  30 s. NOTES.md only promises that if the "off" may yet arrive, so it may be README.md that's wrong.
- It did: 502, and then 202 for the run at once.

### For the owner to decide
Each of these looks deliberate or is a known gap, but could spoil a sheet or a negative.
- **Should `GET /focus` say `{"on":false}` when the lamp may be on?** It did with the lamp burning, both
  after an "on" that was answered too late and after a crash, while the relay was failing "off".
- **Should an "off" cancel the "on"s that are waiting ahead of it?** With a relay that takes 1500, I sent
  on, off, on, off, on, off within 500. The lamp lit three times, and last went out at 9016. On a slow
  disk, an "on" that I had already switched off still flashed the lamp.
- **Is it all right that a slow relay changes the focus light?** With 1500 to answer, `{"ms":200}` burned for
  1502. With 1500 to switch, asking again in the last 1500 of a burn made it go dark for 1502, though
  `GET /focus` had just said that it was on.
- **Can the relay be given a time limit of its own?** A focus of 500 burned until the service was resumed
  after SIGSTOP, or restarted after SIGKILL. One of 2000 burned for 6708 when a plan's write hung for
  6000. I couldn't try a machine that sleeps.
- **Should every start send "off"?** I killed the service while focusing, and cut its data file in half.
  It started with 15 of 50 plans and just a warning in the log, and left the lamp on. After a clean
  shutdown, the same damage is refused with exit code 4.
