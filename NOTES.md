# Notes

## Open questions about the spec
- **Is a step's time how long the lamp burns?** SPEC.md gives one formula for a step's time, so the
  lamp burns for all of it, and the printer masks everything but that step's region or patch. On a
  12 s base, a burn of +1 is a 24 s step and a dodge of -1 is a 6 s step. Many printers instead add
  a burn on top of the base (12 s more), hold a dodge back during it, and uncover a strip bit by
  bit. Working that way with these times would overexpose the paper.
- **What does the relay speak?** SPEC.md names no protocol. This service sends `PUT /lamp` with
  `{"on":true}` or `{"on":false}`, and takes a 2xx to mean that the lamp has switched.
- **How exact is "exactly"?** The service can't see the lamp. It only knows that the relay switched
  between a command and its answer, so each exposure has a margin beside its milliseconds.

## Rules that must always hold
1. A step lasts my base time multiplied by two to the power of its offset, to the nearest
   millisecond.
2. The order in which I added offsets never changes a step's time.
3. Each patch of my test strip gets more light than the one before.
4. The lamp is never left on. When the service is terminated, the lamp is off before it exits.
5. The log and the run's record tell me how much light the paper really got, even for a step that
   was cut short. If the service can't know, it says so.
6. My paper gets no light that I didn't ask for: one run at a time, its steps in order, each at most
   once, and nothing starts again by itself after a restart.
7. Once an exposure is recorded, it's never changed or lost.
