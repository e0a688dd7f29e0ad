# Notes

## Open questions
None.

## Rules that must always hold
1. The fast unpacker gives me the same samples and timestamps as the plain one, and rejects the same frames.
2. My timestamps rise strictly through a session, however often the counter wraps, and always match the hub's counter.
3. A frame gives me exactly as many samples as its header declares, with the values that were packed.
4. A frame whose bits run short, or whose padding isn't zero, gives me nothing and doesn't move the clock. Any other intact frame is accepted.
5. Damage never crashes the tool. Bytes that aren't part of an intact frame are always reported, and never cost me an intact frame, unless it overlaps the one before.
6. I'm never shown timings for a session on which the two unpackers disagree.
7. Exit code 0 or 1 means that I have all of the output.
8. Every frame that's timed has a sample, and the number timed is the number of accepted frames with samples, up to 1,000.
9. Two different finite values of a sensor never print the same, and -0 differs from 0.

## Other rules
- Each file is a session of its own, and its clock starts again. An empty file is a clean session.
- A frame that declares no samples is empty, whatever padding it has. It's compared and accepted like any other, but isn't timed. Its reading still moves the clock, so a hub that's quiet for a turn or more has to send empty frames, less than a turn apart, or those turns go uncounted.
- After bytes that aren't an intact frame, reading resumes at the next marker, and all that was skipped counts as one rejection.
- Frames never share a byte. Where two would, as when a frame ends in `H` and loses just that byte, the earlier one keeps it, and what's left of the later one is reported as damage.
- Values are printed as they were recorded, with no scaling. A 16-bit float has just enough digits to read back exactly as a 32-bit one, as in `0.099975586` or `5.9604645e-8`, and -0 prints as `-0`. One that isn't finite is a sample like any other, and prints as `NaN`, `Infinity` or `-Infinity`. A disagreement's message shows values just as the CSV does.
- A file is read as far as the size that it had when it was opened. A pipe is read about 32 KB at a time, so rows from a live hub come late, and Ctrl-C drops those that are waiting.
- With several sessions, `bench` carries on after one that fails, and exits with the highest code. It gives up on a session at its first disagreement, and reports no damage beyond it.
- `generate` replaces its output file, whole or not at all. If it's interrupted, a hidden `.saving~` file is left beside that one, until the next `generate` to the same name.
- Closing the pipe on its standard output ends any command with 141.
