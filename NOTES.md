# Notes

## Open questions
- **Is this the hub's format?** SPEC.md calls it invented and gives no layout, so the one in README.md was made up here, sensors and widths included. It has a checksum, which SPEC.md doesn't ask for. Without one, a frame that lost its tail in mid-file could borrow the next frame's bytes and pass for whole.
- **What does a delta of 0 mean?** It's taken as one whole turn of the counter, 4,096 ticks, since timestamps must rise strictly and SPEC.md doesn't list it as a reason to reject a frame.
- **How much time passed in a rejected frame?** A 12-bit counter can't say. Later timestamps still rise and still match the counter, but may be early by whole turns: about 15 for each frame that's lost from a generated session. Curing that takes a wider counter in the header.
- **Should a missing or repeated frame be noticed?** Frames aren't numbered. So if a whole one is dropped or sent twice, or two sessions are joined in one file, nothing is reported, the exit code is 0, and later timestamps are off by whole turns. Noticing it takes a frame number, or that wider counter.
- **May two frames share a byte?** If a frame ends in `H` and loses just that byte, it takes the `H` of the next frame's marker. Its samples are right, but the next frame is rejected, though all of it is there. The very same bytes are left if that next frame loses its first byte, so one of the two is given up. Letting frames overlap would save both. One generated frame in 20,000 ended that way.

## Rules that must always hold
1. The fast unpacker gives me the same samples and timestamps as the plain one, and rejects the same frames.
2. My timestamps rise strictly through a session, however often the counter wraps, and always match the hub's counter.
3. A frame gives me exactly as many samples as its header declares, with the values that were packed.
4. A frame whose bits run short, or whose padding isn't zero, gives me nothing and doesn't move the clock. Any other intact frame is accepted.
5. Damage never crashes the tool. Bytes that aren't part of an intact frame are always reported, and never cost me an intact frame, unless it overlaps the one before.
6. I'm never shown timings for a session on which the two unpackers disagree.
7. Exit code 0 or 1 means that I have all of the output.
8. Every frame that's timed has a sample, and the number timed is the number of accepted frames with samples, up to 1,000.
9. Two different finite values of a sensor never print the same, and -0 differs from 0.

## Other rules
- Each file is a session of its own, and its clock starts again. An empty file is a clean session.
- A frame that declares no samples is empty, whatever padding it has. It's compared and accepted like any other, but isn't timed. Its reading still moves the clock, so a hub that's quiet for a turn or more has to send empty frames, less than a turn apart, or those turns go uncounted.
- After bytes that aren't an intact frame, reading resumes at the next marker, and all that was skipped counts as one rejection.
- Values are printed as they were recorded, with no scaling. A 16-bit float has just enough digits to read back exactly as a 32-bit one, as in `0.099975586` or `5.9604645e-8`, and -0 prints as `-0`. One that isn't finite is a sample like any other, and prints as `NaN`, `Infinity` or `-Infinity`. A disagreement's message shows values just as the CSV does.
- A file is read as far as the size that it had when it was opened. A pipe is read about 32 KB at a time, so rows from a live hub come late, and Ctrl-C drops those that are waiting.
- With several sessions, `bench` carries on after one that fails, and exits with the highest code. It gives up on a session at its first disagreement, and reports no damage beyond it.
- `generate` replaces its output file, whole or not at all. If it's interrupted, a hidden `.saving~` file is left beside that one, until the next `generate` to the same name.
- Closing the pipe on its standard output ends any command with 141.
