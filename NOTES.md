# Notes

## Open questions
- **Is this the hub's format?** SPEC.md calls it invented and gives no layout, so the one in README.md was made up here, sensors and widths included. It has a checksum, which SPEC.md doesn't ask for. Without one, a frame that lost its tail in mid-file could borrow the next frame's bytes and pass for whole.
- **What does a delta of 0 mean?** It's taken as one whole turn of the counter, 4,096 ticks, since timestamps must rise strictly and SPEC.md doesn't list it as a reason to reject a frame.
- **How much time passed in a rejected frame?** A 12-bit counter can't say. Later timestamps still rise and still match the counter, but may be early by whole turns. Curing that takes a wider counter in the header.

## Rules that must always hold
1. The fast unpacker gives me the same samples and timestamps as the plain one, and rejects the same frames.
2. My timestamps rise strictly through a session, however often the counter wraps, and always match the hub's counter.
3. A frame gives me exactly as many samples as its header declares, with the values that were packed.
4. A frame whose bits run short, or whose padding isn't zero, gives me nothing and doesn't move the clock. Any other intact frame is accepted.
5. Damage never crashes the tool, never goes unreported, and never costs me an intact frame.
6. I'm never shown timings for a session on which the two unpackers disagree.
7. Exit code 0 or 1 means that I have all of the output.

## Other rules
- Each file is a session of its own, and its clock starts again. An empty file is a clean session.
- A frame may have no samples. Its reading still moves the clock, so a hub that's quiet for a turn or more has to send empty frames, less than a turn apart, or those turns go uncounted.
- After bytes that aren't an intact frame, reading resumes at the next marker, and all that was skipped counts as one rejection.
- Values are printed as they were recorded, with no scaling. A 16-bit float that isn't finite is a sample like any other, and prints as `NaN`, `Infinity` or `-Infinity`.
- With several sessions, `bench` carries on after one that fails, and exits with the highest code. It gives up on a session at its first disagreement, and reports no damage beyond it.
- `generate` replaces its output file, whole or not at all.
- Closing the pipe on its standard output ends any command with 141.
