# Notes

## Open questions
None.

## Rules that must always hold
1. The fast unpacker gives me the same samples and timestamps as the plain one, and rejects the same frames.
2. My timestamps rise strictly through a session, however often the counter wraps, and always match the hub's counter.
3. A frame gives me exactly as many samples as its header declares, with the values that were packed.
4. A frame whose bits run short, or whose padding isn't zero, gives me nothing and doesn't move the clock. Any other intact frame is accepted.
5. Damage never crashes the tool, and never costs me an intact frame, unless it overlaps the one before.
6. Whatever I choose, the whole session is read, and every rejected frame and every byte outside an intact frame is reported. Exit code 0 or 1 means that I have all of the output, with every rejection.
7. I'm never shown timings for a session on which the two unpackers disagree.
8. Every frame that's timed has a sample, and the number timed is the number of accepted frames with samples, up to 1,000.
9. Two different finite values of a sensor never print the same, not even -0 and 0.
10. Every chosen sample is counted in exactly one row of the summary, and each row's figures are exactly those of its samples, on any number of cores.
11. With any choice, `unpack` gives me just those rows of the full CSV that meet it, unchanged.
12. `--hz` gives me the same rows in the same order, and changes only the first column. Each time is its exact ticks divided by the rate, rounded once, so times never drift, and they still rise strictly.
13. Memory doesn't grow with a session's length, even in a summary with `--every 1`.
14. A failed read never costs me an intact frame that had arrived, apart from a summary's open window.
15. However the bytes are spaced in time, I get the same rows and rejections, in the same order.

## Other rules
- Each file is a session of its own, and its clock starts again. An empty file is a clean session.
- A frame that declares no samples is empty, whatever padding it has. It's compared and accepted like any other, and its reading moves the clock.
- After bytes that aren't an intact frame, reading resumes at the next marker, and all that was skipped counts as one rejection.
- Frames never share a byte. Where two would, as when a frame ends in `H` and loses just that byte, the earlier one keeps it, and what's left of the later one is reported as damage.
- Damage is reported once the next marker has come, or the session ends, since its size isn't known until then. So Ctrl-C on a live hub drops the report of any damage after the last marker.
- If `--from` or `--to` is repeated, a sample has to meet each one, and no `--from` may be greater than any `--to`. If `--every` or `--hz` is repeated, the last one counts, and only its value is checked.
- A summary prints a window's rows once the session's clock reaches the window's last tick, or the session ends. A rejection is reported after the rows of the windows that had ended by then, and before the rest.
- A summary's row counts the rejections before its last chosen sample, whether or not that one is finite.
- With several sessions, `bench` carries on after one that fails, and exits with the highest code. It gives up on a session at its first disagreement, and reports no damage beyond it.
- A disagreement's message shows values just as the CSV does.
- `generate` replaces its output file, whole or not at all. If it's interrupted, a hidden `.saving~` file is left beside that one, until the next `generate` to the same name.
