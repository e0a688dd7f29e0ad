# hubbench

Unpacks the bit-packed sessions that a sensor hub records. It has a plain bit-by-bit unpacker and a table-driven one, checks that they agree on every frame of a session, and times them.

    stet build -o tmp/hubbench
    tmp/hubbench generate --out tmp/demo.hub    # makes up a session of 18 MB
    tmp/hubbench bench tmp/demo.hub             # compares and times them; takes several files too
    tmp/hubbench unpack tmp/demo.hub | head     # prints time,sensor,value; --plain uses the reference
    tmp/hubbench summary tmp/demo.hub           # prints each sensor's count, range and mean

`bench` prints a report like this:

    tmp/demo.hub: the unpackers agree on every frame
    frames accepted  10,000
    rejections       0
    samples          4,997,538
    counter wraps    147,157
    frames timed     1,000

    Each call unpacks one frame.
            a call     best  spread  rounds       rate  against plain
    plain  4.45 us  4.24 us    5.8%     100   392 MB/s
    table  1.41 us  1.32 us    8.9%     100  1.24 GB/s  3.14x faster

Every frame is compared. Up to 1,000 of the accepted frames that have samples, drawn evenly from the whole session, are then timed for half a second with each unpacker. If there are none, the report ends at `frames timed     0`. The timings cover unpacking on one core, without reading or checksums, and the rate counts payload bytes. The plain unpacker builds each field one bit at a time, but the compiler vectorizes its loops, so it's a stiffer baseline than most bit readers.

Sessions are streamed and shared among all cores, or as many as `STET_CORES` says, up to the number of processors that the program may use. On four, gigabytes take about 10 MB of memory, or up to 80 MB for `bench` if the frames are as large as they can be. `bench` takes about a second for each GB, besides the timing. `unpack` takes about 0.7 seconds to make a GB's 7 GB of CSV, so a pipe or a disk usually sets its pace. With `--hz` it takes about 4 seconds. A summary takes about 0.7 seconds too if its windows have thousands of samples. With `--every 1` it takes about 15 seconds for each GB, and 40 MB.

Each rejection is reported on standard error with its offset, and the rest of the session is still read. The exit code is 0 for a clean session, 1 if anything was rejected, 2 for a wrong command line, a file that can't be read or output that can't be written, and 3 if the unpackers disagree. A rejection that can't be written gives 2 as well, though the CSV or the report is still written in full. Closing the pipe on its standard output ends any command with 141.

Values are printed as they were recorded, with no scaling. A 16-bit float has just enough digits to read back exactly as a 32-bit one, as in `0.099975586` or `5.9604645e-8`, and -0 prints as `-0`. One that isn't finite is a sample like any other, and prints as `NaN`, `Infinity` or `-Infinity`.

## Changing files and live hubs
If, once a file has been read, any of its first 4,096 bytes is gone or differs from what was read there, that's a failed read. They're checked after any other failed read too. A message says that the file has changed, the exit code is 2, and the rows that were printed may be a mix of two sessions. **A change that leaves the first 4,096 bytes as they were can go unnoticed.** A file that only grew, or that another was renamed over, reads as it was when it was opened.

After a failed read, as when a serial line drops, you get the rows and rejections that a file of the bytes that arrived would give, and then the error and exit code 2. A summary leaves out the window that's still open, and `bench` prints no report.

When a pipe or a serial line pauses, the rows of the whole frames so far are out within a second, even if part of the next frame has come. For a summary, those are the rows of the windows that have ended. **Frames behind a damaged header may wait until its declared size has arrived,** which is up to 65,535 bytes, and Ctrl-C drops them. However the bytes are spaced in time, the rows and rejections are the same, in the same order.

## Summaries
`summary SESSION --every N` cuts time into windows of N ticks, each beginning at a multiple of N. Without `--every`, the session is one window, beginning at 0. There's a row for each window and sensor that has a chosen sample, in order of window and then of tag:

    start,sensor,count,nonfinite,min,mean,max,rejections
    0,temperature,2,0,-0,0.000000,0,0
    0,humidity,2,2,,,,0
    1000,temperature,2,1,-0.0078125,-0.007813,-0.0078125,0

- `count` is the number of samples, and `nonfinite` is how many of those are NaN or infinite.
- `min`, `mean` and `max` cover the finite values, and are empty if there are none. `min` and `max` print as `unpack` prints values, and -0 is below 0.
- `mean` is the exact mean, rounded once to six places, with halves going away from zero. It has no sign if it rounds to zero.
- `rejections` is how many come earlier in the file than the row's last sample. If it isn't 0, the row's times may be early by whole turns.

Rejections, exit codes, pipes and `--plain` work as they do for `unpack`.

## Choosing samples
`unpack` and `summary` both take these options, and a sample has to meet all that are given.

| Option | Chooses |
|-|-|
| `--sensor NAME` | That sensor, spelled as in the CSV. Repeat it to choose several |
| `--from T` | Times of T or later |
| `--to T` | Times before T |

Choosing never changes a time, a value or where a window begins, and the whole session is still read, with every rejection reported. T is from 0 to 2^62, and N from 1. Any other number, an unknown sensor, or a `--from` that's greater than `--to` is a wrong command line.

## Times in seconds
`unpack` and `summary` both take `--hz R`, where R is how many ticks the counter makes in a second, from 1 to 100,000,000. The first column is then in seconds, and nothing else changes. `--from`, `--to` and `--every` are still in ticks.

Each time is its exact ticks divided by R, rounded once to six places, with halves going up. With `--hz 32768`, tick 256 is `0.007813`, and tick 65536 is `2.000000`.

**Above 1 MHz there may be more places,** since six could print different times as the same. `unpack` has seven if R is above 1,000,000, and eight if it's above 10,000,000. `summary` has seven if a window is shorter than a microsecond, and eight if it's shorter than a tenth of one. That goes by the command line and not by the samples, so every row has as many places.

## The format
This is the hub's format, checksum included. A session is a file of frames, each a 13-byte header and a payload. Numbers are little-endian, and fields are packed lowest bit first.

| Header field | Bits |
|-|-|
| The marker, `HUB1` | 32 |
| The CRC-32C of the rest of the header and the payload | 32 |
| The payload's size in bytes | 16 |
| The count of samples | 12 |
| The counter's reading when the frame began | 12 |

Each sample is a 3-bit tag, a 12-bit counter delta and a value. Every bit after the last sample is padding, which may be of any length and has to be zero.

| Tag | Sensor | Value |
|-|-|-|
| 0, 1, 2 | accel_x, accel_y, accel_z | 13 bits, two's complement |
| 3 | pressure | 19 bits, unsigned |
| 4 | light | 11 bits, unsigned |
| 5 | battery | 7 bits, unsigned |
| 6, 7 | temperature, humidity | a 16-bit IEEE float |

Times are in ticks of the counter, which wraps every 4,096. A frame begins at the first time, from the end of the frame before (or from 0), at which the counter shows its header's reading. Each sample then adds its delta, where 0 means 4,096.

A hub that's quiet for a turn or more has to send empty frames, and **they must be less than a turn apart.** Otherwise those turns go uncounted, with no warning. One at each wrap of the counter isn't enough.

The counter can't say how many turns went by in a frame that's rejected or missing, and hubbench doesn't guess, so **times after a lost frame may be early by a multiple of 4,096.** Frames aren't numbered, so one that's missing altogether, or repeated, isn't reported. A repeated frame is accepted again, by the usual rule for the clock, which can make later times late by whole turns.

## What's proved
A session is read in *batches*, each about 32 KB of frames, which the cores share. The proofs below are about the program's parts. Reading the options, passing batches between the parts and printing their rows are only tested.

**Unpacking a frame,** for every count, reading and payload (src/model.stet says what the bits mean):
- The table-driven unpacker gives the same samples and timestamps as the plain one, and the same rejections. Neither can crash or hang. All NaNs count as the same value.
- A frame that passed its checksum is rejected if its bits run short or its padding isn't zero, and for no other reason. It then gives no samples and doesn't move the clock.
- Otherwise it gives exactly the declared count of samples, with the sensors and values that its bits hold. The sensors' widths and encodings, and the decoding of 16-bit floats, are only tested.

**Finding the frames,** for any file that doesn't change while it's read (src/layout.stet says what the bytes mean):
- Each batch begins where the last one ended, and is split into intact frames and damage, with no gap or overlap. Reading doesn't stop before the end of the file. If a read fails, all of this holds for the bytes that had arrived.
- Once a batch from a pipe or a serial line has a frame or some damage, it's handed on without waiting for more bytes. That its rows are then out within a second is only tested.
- An intact frame has its marker, all its bytes and the right CRC-32C, and its count, reading and payload are those in the file.
- Damage has the right reason, and reaches just to the next marker or the end, so no intact frame starts inside it. A frame that starts inside an intact one isn't looked for.
- No bytes can crash the search for the next frame.

**A session's clock** (src/timeline.stet):
- Batches are given their times in the order in which they were read. Wherever they were cut, the times are those that one clock would give, running through the whole session.
- So timestamps rise strictly, within a batch and from each to the next, and their low 12 bits always match the hub's counter. That doesn't make them the true time after a lost frame.

**Choosing** (src/choice.stet): a sample is chosen just when its sensor is one of those named, or none was, and its time meets every `--from` and `--to`.

**Seconds** (src/seconds.stet), for every time and rate:
- A time's text is its exact ticks divided by the rate, rounded once to the nearest last place, with halves going up. It has the whole seconds, a point and every place, and making it can't crash.
- Given the shortest step between two times, there are six places, or seven if that step is under a microsecond, or eight if it's under a tenth of one. That `unpack` gives one tick as its step, and `summary` one window, is only tested.
- Of two times that are at least a step apart, the later is shown as the greater number.

**`unpack`'s CSV:**
- A batch's text has a row for each chosen sample of its accepted frames, in order, and nothing else. Choosing doesn't change a row.
- Each of its other frames, and each stretch of damage, is listed as a rejection, with its offset and size.
- A row begins with the sample's exact time, or with `--hz` that time in seconds. The rest depends only on its sensor and value, so `--hz` changes only the first column. That the sensor and value are spelled rightly is only tested, though on every value of every sensor.
- Making a frame's rows can't crash or hang.

**A summary's rows,** before they're turned into text (src/proofs/windows.stet and src/proofs/figures.stet say what they mean):
- Wherever the batches were cut, each of their chosen samples is counted in exactly one row, which is the one for its sensor and window. Windows begin at multiples of N, rows are in order, and none is empty.
- A row's counts, its sum and its lowest and highest finite values are those of just its own samples. That each value goes into the sum without rounding, and that values are compared rightly, are only tested.
- The mean is that sum divided by the number of finite values, rounded once to the nearest millionth, with halves going away from zero.
- A row's `rejections` is the number before its last sample, in its own batch and all earlier ones. A batch lists as many rejections as it has, whatever is chosen.
- That each batch begins in the window where the last one ended is checked on every batch. The summary's code isn't proved never to crash.

**`bench`:**
- Asking for one unpacker runs that one, and not the other.
- The check on a frame's two answers passes just when they're identical.
- A session's report and timings are only printed once its comparison has passed. If the comparison ends in a disagreement, the exit code is 3, whatever the other sessions give. That every frame is checked, and that a failed check ends the comparison, are only tested.
- A sample that's looked up for a disagreement's message has its own time, sensor and value, down to the sign of a zero.
- Every frame that's kept for timing has a sample. While the unpackers agree, each accepted frame with samples adds one to the number kept, up to 1,000, and no other frame does.
- The exit code is 0 or 1 only if the whole report was written to standard output. For the other commands, that's only tested.

**Messages:** rejections reach standard error in just one way, which remembers any write that fails. A command gives exit code 0 or 1 only if it has asked, after its last message, and been told that all were written. That the answer is right is only tested.

The proofs take the standard library's claims as given, and don't cover running out of memory.

## What's only tested
- The code that connects those parts (`batches.fold`, `printer.print` and `summary.print`): that a session has one timeline, that every batch is handed on once and in order, that the cores never get stuck, and that a failed read, or a failed write to standard output, is reported. Simulations vary the order of the cores, and make reads and writes fail. `bench` also checks the clock between batches on every session, against the plain unpacker's.
- That a change to a file's first 4,096 bytes is reported, and that a file that grew or was renamed over reads as before.
- That a failed read gives a file's rows and rejections, and that pauses neither change them nor hold them up. Tests draw sessions, failures and pauses, and test/live.py uses a real pipe and pseudo-terminal.
- That each listed rejection is printed, and its wording, and that the CSV or report is whole if one can't be.
- Reading the options, and refusing wrong ones.
- That `--hz` reaches each command's rows, with the right step, and that it changes only a summary's first column. Tests compare both commands with a plain model's long division, and test/seconds.sh with awk's on 1, 3 and up to 8 cores.
- A summary's text, that each of its rows is printed once, and where its rejections come among them. Tests compare whole summaries with a plain model's, and test/summary.sh with awk's on 1, 3 and up to 8 cores.
- That every finite value of every sensor is summed without rounding and prints as its own min, mean and max, and that all finite 16-bit floats are ordered rightly, with -0 below 0.
- That `bench` gives every frame to both unpackers, compares their answers and stops if they differ, that each row of its timings is for the unpacker that it names, and that `unpack` uses the one you chose. These tests make one unpacker go wrong or seem slow, since the real two never differ. They also check a disagreement's whole message and its exit code.
- That the timed frames are drawn evenly, and that the report gives their number.
- That every finite value's bits can be read back from the CSV and from a disagreement's message, so that no two values of a sensor print the same, not even `-0` and `0`. The tests try every value of every sensor.
- The sensor table, that all 65,536 16-bit floats have their IEEE values, the reports, the other exit codes and `generate`.
- Speed and size: the scripts in test/ try 100 MB, slow/load.sh shows the time and memory for 1 GB, and slow/gigabytes.sh tries 3 GB. test/cores.sh tries `STET_CORES` up to 256.

That a session's time stays within 2^62 ticks, which would take petabytes to pass, is checked at run time.
