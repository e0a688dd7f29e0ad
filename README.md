# hubbench

hubbench turns the bit-packed sessions that a sensor hub records into CSV. It has two unpackers, a plain one that reads a bit at a time and a fast table-driven one. It can check that they agree on every frame of a session, and time them, before you trust the fast one.

## Unpacking a session
These commands build the program, make up a session of 18 MB and print its first samples:

    stet build -o tmp/hubbench
    tmp/hubbench generate --out tmp/demo.hub
    tmp/hubbench unpack tmp/demo.hub | head -n 5

The last one prints:

    time,sensor,value
    430,accel_y,-214
    507,accel_y,31
    699,accel_z,2102
    878,accel_y,-5

Times are in ticks of the hub's counter. `unpack` uses the table-driven unpacker, unless you give it `--plain`. A damaged frame, or any bytes that aren't a frame, are a *rejection*. Each is reported on standard error with its offset, and the rest of the session is still read.

Values are printed as they were recorded, with no scaling. A 16-bit float has just enough digits to read back exactly as a 32-bit one, as in `0.099975586` or `5.9604645e-8`, and -0 prints as `-0`. One that isn't finite is a sample like any other, and prints as `NaN`, `Infinity` or `-Infinity`.

## Comparing and timing the unpackers
`tmp/hubbench bench tmp/demo.hub` prints a report like this, and it takes several files too:

    tmp/demo.hub: the unpackers agree on every frame
    frames accepted  10,000
    rejections       0
    samples          4,997,538
    counter wraps    147,157
    frames timed     1,000

    Each call unpacks one frame.
            a call     best  spread  rounds       rate  against plain
    plain  4.45 us  4.24 us    5.8%     100   392 MB/s
    table  1.41 us  1.32 us    8.9%     100  1.24 GB/s  3.14x faster

Every frame is compared. Up to 1,000 of the accepted frames that have samples, drawn evenly from the whole session, are then timed for half a second with each unpacker. If there are none, the report ends at `frames timed     0`. The timings cover unpacking on one core, without reading or checksums, and the rate counts payload bytes. The plain unpacker builds each field one bit at a time, but the compiler vectorizes its loops, so it's a stiffer baseline than most bit readers.

## Summaries
`summary SESSION --every N` cuts time into windows of N ticks, each beginning at a multiple of N. Without `--every`, the session is one window, beginning at 0. There's a row for each window and sensor that has a chosen sample, in order of window and then of tag:

    start,sensor,count,nonfinite,min,mean,max,rejections
    0,temperature,2,0,-0,0.000000,0,0
    0,humidity,2,2,,,,0
    1000,temperature,2,1,-0.0078125,-0.007813,-0.0078125,0

- `count` is the number of samples, and `nonfinite` is how many of those are NaN or infinite.
- `min`, `mean` and `max` cover the finite values, and are empty if there are none. `min` and `max` print as `unpack` prints values, and -0 is below 0.
- `mean` is the exact mean, rounded once to six places, with halves going away from zero. It has no sign if it rounds to zero.
- `rejections` is how many come earlier in the file than the row's last sample. If it isn't 0, the row's times may be early by whole turns.

Rejections, pipes and `--plain` work as they do for `unpack`.

## Choosing samples
`unpack` and `summary` both take these options, and a sample has to meet all that are given.

| Option | Chooses |
|-|-|
| `--sensor NAME` | That sensor, spelled as in the CSV. Repeat it to choose several |
| `--from T` | Times of T or later |
| `--to T` | Times before T |

Choosing never changes a time, a value or where a window begins, and the whole session is still read, with every rejection reported. T is from 0 to 2^62, and N from 1. Any other number, an unknown sensor, or a `--from` that's greater than `--to` is a wrong command line.

## Times in seconds
`unpack` and `summary` both take `--hz R`, where R is how many ticks the counter makes in a second, from 1 to 100,000,000. The first column is then in seconds, and nothing else changes. `--from`, `--to` and `--every` are still in ticks.

Each time is its exact ticks divided by R, rounded once to six places, with halves going up. With `--hz 32768`, tick 256 is `0.007813`, and tick 65536 is `2.000000`.

**Above 1 MHz there may be more places,** since six could print different times as the same. `unpack` has seven if R is above 1,000,000, and eight if it's above 10,000,000. `summary` has seven if a window is shorter than a microsecond, and eight if it's shorter than a tenth of one. That goes by the command line and not by the samples, so every row has as many places.

## Exit codes
| Code | Meaning |
|-|-|
| 0 | The session was clean. |
| 1 | Something was rejected. |
| 2 | The command line was wrong, a file couldn't be read, or output couldn't be written. A rejection that can't be written gives 2 as well, though the CSV or the report is still written in full. |
| 3 | The unpackers disagreed. |
| 102 | The system was too short of open files to start the program. |
| 141 | The pipe on standard output was closed, as `head` closes it. |

## Speed and memory
Sessions are streamed and shared among all cores, or as many as `STET_CORES` says, up to the number of processors that the program may use. These figures are for four cores.

`unpack` takes about 0.7 seconds to make a GB's 7 GB of CSV, so a pipe or a disk usually sets its pace. With `--hz` it takes about 4 seconds. A summary takes about 0.7 seconds for each GB if its windows have thousands of samples, and about 15 with `--every 1`. `bench` takes about a second for each GB, besides the timing.

Gigabytes take about 10 MB of memory, or 40 MB for a summary with `--every 1`. If the frames are as large as they can be, `bench` takes up to about 150 MB. It was measured at 77 MB for 0.1 GB of those, 97 MB for 1 GB, 146 MB for 10 GB and 147 MB for 30 GB.

## Changing files and live hubs
If, once a file has been read, any of its first 4,096 bytes is gone or differs from what was read there, that's a failed read. A message says that the file has changed, even if a read had already failed, and the exit code is 2. The rows that were printed may be a mix of two sessions. **A change that leaves the first 4,096 bytes as they were can go unnoticed.** A file that only grew, or that another was renamed over, reads as it was when it was opened. A file that's cut short while it's read, with its first 4,096 bytes intact, gives the message "it's busy" and exit code 2.

After a failed read, as when a serial line drops, you get the rows and rejections that a file of the bytes that arrived would give, and then the error and exit code 2. A summary leaves out the window that's still open, and `bench` prints no report.

When a pipe or a serial line pauses, the rows of the whole frames so far are out within a second, even if part of the next frame has come. For a summary, those are the rows of the windows that have ended. **Frames behind a damaged header may wait until its declared size has arrived,** which is up to 65,535 bytes, and Ctrl-C drops them. However the bytes are spaced in time, the rows and rejections are the same, in the same order.

## The format
This is the hub's format, checksum included. A session is a file of frames, each a 13-byte header and a payload. Numbers are little-endian, and fields are packed lowest bit first.

| Header field | Bits |
|-|-|
| The marker, `HUB1` | 32 |
| The CRC-32C of the rest of the header and the payload | 32 |
| The payload's size in bytes | 16 |
| The count of samples | 12 |
| The counter's reading when the frame began | 12 |

Each sample is a 3-bit tag, a 12-bit counter delta and a value. Every bit after the last sample is padding, which may be of any length and has to be zero.

| Tag | Sensor | Value |
|-|-|-|
| 0, 1, 2 | accel_x, accel_y, accel_z | 13 bits, two's complement |
| 3 | pressure | 19 bits, unsigned |
| 4 | light | 11 bits, unsigned |
| 5 | battery | 7 bits, unsigned |
| 6, 7 | temperature, humidity | a 16-bit IEEE float |

Times are in ticks of the counter, which wraps every 4,096. A frame begins at the first time, from the end of the frame before (or from 0), at which the counter shows its header's reading. Each sample then adds its delta, where 0 means 4,096.

A hub that's quiet for a turn or more has to send empty frames, and **they must be less than a turn apart.** Otherwise those turns go uncounted, with no warning. One at each wrap of the counter isn't enough.

The counter can't say how many turns went by in a frame that's rejected or missing, and hubbench doesn't guess, so **times after a lost frame may be early by a multiple of 4,096.** Frames aren't numbered, so one that's missing altogether, or repeated, isn't reported. A repeated frame is accepted again, by the usual rule for the clock, which can make later times late by whole turns.

## What's proved
The proofs are about the program's parts, and src/proofs/ defines their terms. A session is read in *batches* of about 32 KB, which the cores share. The proofs take the standard library's claims as given, and don't cover running out of memory.

- **Unpacking.** For every frame, the two unpackers give the same samples, timestamps and rejections, with all NaNs counted as one value, and neither can crash or hang. An intact frame is rejected just when its bits run short or its padding isn't zero, and then it gives no samples and doesn't move the clock. Otherwise it gives exactly the declared count of samples, as its bits hold them.
- **Finding the frames.** If a file doesn't change while it's read, all of its bytes, or all that arrived before a failed read, are split into intact frames and damage with no gap or overlap. An intact frame has the right checksum, no intact frame starts inside damage, and no bytes can crash the search. Once a batch from a pipe or a serial line has a frame or some damage, it doesn't wait for more bytes.
- **The clock.** Wherever the batches were cut, their times are those that one clock would give. So timestamps rise strictly, and their low 12 bits match the hub's counter. That doesn't make them the true time after a lost frame.
- **Choosing.** A sample is chosen just when its sensor is one of those named, or none was, and its time meets every `--from` and `--to`.
- **Seconds.** A time in seconds is its exact ticks divided by the rate, rounded once. Given the shortest step between two times, it has the places described above, and a time that's at least a step later is shown as a greater number.
- **The rows of `unpack`.** A batch has a row for each chosen sample, in order, and no others, and it lists each rejection in its place. A row begins with the sample's time, and the rest depends only on its sensor and value.
- **The rows of `summary`,** before they become text. Each chosen sample is counted in exactly one row, the one for its sensor and window, and the rows are in order. A row's counts, sum, min and max come from just its own samples, and its mean is worked out from that sum and rounded once. Its `rejections` is the number before its last sample.
- **`bench`.** The check of a frame's two answers passes just when they're identical. No report or timing is printed until the session's comparison has passed, and a comparison that ends in a disagreement gives exit code 3. While the unpackers agree, each accepted frame with samples adds one to the number kept for timing, up to 1,000, and no empty frame is kept.
- **Lost output.** `bench` exits with 0 or 1 only if its whole report was written. Any command does so only if it has asked, after its last message, and been told that all of its messages were written.

Two rules are checked as the program runs. A session's time has to stay within 2^62 ticks, which would take petabytes to pass, and each of a summary's batches has to begin in the window where the last one ended.

## What's only tested
- The code that joins the parts is only tested. It has to hand on every batch once and in order, on one timeline, without getting stuck, and print each row and rejection in its place. Tests compare whole outputs with a plain model's and with awk's, and simulations vary the order of the cores and make reads and writes fail.
- Reading the options, refusing wrong ones, and passing on the unpacker, the choice, the rate and the step that they ask for are only tested.
- The sensor table, the decoding of 16-bit floats, the spelling of values, and summing and ordering them exactly are only tested. The tests print and sum every value of every sensor, and order every finite 16-bit float.
- The text of summaries, reports and messages is only tested, and the summary's code isn't proved never to crash.
- Tests make one unpacker go wrong or seem slow, to show that `bench` checks every frame, stops at a disagreement and labels its timings rightly. They also check that the timed frames are drawn evenly.
- Noticing a changed file, the rows after a failed read, and a live hub's rows coming within a second are tested on fake disks and lines. A script also drops a real pseudo-terminal and pauses a real pipe.
- Noticing lost rows or a lost message, the other exit codes and `generate` are only tested.
- For speed and size, the scripts in test/ try 100 MB, and those in slow/ try 1 GB and 3 GB.

To run the proofs and the tests, use `stet prove --thorough` and `stet test --thorough --scripts`.
