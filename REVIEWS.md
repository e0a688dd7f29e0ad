# Reviews

## 2027-01-07, at 2e1639b
I found three bugs, all small. None gives a wrong time, value or figure.

### What I tried
- A separate Python model of README.md and NOTES.md, on every value of every sensor, and in 2,400 runs of `unpack` and `summary` on 400 sessions, most of them damaged. The runs mixed choices, windows, rates, both unpackers, 1 to 16 cores, files and pipes. Every row, rejection and exit code matched, in order, as did `bench`'s counts on 100 of the sessions.
- Odd option values and file names. Files that were cut, grown, replaced or linked. Pipes, a terminal, signals, full or closed output, two `generate`s at once, and a reader, a writer or the program itself stalled for 130 seconds.
- `bench`'s timings on very uneven frames. Time and memory on 1 GB each of tiny, empty, full and padded frames, and of noise, and on up to 98 GB through a pipe.

### Bugs, worst first
**1. When a read fails, intact frames that had already arrived are lost.** Here a hub on a serial line sends ten whole frames, and the line drops two seconds later. A pseudo-terminal stands in for it.

    tmp/main generate --frames 10 --out ten.hub
    python3 -c '
    import os, pty, subprocess, time, tty
    hub, port = pty.openpty(); tty.setraw(port)
    p = subprocess.Popen(["tmp/main", "unpack", os.ttyname(port)])
    os.write(hub, open("ten.hub", "rb").read()); time.sleep(2); os.close(hub)
    print(p.wait())'

- Right: the 4,530 rows that `unpack ten.hub` prints, and then the error and exit code 2. The program had read all 16,132 bytes, and a live hub's can't be read again. NOTES.md says that Ctrl-C drops waiting rows, but that a failed read only costs a summary its open window.
- Seen: the heading, no rows, the error and exit code 2. `summary --every 1000` also prints no rows, where the file gives 2,433. After 100,000 bytes of the default generated session, `unpack` prints 18,983 of 27,456 rows.

**2. Rejections that can't be written are lost, and the exit code is still 1.**

    (cat ten.hub; printf x) > x.hub
    tmp/main unpack x.hub > rows.csv 2> /dev/full; echo $?

- Right: 2. README.md gives that for "output that can't be written", and rules 5, 7 and 12 in NOTES.md say that every rejection is reported, and that 0 or 1 means all of the output. In `unpack`, those lines are the only record of where samples are missing.
- Seen: 1, from `summary` and `bench` too. The CSV is whole.

**3. `bench` takes nearly twice the memory that README.md allows.** The session repeats one frame of the largest size: 4,095 pressure samples, padded with zeros to a payload of 65,535 bytes.

- Right: "up to 80 MB" on four cores, and by rule 13 no more for a longer session.
- Seen, at its peak on four cores: 79 MB for a session of 0.1 GB, 82 to 94 MB for 1 GB, 108 MB for 3 GB and 135 to 140 MB for 10 GB. It levels off at 146 MB from 30 GB. On one core it stays at 72 MB, and 30 GB of generated frames take 13 MB.

### For the owner to decide
README.md or NOTES.md names each of these gaps. I saw each one, and each could hurt.
- **A lost frame can make a choice miss later samples.** Take three frames with a sample each, at 4,000, 8,096 and 8,097. Without the second, the third is at 4,001, so `--from 8000` finds nothing. If the second is damaged, the exit code is 1. If it's missing altogether, the code is 0 and a summary's `rejections` is 0, so that 0 doesn't vouch for a row. If it's repeated, it's counted twice, and the third is at 12,193. You settled this for the clock before there were choices and summaries.
- **A file that's overwritten while it's read can give a mix of two sessions, with exit code 0.** I ran `cp new.hub old.hub` during an `unpack old.hub`, where both had 5,000 frames of 1,024 bytes. It printed 184,760 old rows and then 1,365,240 new ones, with no warning. With frames of uneven sizes, it reported two rejections.
- **Ctrl-C on a live pipe drops up to about 32 KB of frames.** With ten.hub in a pipe that stayed open, that was every row.
- **Above 1 MHz, seconds have more than the ticket's six places.** With `--hz 16000000`, tick 1 is `0.00000006`. This is the open question in NOTES.md.
- **A wrong `--hz` or `--every` is ignored if a right one follows.** `--hz abc --hz 5` exits with 0, though the ticket calls any such value a wrong command line. It also says that the last one counts.

## 2027-01-07, at dc3707a
A second review of the same code, looking where the first didn't. I found one small bug, which costs only time, and no wrong answer or lost data. The three bugs above are still open.

### What I tried
- Output to pipes, sockets and terminals that were blocking or not, read slowly, and shared with standard error. Input in scraps of 1 to 700 bytes, and from a cold cache. Every row and rejection came, in order. A socket as `/dev/stdin` is refused, with exit code 2.
- Reads, writes, syncs and renames that were made to fail or be interrupted, and limits on open files and file size. Each run recovered with the same rows, or stopped with a message and a code above 1. That code is 102, which README.md doesn't list, if the cores can't be started.
- `generate` to links, devices and a pipe into `summary`, with extreme seeds, and killed midway. `unpack` appending to its own input. `bench` on 3,000 files.
- Content that resembles frames: bare markers, headers alone, logs that mention `HUB1`, and a newline after every frame. With 2.5 million rejections in 10 MB, it takes under 4 seconds.
- `bench`'s timings on sessions sorted by frame size, eight copies at once, a busy machine, both unpackers under valgrind, and 3,000 runs of one damaged session on 1 to 12 cores, which all gave the same output.

### Bugs
**1. With `STET_CORES` far above the machine's cores, a second's work takes many minutes.** It takes an unusual setting, but README.md offers that setting with no warning.

    tmp/main generate --frames 560000 --out g.hub    # 1 GB
    time STET_CORES=256 tmp/main unpack g.hub > /dev/null

- Right: seconds. On this machine's four cores it takes 0.9 seconds, or 3 with `STET_CORES=1`, and SPEC.md says that unpacking gigabytes must be fast.
- Seen: 5 seconds with 32, 12 to 15 with 64, and 31 with 128. With 256 I stopped it after 400 seconds. In another run it read 14 MB a second at first, and then fell to 0.5 MB a second. `summary` and `bench` slow down too. I couldn't try a machine that really has that many cores.

### For the owner to decide
NOTES.md names this gap, and the list above doesn't have it.
- **A quiet hub that sends an empty frame at each wrap of its counter loses those turns, with exit code 0.** Take a sample at 100, an empty frame with reading 0 at each of the next 1,000 wraps, and a sample at 4,096,100. `unpack` prints the second at 4,196, and `bench` counts 1 wrap and no rejections. Empty frames have to be *less* than a turn apart: with two in each turn, the time is right. Does any of your hubs send just one?
