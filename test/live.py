#!/usr/bin/env python3
# Feeds the built program, $PROGRAM, as a live hub would. It runs in an empty folder.
import array, fcntl, os, pty, signal, subprocess, termios, time, tty

program = os.environ["PROGRAM"]
subprocess.run([program, "generate", "--frames", "10", "--out", "ten.hub"], check=True)
ten_frames = open("ten.hub", "rb").read()


def wait_until(is_done, what):
    deadline = time.monotonic() + 20
    while not is_done():
        assert time.monotonic() < deadline, f"gave up waiting for {what}"
        time.sleep(0.01)


def rows_from_file(command, count):
    """The heading and the first rows that the command prints for ten.hub."""
    printed = subprocess.run([program, *command, "ten.hub"], capture_output=True, check=True).stdout
    return b"".join(printed.splitlines(keepends=True)[: 1 + count])


def unread_size(descriptor):
    size = array.array("i", [0])
    fcntl.ioctl(descriptor, termios.FIONREAD, size)
    return size[0]


def drop_line(command, expected):
    hub, port = pty.openpty()
    tty.setraw(port)
    with open("out", "wb") as out:
        run = subprocess.Popen([program, *command, os.ttyname(port)], stdout=out, stderr=subprocess.PIPE)
    os.write(hub, ten_frames)

    # Hanging up throws away what the program hasn't read yet.
    for _ in range(2):
        time.sleep(0.5)
        wait_until(lambda: unread_size(port) == 0, "the frames to be read")
    os.close(hub)
    os.close(port)

    errors = run.communicate(timeout=20)[1]
    assert run.returncode == 2 and len(errors.splitlines()) == 1, (command, run.returncode, errors)
    assert open("out", "rb").read() == expected, f"{command} lost rows when the line dropped"


def interrupt_pipe(command, expected, sent, cores):
    with open("out", "wb") as out:
        run = subprocess.Popen(
            [program, *command, "/dev/stdin"],
            stdin=subprocess.PIPE,
            stdout=out,
            env={**os.environ, "STET_CORES": cores},
            preexec_fn=lambda: signal.signal(signal.SIGINT, signal.SIG_DFL),
        )
    run.stdin.write(sent)
    run.stdin.flush()

    # This machine may be busy, so the limit of a second is left to src/commands/live_lines.tests.
    wait_until(lambda: open("out", "rb").read() == expected, f"the rows of {command}")
    run.send_signal(signal.SIGINT)
    assert run.wait(timeout=20) == -signal.SIGINT
    assert open("out", "rb").read() == expected


# The summary's last three rows are those of a window that's still open.
for command, count in [(["unpack"], 4530), (["summary", "--every", "1000"], 2430)]:
    expected = rows_from_file(command, count)
    drop_line(command, expected)
    for cores in ["1", "4"]:
        for more in [b"", ten_frames[:5], ten_frames[:100], b"junk, and no marker after it"]:
            interrupt_pipe(command, expected, ten_frames + more, cores)
