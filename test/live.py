#!/usr/bin/env python3
# Feeds the built program, $PROGRAM, as a live hub would. It runs in an empty folder.
import array, fcntl, os, pty, subprocess, termios, time, tty

program = os.environ["PROGRAM"]
subprocess.run([program, "generate", "--frames", "10", "--out", "ten.hub"], check=True)
ten_frames = open("ten.hub", "rb").read()


def wait_until(is_done, what):
    deadline = time.monotonic() + 20
    while not is_done():
        assert time.monotonic() < deadline, f"gave up waiting for {what}"
        time.sleep(0.01)


def rows_from_file(command, count):
    """The heading and the first rows that the command prints for ten.hub."""
    printed = subprocess.run([program, *command, "ten.hub"], capture_output=True, check=True).stdout
    return b"".join(printed.splitlines(keepends=True)[: 1 + count])


def unread_size(descriptor):
    size = array.array("i", [0])
    fcntl.ioctl(descriptor, termios.FIONREAD, size)
    return size[0]


def drop_line(command, expected):
    hub, port = pty.openpty()
    tty.setraw(port)
    with open("out", "wb") as out:
        run = subprocess.Popen([program, *command, os.ttyname(port)], stdout=out, stderr=subprocess.PIPE)
    os.write(hub, ten_frames)

    # Hanging up throws away what the program hasn't read yet.
    for _ in range(2):
        time.sleep(0.5)
        wait_until(lambda: unread_size(port) == 0, "the frames to be read")
    os.close(hub)
    os.close(port)

    errors = run.communicate(timeout=20)[1]
    assert run.returncode == 2 and len(errors.splitlines()) == 1, (command, run.returncode, errors)
    assert open("out", "rb").read() == expected, f"{command} lost rows when the line dropped"


# The summary's last three rows are those of a window that's still open.
for command, count in [(["unpack"], 4530), (["summary", "--every", "1000"], 2430)]:
    drop_line(command, rows_from_file(command, count))
