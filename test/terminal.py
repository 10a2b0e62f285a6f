#!/usr/bin/env python3
"""Watches a saved demo night on a real terminal, while one of its logs grows."""
import fcntl, os, pty, re, select, struct, subprocess, termios, time

program = os.environ["PROGRAM"]
subprocess.run([program, "demo", "--save", "sample"], check=True)

terminal, child_end = pty.openpty()
fcntl.ioctl(terminal, termios.TIOCSWINSZ, struct.pack("HHHH", 24, 80, 0, 0))
child = subprocess.Popen(
    [program, "watch", "sample/ranch.json", "sample/night"],
    stdin=child_end, stdout=child_end, stderr=child_end, start_new_session=True,
    preexec_fn=lambda: fcntl.ioctl(0, termios.TIOCSCTTY, 0),
    env={**os.environ, "TERM": "xterm-256color", "TZ": "UTC"},
)


def read_for(seconds):
    output, deadline = b"", time.monotonic() + seconds
    while select.select([terminal], [], [], max(deadline - time.monotonic(), 0))[0]:
        output += os.read(terminal, 1 << 16)
    return re.sub(r"\x1b\[[0-9;?]*[A-Za-z]", "", output.decode(errors="replace"))


def wait_for(text):
    for _ in range(150):
        screen = read_for(0.2)
        if text in screen:
            return
        os.write(terminal, b"\x0c")  # Ctrl-L, since otherwise only changed cells are sent.
    raise SystemExit(f"the screen never showed {text!r}, but {screen!r}")


try:
    wait_for("Dark Mesa")
    os.write(terminal, b"\r")
    wait_for("worm 479s")

    with open("sample/night/A1.log", "a") as log:
        log.write("2027-01-09T11:00:00Z start\n")
        for second in range(60):
            log.write(f"2027-01-09T11:00:{second:02}Z guide 0 {second / 10}\n")
    os.write(terminal, b"3")
    wait_for("so far spoiled by drift")

    os.write(terminal, b"w")
    wait_for("Wrote 7 reports")
    with open("sample/night/reports/Ada.txt", encoding="utf-8") as report:
        assert "Gears seem to have cost the most." in report.read()

    os.write(terminal, b"q")
    read_for(0.5)
    assert child.wait(10) == 0
finally:
    child.kill()
