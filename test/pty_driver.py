"""Runs the built program, $PROGRAM, on a pseudo-terminal, for the scripts in this folder."""
import fcntl
import os
import pty
import re
import select
import struct
import subprocess
import termios
import time

import museum

ESCAPES = re.compile(rb"\x1b\[[0-9;?<>=$ ]*[a-zA-Z]")

UP = "\x1b[A"
DOWN = "\x1b[B"
ESCAPE = "\x1b"

# The program only sends the letters that have changed. This key makes it send the whole screen,
# and like any other, it clears the warnings.
REDRAW = "\x0c"


class Program:
    """The program, open on the museum's folder."""

    def __init__(self):
        self.keyboard, terminal = pty.openpty()
        fcntl.ioctl(terminal, termios.TIOCSWINSZ, struct.pack("4H", 24, 80, 0, 0))
        command = [os.environ["PROGRAM"], museum.FOLDER, "--today", museum.TODAY]
        self.process = subprocess.Popen(command, stdin=terminal, stdout=terminal)
        os.close(terminal)

    def __enter__(self):
        return self

    def __exit__(self, *_):
        self.process.kill()
        self.process.wait()

    def press(self, keys, expected, timeout=60):
        """Types the keys, waits until the text is drawn, and returns how many seconds that took."""
        started = time.monotonic()
        os.write(self.keyboard, keys.encode())
        output = b""
        while expected.encode() not in ESCAPES.sub(b"", output):
            ready, _, _ = select.select([self.keyboard], [], [], timeout)
            assert ready, f"it didn't show {expected!r}, but {ESCAPES.sub(b'', output).decode()}"
            output += os.read(self.keyboard, 65536)
        return time.monotonic() - started

    def time_step(self, step, keys, expected):
        """Like press, but also prints the time under the step's name."""
        seconds = self.press(keys, expected)
        print(f"{step}: {seconds:.2f} s")
        return seconds

    def quit(self):
        os.write(self.keyboard, b"q")
        try:
            while os.read(self.keyboard, 65536):
                pass
        except OSError:
            pass  # On Linux, this is how a read says that the program has closed the terminal.
        assert self.process.wait() == 0
