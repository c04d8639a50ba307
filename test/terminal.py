"""Runs the built program, $PROGRAM, on a pseudo-terminal. The scripts beside this one use it."""
import fcntl
import os
import pty
import re
import select
import struct
import subprocess
import termios


class Terminal:
    def __init__(self, folder):
        self.keyboard, terminal = pty.openpty()
        fcntl.ioctl(terminal, termios.TIOCSWINSZ, struct.pack("4H", 24, 80, 0, 0))
        self.program = subprocess.Popen([os.environ["PROGRAM"], folder], stdin=terminal, stdout=terminal)
        os.close(terminal)

    def press(self, keys, expected):
        """Types the keys and waits for the text. Ctrl-L makes the program draw every cell again."""
        os.write(self.keyboard, keys.encode() + (b"\x0c" if keys else b""))
        output = b""
        while expected.replace(" ", "").encode() not in re.sub(rb"\x1b\[[0-9;?]*[a-zA-Z]| ", b"", output):
            if not select.select([self.keyboard], [], [], 120)[0]:
                self.program.kill()
                raise AssertionError(f"it didn't show {expected!r}, but {output!r}")
            output += os.read(self.keyboard, 65536)

    def quit(self):
        os.write(self.keyboard, b"q")
        try:
            while os.read(self.keyboard, 65536):
                pass
        except OSError:
            pass  # Linux reports the end of a terminal's output as an error.
        assert self.program.wait() == 0
