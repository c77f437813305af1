"""Runs the built program, PROGRAM, on a pseudo-terminal."""
import fcntl
import os
import pty
import select
import struct
import termios
import time

QUIT = "\x11"
UNDO = "\x1a"
REDO = "\x19"
EVERYWHERE = "\x01"
REDRAW = "\x0c"
SAVE = "\x13"
OPEN_DICTIONARY = "\x04"
BACKSPACE = "\x7f"
ESCAPE = "\x1b"
TIME_LIMIT_SECONDS = 30


def pasted(text):
    return f"\x1b[200~{text}\x1b[201~"


class Editor:
    def __init__(self, *arguments):
        program = os.environ["PROGRAM"]
        self.pid, self.terminal = pty.fork()
        if self.pid == 0:
            fcntl.ioctl(0, termios.TIOCSWINSZ, struct.pack("HHHH", 24, 80, 0, 0))
            os.execve(program, [program, *arguments], {"TERM": "xterm", "HOME": os.getcwd()})
        self.press("", "quit")

    def read(self, deadline):
        ready, _, _ = select.select([self.terminal], [], [], max(deadline - time.monotonic(), 0))
        assert ready, "the program stopped drawing"
        try:
            return os.read(self.terminal, 65536)
        except OSError:  # This is how Linux says that the program has closed its terminal.
            return b""

    def press(self, keys, expected):
        """Types the keys, and waits until the text is drawn."""
        os.write(self.terminal, keys.encode())
        deadline, drawn = time.monotonic() + TIME_LIMIT_SECONDS, b""
        while expected.encode() not in drawn:
            more = self.read(deadline)
            assert more, f"it ended without drawing {expected!r}: {drawn!r}"
            drawn += more

    def finish(self, keys=""):
        os.write(self.terminal, (keys + QUIT).encode())
        deadline = time.monotonic() + TIME_LIMIT_SECONDS
        while self.read(deadline):
            pass
        assert os.waitpid(self.pid, 0)[1] == 0, "it didn't end cleanly"


def timed(label, step, *arguments):
    start = time.monotonic()
    result = step(*arguments)
    print(f"{label}: {time.monotonic() - start:.2f} s")
    return result
