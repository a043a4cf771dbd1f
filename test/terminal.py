"""Runs the built program, $PROGRAM, on a pseudo-terminal, for the scripts in this folder."""
import fcntl
import os
import pty
import re
import select
import struct
import subprocess
import termios

ROWS, COLUMNS = 40, 120


class Terminal:
    def __init__(self, *arguments):
        self.keyboard, terminal = pty.openpty()
        fcntl.ioctl(terminal, termios.TIOCSWINSZ, struct.pack("4H", ROWS, COLUMNS, 0, 0))
        self.program = subprocess.Popen(
            [os.environ["PROGRAM"], *arguments], stdin=terminal, stdout=terminal
        )
        os.close(terminal)
        self.output = b""

    def text(self):
        """Replays the output, which has only the cells that changed, to get the whole screen."""
        cells, row, column = {}, 1, 1
        drawn = self.output.decode(errors="ignore")
        for numbers, command, char in re.findall(r"\x1b\[([0-9;?]*)(.)|(.)", drawn):
            if command == "H":
                row, column = map(int, numbers.split(";"))
            elif command == "K":
                cells[row] = {}
            elif char:
                cells.setdefault(row, {})[column] = char
                column += 1
        return "\n".join(
            "".join(cells[row].get(column, " ") for column in range(1, COLUMNS + 1))
            for row in sorted(cells)
        )

    def press(self, keys, expected):
        """Types the keys, and waits until the screen shows the expected text."""
        os.write(self.keyboard, keys.encode())
        while expected not in self.text():
            is_ready, _, _ = select.select([self.keyboard], [], [], 50)
            if not is_ready:
                self.program.kill()
                raise AssertionError(f"expected {expected!r} in\n{self.text()}")
            self.output += os.read(self.keyboard, 65536)

    def quit(self, keys):
        os.write(self.keyboard, keys.encode())
        try:
            while os.read(self.keyboard, 65536):
                pass
        except OSError:
            pass  # On Linux, this is how a read says that the program has closed the terminal.
        assert self.program.wait() == 0
