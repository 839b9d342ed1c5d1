#!/usr/bin/env python3
"""Plays the built program, $PROGRAM, in a large window, with 5,000 pieces already on the shelf."""
import fcntl
import json
import os
import pty
import select
import struct
import subprocess
import termios

PIECES = 5000
SHELF = "data/glassblower/shelf.json"


def visit(steps):
    """Types each group of keys, waits for its text to be drawn, and then quits."""
    keyboard, terminal = pty.openpty()
    fcntl.ioctl(terminal, termios.TIOCSWINSZ, struct.pack("4H", 70, 250, 0, 0))
    settings = {"XDG_DATA_HOME": os.path.abspath("data"), "TERM": "xterm", "COLORTERM": "truecolor"}
    program = subprocess.Popen([os.environ["PROGRAM"]], stdin=terminal, stdout=terminal, env=settings)
    os.close(terminal)
    try:
        for keys, text in [(b"", b"first move")] + steps:
            os.write(keyboard, keys)
            drawn, bytes_left = b"", 100_000_000
            while text not in drawn:
                assert bytes_left > 0 and select.select([keyboard], [], [], 30)[0], text
                drawn = drawn[-100:] + os.read(keyboard, 65536)
                bytes_left -= len(drawn)

        os.write(keyboard, b"q")
        try:
            while os.read(keyboard, 65536):
                pass
        except OSError:
            pass  # On Linux, this is how a read says that the program has closed the terminal.
        assert program.wait() == 0
    finally:
        program.kill()


def saved_pieces():
    with open(SHELF) as file:
        return json.load(file)["pieces"]


visit([(b" \r", b"Paid")])
[piece] = saved_pieces()
pieces = [{**piece, "id": str(number)} for number in range(PIECES)]
with open(SHELF, "w") as file:
    json.dump({"pieces": pieces}, file)

visit([(b" \r", b"Paid"), (b"s", b"5001 of 5001")])
assert saved_pieces()[:-1] == pieces
