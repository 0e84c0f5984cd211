#!/usr/bin/env python3
# Plays the built program, PROGRAM, on a terminal of its own: it saves, quits and resumes.
import fcntl
import os
import pty
import re
import select
import struct
import subprocess
import termios
import time

REDRAW = "\x0c"  # Ctrl-L, so that the whole screen is sent and not just what changed


def read(terminal, deadline):
    """Returns the next output, or nothing once the program has closed the terminal."""
    ready, _, _ = select.select([terminal], [], [], max(deadline - time.monotonic(), 0))
    assert ready, "the program went quiet"
    try:
        return os.read(terminal, 1 << 16)
    except OSError:
        return b""


def words(output):
    """The program often moves the cursor in place of drawing a space."""
    return re.sub(rb"(\x1b\[[0-9;?]*[A-Za-z]| )+", b" ", output)


def play(columns, rows, steps, quit_keys, file="moon.save"):
    """Types each group of keys and waits for the text beside it, and then quits.

    A step that's a function is called instead, while the game stays open.
    """
    terminal, other_end = pty.openpty()
    fcntl.ioctl(other_end, termios.TIOCSWINSZ, struct.pack("HHHH", rows, columns, 0, 0))
    game = subprocess.Popen(
        [os.environ["PROGRAM"], "--seed", "1", file],
        stdin=other_end,
        stdout=other_end,
        stderr=other_end,
        env={**os.environ, "TERM": "xterm-256color"},
        start_new_session=True,
    )
    os.close(other_end)
    deadline = time.monotonic() + 50
    try:
        for step in steps:
            if callable(step):
                step()
                continue

            keys, expected = step
            print(f"typing {keys!r}, and waiting for {expected!r}")
            if keys:
                os.write(terminal, (keys + REDRAW).encode())
            output = b""
            while expected.encode() not in words(output):
                more = read(terminal, deadline)
                assert more, f"the program ended after {output[-500:]}"
                output += more

        os.write(terminal, quit_keys.encode())
        while read(terminal, deadline):
            pass
        assert game.wait(10) == 0
    finally:
        game.kill()


# On seed 1 there's ice 19 km east of the lander, and Earth is in view from the crater's rim.
to_the_rim = "l" * 15 + " " * 6
play(80, 24, [
    ("", "Press Enter"),
    ("\r" + to_the_rim + "llll", "Press d to drill"),
    ("dt", "No signal"),
    ("hhhhht", "1 new sample banked"),
    (" q", "Quit without saving?"),
], quit_keys="y")

# This screen is large enough to show all the ground at once.
play(300, 100, [
    ("", "Banked 1 of 8"),
    ("t", "0 new samples banked"),
    ("f" + ">" * 30, "+240 turns"),
], quit_keys="q")

# A plan fetches the ice south of the lander, and a restart carries on from its transmission.
play(80, 24, [
    ("", "Press Enter"),
    ("\rl" + "j" * 10 + "pjjjdr", "Plan: 10 turns"),
    ("t\r", "1 new sample banked"),
], quit_keys="q", file="plan.save")

# The longest plans are all rests, or all transmissions.
play(300, 100, [
    ("", "Day 3, 15:00"),
    ("p" + "t" * 241, "The plan is full"),
    ("\r", "Followed 240 of 240"),
], quit_keys="q", file="plan.save")

play(80, 24, [
    ("", "Press Enter"),
    ("\rp" + " " * 241, "The plan is full"),
    ("\r", "Followed 240 of 240"),
], quit_keys="qy", file="rests.save")

# The last turn of the longest plan is taken back, and a restart finds only the turns that she kept.
play(80, 24, [
    ("", "Press Enter"),
    ("\rp" + " " * 240 + "\r", "Day 31, 00:00"),
    ("u", "Took back the last turn"),
    ("ut", "Game saved"),
], quit_keys="q", file="back.save")

play(80, 24, [
    ("", "Day 30, 21:00"),
    ("u", "nothing to take back"),
], quit_keys="q", file="back.save")

# The save is deleted, and then replaced by a pipe that nobody writes to, which mustn't freeze `q`.
bank = [("", "Press Enter"), ("\rl" + "j" * 10 + "pjjjdrt\r", "1 new sample banked")]
play(80, 24, bank + [
    lambda: os.remove("gone.save"),
    ("q", "The file no longer holds your save."),
    lambda: os.mkfifo("gone.save"),
    ("nq", "The file no longer holds your save."),
    lambda: os.remove("gone.save"),
    ("nt", "Game saved"),
], quit_keys="q", file="gone.save")

# A second window saves a day later, and the first has to press `t` twice to replace that.
play(80, 24, bank + [
    lambda: play(80, 24, [
        ("", "Day 3, 15:00"),
        (" " * 8 + "t", "Game saved"),
    ], quit_keys="q", file="shared.save"),
    ("t", "the file holds a different save"),
    lambda: play(80, 24, [("", "Day 4, 15:00")], quit_keys="q", file="shared.save"),
    ("t", "Game saved"),
], quit_keys="q", file="shared.save")

# She is warned of a plan, and of a drilling, that would strand her. Backspace is sent as Ctrl-H.
play(80, 24, [
    ("", "Press Enter"),
    ("\rl" + "j" * 10 + "pjjjd" + " " * 20, "No sure way to sunlight"),
    ("\x08", "Suit 18%"),
    ("pjjj" + " " * 20, "After drilling you'd have no sure way to sunlight."),
], quit_keys="qy", file="stranded.save")

# The way to sunlight is sought after every key of the longest plan, which ends in shadow.
play(300, 100, [
    ("", "Press Enter"),
    ("\rph" + "t" * 239, "240 of 240 entries"),
    ("s", "no way to certain sunlight"),
], quit_keys="q", file="stranded.save")
