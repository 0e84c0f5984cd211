#!/usr/bin/env python3
# Plays the built program, PROGRAM, on a terminal of its own. Each test has an empty folder, so it
# can be run alone: name it on the command line.
import fcntl
import os
import pty
import re
import select
import struct
import subprocess
import sys
import tempfile
import termios
import time

PROGRAM = os.path.abspath(os.environ["PROGRAM"])
SAVE = "moon.save"
REDRAW = "\x0c"  # Ctrl-L, so that the whole screen is sent and not just what changed

# Columns and rows. The large screen shows all the ground at once.
SMALL = (80, 24)
LARGE = (300, 100)

# Every game is on seed 1. These steps wait for the briefing, and bank the ice south of the lander.
BRIEFING = ("", "Press Enter")
BANK_A_SAMPLE = [
    BRIEFING,
    ("\rl" + "j" * 10 + "pjjjdr", "Plan: 10 turns"),
    ("t\r", "1 new sample banked"),
]


def read(terminal, deadline):
    """Returns the next output, or nothing once the program has closed the terminal."""
    ready, _, _ = select.select([terminal], [], [], max(deadline - time.monotonic(), 0))
    assert ready, "the program went quiet"
    try:
        return os.read(terminal, 1 << 16)
    except OSError:
        return b""


def words(output):
    """The program often moves the cursor in place of drawing a space."""
    return re.sub(rb"(\x1b\[[0-9;?]*[A-Za-z]| )+", b" ", output)


def play(steps, quit_keys, size=SMALL):
    """Types each group of keys and waits for the text beside it, and then quits.

    A step that's a function is called instead, while the game stays open.
    """
    columns, rows = size
    terminal, other_end = pty.openpty()
    fcntl.ioctl(other_end, termios.TIOCSWINSZ, struct.pack("HHHH", rows, columns, 0, 0))
    game = subprocess.Popen(
        [PROGRAM, "--seed", "1", SAVE],
        stdin=other_end,
        stdout=other_end,
        stderr=other_end,
        env={**os.environ, "TERM": "xterm-256color"},
        start_new_session=True,
    )
    os.close(other_end)
    deadline = time.monotonic() + 50
    try:
        for step in steps:
            if callable(step):
                step()
                continue

            keys, expected = step
            print(f"typing {keys!r}, and waiting for {expected!r}")
            if keys:
                os.write(terminal, (keys + REDRAW).encode())
            output = b""
            while expected.encode() not in words(output):
                more = read(terminal, deadline)
                assert more, f"the program ended after {output[-500:]}"
                output += more

        os.write(terminal, quit_keys.encode())
        while read(terminal, deadline):
            pass
        assert game.wait(10) == 0
    finally:
        game.kill()


def test_a_sample_banked_by_hand_is_there_after_a_restart():
    # There's ice 19 km east of the lander, and Earth is in view from the crater's rim.
    to_the_rim = "l" * 15 + " " * 6
    play([
        BRIEFING,
        ("\r" + to_the_rim + "llll", "Press d to drill"),
        ("dt", "No signal"),
        ("hhhhht", "1 new sample banked"),
        (" q", "Quit without saving?"),
    ], quit_keys="y")
    play([
        ("", "Banked 1 of 8"),
        ("t", "0 new samples banked"),
        ("f" + ">" * 30, "+240 turns"),
    ], quit_keys="q", size=LARGE)


def test_a_restart_carries_on_from_a_plan_and_follows_240_transmissions():
    play(BANK_A_SAMPLE, quit_keys="q")
    play([
        ("", "Day 3, 15:00"),
        ("p" + "t" * 241, "The plan is full"),
        ("\r", "Followed 240 of 240"),
    ], quit_keys="q", size=LARGE)


def test_a_plan_of_240_rests_is_followed():
    play([
        BRIEFING,
        ("\rp" + " " * 241, "The plan is full"),
        ("\r", "Followed 240 of 240"),
    ], quit_keys="qy")


def test_a_restart_finds_only_the_turns_that_she_kept():
    play([
        BRIEFING,
        ("\rp" + " " * 240 + "\r", "Day 31, 00:00"),
        ("u", "Took back the last turn"),
        ("ut", "Game saved"),
    ], quit_keys="q")
    play([
        ("", "Day 30, 21:00"),
        ("u", "nothing to take back"),
    ], quit_keys="q")


def test_q_asks_if_the_save_is_deleted_and_does_not_wait_on_a_pipe_in_its_place():
    play(BANK_A_SAMPLE + [
        lambda: os.remove(SAVE),
        ("q", "The file no longer holds your save."),
        lambda: os.mkfifo(SAVE),
        ("nq", "The file no longer holds your save."),
        lambda: os.remove(SAVE),
        ("nt", "Game saved"),
    ], quit_keys="q")


def test_it_takes_a_second_t_to_replace_the_save_of_another_window():
    play(BANK_A_SAMPLE + [
        lambda: play([
            ("", "Day 3, 15:00"),
            (" " * 8 + "t", "Game saved"),
        ], quit_keys="q"),
        ("t", "the file holds a different save"),
        lambda: play([("", "Day 4, 15:00")], quit_keys="q"),
        ("t", "Game saved"),
    ], quit_keys="q")


def test_she_is_warned_of_a_plan_and_a_drilling_that_would_strand_her():
    play([
        BRIEFING,
        ("\rl" + "j" * 10 + "pjjjd" + " " * 20, "No sure way to sunlight"),
        ("\x08", "Suit 18%"),  # Backspace, sent as Ctrl-H
        ("pjjj" + " " * 20, "After drilling you'd have no sure way to sunlight."),
    ], quit_keys="qy")


def test_the_way_to_sunlight_is_sought_after_every_key_of_a_full_plan_in_shadow():
    play([
        BRIEFING,
        ("\rph" + "t" * 239, "240 of 240 entries"),
        ("s", "no way to certain sunlight"),
    ], quit_keys="q", size=LARGE)


def main():
    home = os.getcwd()
    for name in sys.argv[1:] or [name for name in globals() if name.startswith("test_")]:
        print(name)
        with tempfile.TemporaryDirectory(dir=home) as folder:
            os.chdir(folder)
            globals()[name]()
            os.chdir(home)


main()
