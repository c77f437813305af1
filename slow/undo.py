#!/usr/bin/env python3
"""Makes over 100,000 steps in a 1 MB letter, undoes them all and redoes them, and prints what a key
and a step cost. It takes some minutes:  stet build && PROGRAM=$PWD/tmp/main slow/undo.py"""
import os
import random
import sys
import tempfile
import time
from pathlib import Path

sys.path.insert(0, str(Path(__file__).resolve().parent.parent / "test"))
from editor import BACKSPACE, ESCAPE, OPEN_DICTIONARY, REDO, REDRAW, SAVE, UNDO, Editor

ROUNDS = int(os.environ.get("ROUNDS", 10_000))

# A mistake that's mended by hand, and one that's corrected automatically.
ROUND = "teh" + BACKSPACE * 2 + "he a a a a teh a\r"
ROUND_TEXT = "the a a a a the a\n"
ROUND_STEPS = 10


def press_and_wait(editor, keys):
    """Opening the dictionary shows that every key has been handled."""
    editor.press(keys + OPEN_DICTIONARY, "Your dictionary")
    editor.press(ESCAPE + REDRAW, "book.txt")


def report(editor, label, keys, times):
    start = time.monotonic()
    batch = 1000 // len(keys)
    for done in range(0, times, batch):
        press_and_wait(editor, keys * min(batch, times - done))
    each = (time.monotonic() - start) * 1000 / (len(keys) * times)
    status = Path(f"/proc/{editor.pid}/status").read_text()
    megabytes = int(status.split("VmRSS:")[1].split()[0]) // 1024
    print(f"{label}: {each:.2f} ms a key, {megabytes} MB", flush=True)


def expect_letter(editor, text):
    press_and_wait(editor, SAVE)
    assert Path("book.txt").read_text() == text


def main():
    rng = random.Random(1)
    book = "".join(" ".join(rng.choices(["the", "cat"], k=100)) + "\n" for _ in range(2500))
    Path("words.txt").write_text("a\ncat\nthe\n")
    Path("mine.txt").write_text("teh -> the, always\n")
    Path("book.txt").write_text(book)
    editor = Editor("book.txt", "-w", "words.txt", "-p", "mine.txt")
    line, sample_steps = "the cat the cat a a\r", 600
    steps = sample_steps + ROUNDS * ROUND_STEPS

    report(editor, "typing at first", line, 100)
    report(editor, f"making {steps} steps", ROUND, ROUNDS)
    report(editor, "typing after them", line, 100)
    report(editor, "undoing that", UNDO, sample_steps)
    report(editor, "undoing all", UNDO, steps)
    expect_letter(editor, book)
    report(editor, "redoing all", REDO, steps)
    expect_letter(editor, book + line.replace("\r", "\n") * 100 + ROUND_TEXT * ROUNDS)
    report(editor, "typing after redoing", line, 100)
    report(editor, "undoing all again", UNDO, steps + sample_steps)
    report(editor, "typing after undoing", line, 100)
    editor.finish()


with tempfile.TemporaryDirectory() as folder:
    os.chdir(folder)
    main()
