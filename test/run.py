#!/usr/bin/env python3
"""Types into the built program, PROGRAM, on a pseudo-terminal, and checks what it saves."""
import os
import random
import time
from pathlib import Path

from editor import (
    BACKSPACE, EVERYWHERE, OPEN_DICTIONARY, REDO, REDRAW, SAVE, UNDO, Editor, pasted, timed,
)

SAMPLE = str(Path(__file__).resolve().parent.parent / "sample" / "words.txt")


def write_a_letter():
    Path("words.txt").write_text("cat\nthe\n")
    Editor("letter.txt", "--words", "words.txt").finish("Teh\t1 cat\r")
    assert Path("letter.txt").read_text() == "The cat\n"
    assert Path(".local/share/spell/personal.txt").read_text().endswith("teh -> the, accepted 1\n")


def follow_the_readme():
    """Its example, key for key."""
    editor = Editor("example.txt", "--words", SAMPLE, "--personal", "example-dictionary.txt")
    editor.press("teh \t\r" * 3, "from now on")
    editor.press("teh " + REDRAW, "Backspace puts it back")
    editor.finish(BACKSPACE)
    assert Path("example.txt").read_text() == "the the the teh "
    assert Path("example-dictionary.txt").read_text().endswith("\nteh -> the, accepted 3\n")


def undo_without_being_suspended():
    editor = Editor("undone.txt", "--words", "words.txt")
    editor.press("the cat" + UNDO + OPEN_DICTIONARY + UNDO + "zorb", "zorb")
    editor.finish()
    assert Path("undone.txt").read_text() == "the "


def close_the_window_on_unsaved_work():
    editor = Editor("contested.txt", "--words", "words.txt")
    Path("contested.txt").write_text("other")
    editor.press("Dear Sir", "Sir")
    os.close(editor.terminal)
    os.waitpid(editor.pid, 0)
    assert Path("contested.txt").read_text() == "other"
    assert Path(".local/share/spell/unsaved-letter-1.txt").read_text() == "Dear Sir"


def save_an_old_copy_over_the_dictionary():
    Path("names.txt").write_text("Anna\nBrno\n")
    editor = Editor("note.txt", "--words", "words.txt", "--personal", "names.txt")
    Path("older.txt").write_text("Anna\n")
    Path("older.txt").replace("names.txt")
    editor.press("", "removed or lowered 1 entry")
    editor.finish()
    assert Path(".local/share/spell/old-dictionary-1.txt").read_text() == "Anna\nBrno\n"


def work_at_full_size():
    """A list of 500,000 words, 20,000 entries in the dictionary, and a letter as long as a book."""
    rng = random.Random(1)
    words = ["".join(rng.choices("abcdefgilmnoprstu", k=rng.randint(4, 12))) for _ in range(510_000)]
    listed, added = words[:500_000], words[500_000:]
    Path("large.txt").write_text("\n".join(listed + ["the", "internationalization"]))
    Path("mine.txt").write_text("".join(f"{word}\n{word}x -> {word}, accepted 3\n" for word in added))

    for name, line_break in [("paragraphs", "\n"), ("one paragraph", " ")]:
        book = line_break.join(" ".join(rng.choices(listed, k=100)) for _ in range(1200)) + " "
        Path("book.txt").write_text(book)
        editor = timed(f"{name}: start", Editor, "book.txt", "-w", "large.txt", "-p", "mine.txt")
        timed(f"{name}: a sentence", editor.press, "the " * 10 + added[0] + "x ", "Corrected")
        timed(f"{name}: corrections", editor.press, "itnernationalizatoin\t", "internationalization")
        timed(f"{name}: accept and undo", editor.press, "1" + UNDO, "Undid correcting")
        timed(f"{name}: redo and save", editor.finish, UNDO * 5 + REDO * 6)
        expected = book + "the " * 10 + added[0] + " internationalization"
        assert Path("book.txt").read_text() == expected


def correct_all_through_a_book():
    """1 MB in 10,000 lines, each with one mistake. The second correction moves the text too."""
    for mistake, fix in [("teh", "the"), ("dont", "don't")]:
        line = "the cat and the dog go " * 2 + mistake + " for me and you" * 3 + " stay\n"
        before = line * 10_000
        after = before.replace(mistake, fix)
        assert len(before) >= 1_000_000
        Path("draft.txt").write_text(before)
        editor = Editor("draft.txt", "-w", SAMPLE, "-p", f"{mistake}.txt")
        editor.press("\t", "Ctrl-A")
        for key, notice, letter in [
            (EVERYWHERE, f'Corrected "{mistake}" in 10000 places.', after),
            (UNDO, "Undid correcting", before),
            (REDO, "Redid correcting", after),
        ]:
            start = time.monotonic()
            editor.press(key + REDRAW, notice)
            seconds = time.monotonic() - start
            print(f"{mistake}: {notice}: {seconds:.2f} s")
            assert seconds < 1
            editor.press(SAVE + REDRAW, "saved")
            assert Path("draft.txt").read_text() == letter
        editor.finish()
        assert Path(f"{mistake}.txt").read_text().endswith(f"{mistake} -> {fix}, accepted 1\n")


def correct_a_typeset_book_with_a_full_list():
    """500,000 words, and 1 MB with every kind of hyphen. Then a word is put back at its end, and
    it's all undone and pasted again."""
    rng = random.Random(2)
    stems = ["".join(rng.choices("abcdefgilmnoprtu", k=8)) for _ in range(250_000)]
    Path("full.txt").write_text("".join(f"{stem}\n{stem}s\n" for stem in stems) + "the cat Tehran")
    Path("teh.txt").write_text("teh -> the, always\n")
    line = "Teh\u00adran the\u2011cat teh\u2010cat te\u00adh\u00a05 " + "the cat " * 8 + "\n"
    book = line * 10_000
    paste = pasted(book)
    editor = timed("typeset: start", Editor, "typeset.txt", "-w", "full.txt", "-p", "teh.txt")
    timed("typeset: paste", editor.press, paste + "teh ", "Corrected")
    timed("typeset: undo", editor.press, UNDO * 4 + REDRAW, "Nothing to undo")
    timed("typeset: paste again", editor.press, paste + "teh teh " + REDRAW, "Corrected")
    timed("typeset: corrections", editor.press, "\t\t", "Ctrl-A")
    timed("typeset: Ctrl-A", editor.press, EVERYWHERE + REDRAW, "in 10000 places")
    editor.finish()
    expected = book.replace("te\u00adh", "the") + "teh the "
    assert Path("typeset.txt").read_text(encoding="utf-8") == expected


def correct_with_many_letters():
    """A large list may have words from other scripts."""
    foreign = "\n".join(chr(0x4E00 + index) for index in range(1200))
    Path("mixed.txt").write_text(f"internationalization\n{foreign}", encoding="utf-8")
    editor = Editor("short.txt", "--words", "mixed.txt")
    timed("many letters: corrections", editor.press, "itnernationalizatoin\t", "internationalization")
    editor.finish()


write_a_letter()
follow_the_readme()
undo_without_being_suspended()
close_the_window_on_unsaved_work()
save_an_old_copy_over_the_dictionary()
work_at_full_size()
correct_all_through_a_book()
correct_a_typeset_book_with_a_full_list()
correct_with_many_letters()
