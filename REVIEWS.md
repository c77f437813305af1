# Reviews

## 2027-01-07, at d054358
Everything below was seen in the built program, on a pseudo-terminal, with sample/words.txt. "The letter is" means that it's in its file at the start. ␣ is a space.

### Bugs, worst first

Bugs 1 to 4 have been mended. They were about put-back words that were erased, other kinds of hyphen, and the cursor after Enter in the menu.

### For the owner to decide
These look deliberate, or no rule settles them, but each could hurt.
- **Should Ctrl-A say how many places it skipped?** With `teh -> the, always`, type `teh cat teh dog␣` and undo it all. Paste `teh cat teh dog teh`, and press Tab and Ctrl-A. It corrects "1 place", and doesn't mention the other two, which count as put back because undo went past their corrections. This bears on the first open question in NOTES.md.
- **Should Ctrl-A change paths and file names?** `~/teh/notes`, `teh_file` and `localhost/teh` all get "the", even off the screen. None is an address by the rule in NOTES.md.
- **Should entering a correction again take off its "never"?** With `teh -> the, accepted 7, never`, enter `teh -> the` on the dictionary's screen. The count stays and the mark goes, with no question or copy, so "teh" is corrected as you type.
- **Should two editors' acceptances add up?** If both accept one correction between two saves, its count goes up by one.
- **Should the notice that a correction is now automatic always fit?** After Ctrl-A on "internationalizatoin", 80 columns end at `is correcte…`.
- **Should an ending's wrong spelling be offered?** With a list that has only "stomach" and "begin", "stomachs" is underlined, "stomaches" is offered for it, and "begining" is accepted.

### Tried, with nothing found
- Ctrl-A with mixed capitals, both apostrophes, two words, slips onto punctuation, accents, CR LF, a byte-order mark and keys sent all at once.
- About 7,000 runs of random keys and pastes, with emoji, combining marks and control characters, on screens down to 2 by 2. None panicked. Half of them ended by undoing everything, which always gave back the letter and took back what was learned.
- Files reached through links, a link or a folder replaced while in use, a missing folder, a dictionary that's cut short, two editors on one letter, and four signals straight after typing. A save parts a letter from its hard links.
- Ctrl-A takes 0.4 s for 105,000 places in 10 MB, and a paste of 5 MB takes 0.5 s. With no blank at all in 1 MB, a key takes up to 0.9 s.

There was no full English word list to try.

## 2027-01-07, at 5446fb5
The code is the same as above. This review looked elsewhere, with the built program in tmux and on a pseudo-terminal. The word list is sample/words.txt, except that "the full list" is the 122,000 American words that Vim's `:spelldump` gives. The bugs are numbered on from those above, and none of them loses work.

### Bugs, worst first

**5. Text that's typed at the top of a letter goes in before its byte-order mark.** Some Windows programs begin a UTF-8 file with one. The letter is `<U+FEFF>he cat`. Press Ctrl-Home, type `T`, and press Ctrl-End. The file should be `<U+FEFF>The cat`, with nothing underlined, since the screen reads "The cat" and both words are listed. It's saved as `T<U+FEFF>he cat`, and the "T" is underlined. Tab and Enter then give "Athe cat".

Adding a first line, such as "Dear sir", also takes the mark from the start of the file and leaves it hidden in the text, with no warning.

**6. The dictionary's screen calls a correction automatic when it will never be made.** In each row, type the mistake and a space, and then press Ctrl-D. The word stays as typed, as rules 3 and 5 require. So the Automatic column should say no, as it does for "no, not a known word" and "no, another one is".

| Entry | Why it's never made | The column says |
|-|-|-|
| `form -> from, always` | "form" is listed | always |
| `i -> I, always` or `cant -> can't, always` | the full list has "i" and "cant" | always |
| `b4 -> before, always` | it has a digit | always |
| `teh -> the, accepted 3` | + has since added "teh" | yes, learned |

These words aren't underlined either, so a writer who trusts that column sends the letter with "i" and "cant" in it.

**7. The editor takes its own save for another program's change, and never learns the correction.** This needs a rare letter: a capital with a separate accent, whose small form is a single character, such as the H̱ of transliterated Hebrew. The letter and the dictionary are empty. Type `H<U+0331>at`, and press Tab, Enter (for "Hat"), and Ctrl-S twice. Nothing else has touched the dictionary, so there should be no warning. The editor says "Another program removed or lowered 1 entry", and writes old-dictionary-1.txt.
- Ctrl-Z then says that it "left your dictionary alone", and the entry stays. README.md says that undoing a choice takes back what it taught.
- Accepting it four times, with those saves after each, should give a count of 4 and make it automatic. It gave four copies, and two lines that look alike, each with "accepted 1". The fifth wasn't corrected.

### For the owner to decide
- **Should -ings be an ending?** The sample has "meet" and "feel", but "meetings" and "feelings" are underlined. Tab and Enter turn them into "meeting's" and "feeling's".
- **Should a mistake be corrected when punctuation joins it to the next word?** With `teh -> the, always`, typing `teh—cat␣`, `teh...cat␣`, `teh,cat␣` or `teh/cat␣` corrects nothing, while `cat,teh␣` is corrected.
- **Is a `[` still a slip when a `]` closes it?** `letter[s]` is underlined, and Tab and Enter give `letter's]`.
- **Should the menu stay open when the dictionary's file changes?** Press Tab on "teh", and add an unrelated word to the file. The menu closes by itself within two seconds, so the 1 that was meant for it gives `teh1`, which is never underlined.
- **Should the menu scroll in a short window?** With 8 rows, Tab on "fo" shows four of its choices. Up and Enter put in "no", which was never on the screen.
- **Should the dictionary's input refuse a paste of several lines?** Pasting `teh -> the` and `fomr -> form` together makes the one entry `teh -> the fomr -> form`.
- **Is Tab's speed, and the dictionary screen's, good enough at these sizes?** With 20,000 entries, a key on that screen takes about 110 ms, so 100 Downs take 11 s. README.md gives "about a millisecond" for a key at that size. With the full list, Tab on "responsibilites" takes 0.03 s, but 8 s and 490 MB once the dictionary has 2,500 different Chinese characters.

### Tried, with nothing found
- About 1,600 single slips in words, names, possessives, hyphenated words and pairs, with mixed capitals. Wherever the menu had room, it had the word that was meant, in the right capitals, unless the slip took away the only hyphen, the only curly apostrophe, or one letter of a two-letter word with capitals. Also about 150 common misspellings, against the full list.
- The same menus after 50 choices and a restart, with the lines of the word list and the dictionary shuffled.
- 360 screens compared with a model for their text, cursor and underlines, after random cursor keys. They had tabs, wide characters, CR LF and words longer than a row, at 12 to 80 columns.
- The dictionary's screen: paging, a paste or Ctrl-S during the question about removing, control characters, keys sent all at once, and Ctrl-C.
- Saving while keys keep coming, a paste that pauses for 3 s, resizing, and Backspace after an automatic correction with a save, a changed dictionary and Ctrl-D in between.
- Piping the program into its own letter, a letter in UTF-16 or with NULs, a name of 250 bytes, file modes, an empty XDG_DATA_HOME, the usual folder as a link or removed while in use, and a copy given to `--personal`.

A file that the user may not write wasn't tried, since this ran as root.
