# Reviews

## 2027-01-07, at d054358
Everything below was seen in the built program, on a pseudo-terminal, with sample/words.txt. "The letter is" means that it's in its file at the start. ␣ is a space.

### Bugs, worst first

**1. A put-back word is corrected again, and an earlier word is spared in its place.** The dictionary has `teh -> the, always`, and the letter is `teh cat`. Type `␣teh␣`, and press Backspace to put it back. Press Backspace 9 more times, which leaves `teh`.
- Type `␣cat teh␣`, just as it was. The letter should be `teh cat teh␣`, since by NOTES.md a put-back word outlasts "typing it again, even in quotes or along with the text before it" (rule 4). It's `teh cat the␣`.
- Or paste `␣cat teh dog teh`, and press Tab and Ctrl-A. It should be `the cat teh dog the`, since the first "teh" was never put back and the second was. It's `teh cat the dog the`, and says "2 places". So Ctrl-A leaves a mistake in without warning, and changes the word that was put back.

Erasing the first "teh" too, and typing it all again, also gets the put-back word corrected.

**2. A put-back word is corrected again if the text before it is mended and gets longer, or was erased with Delete.** The dictionary has `teh -> the, always`, and the letter is empty. In each row, type the first column and press Backspace to put "teh" back. It should then stay "teh", by the same line of NOTES.md.

| Type | Then | Right | The program gave |
|-|-|-|-|
| `my ct teh␣` | Backspace 6 times, and type `at teh␣` | `my cat teh␣` | `my cat the␣` |
| `dont teh␣` | Backspace 5 times, Tab, Enter or Ctrl-A, and type `␣teh␣` | `don't teh␣` | `don't the␣` |
| `cat teh␣` | Home, Delete 8 times, and type `cat teh␣` | `cat teh␣` | `cat the␣` |

It does stay when "caat" is mended to "cat", or "fomr" to "form".

**3. Ctrl-A changes part of a word that has a soft or a non-breaking hyphen.** Text from web pages and word processors has both. The dictionary has `Tehran`, and the letter is `Teh<U+00AD>ran, teh<U+2011>cat and teh`, which reads as "Tehran, teh-cat and teh". Press Tab and Ctrl-A. Only the last word should change, since the ticket asks for the same whole word (its case 4), and rule 12 allows nothing else. The program says "3 places", and saves `The<U+00AD>ran, the<U+2011>cat and the`, so a rightly spelled name now reads "Theran". U+2010 does the same.

**4. Enter in the menu moves a cursor that's just before the word.** The letter is `teh cat`. Press Ctrl-Home, type `for␣`, press Tab and Enter, and type `me␣`. It should be `for me the cat`, since README.md says that accepting "leaves the cursor where you were typing". It's `for theme␣␣cat`. Ctrl-A in place of Enter gives the right text.

### For the owner to decide
These look deliberate, or no rule settles them, but each could hurt.
- **Should Ctrl-A say how many places it skipped?** With `teh -> the, always`, type `teh cat teh dog␣` and undo it all. Paste `teh cat teh dog teh`, and press Tab and Ctrl-A. It corrects "1 place", and doesn't mention the other two, which count as put back because undo went past their corrections. This bears on the first open question in NOTES.md.
- **Should Ctrl-A change paths and file names?** `~/teh/notes`, `teh_file` and `localhost/teh` all get "the", even off the screen. None is an address by the rule in NOTES.md.
- **Should entering a correction again take off its "never"?** With `teh -> the, accepted 7, never`, enter `teh -> the` on the dictionary's screen. The count stays and the mark goes, with no question or copy, so "teh" is corrected as you type.
- **Should the editor's change still win long after the file's?** NOTES.md says "up to two seconds later", but there's no limit while the file has a bad line. With `teh -> the, accepted 2`, add `, never` and the line `New York` by hand. The editor warns about that line. Accept "the" for "teh" some time later, and then mend the line. The "never" is gone, with no copy or notice, and "teh" is automatic.
- **Should two editors' acceptances add up?** If both accept one correction between two saves, its count goes up by one.
- **Should the notice that a correction is now automatic always fit?** After Ctrl-A on "internationalizatoin", 80 columns end at `is correcte…`.
- **Should an ending's wrong spelling be offered?** With a list that has only "stomach" and "begin", "stomachs" is underlined, "stomaches" is offered for it, and "begining" is accepted.

### Tried, with nothing found
- Ctrl-A with mixed capitals, both apostrophes, two words, slips onto punctuation, accents, CR LF, a byte-order mark and keys sent all at once.
- About 7,000 runs of random keys and pastes, with emoji, combining marks and control characters, on screens down to 2 by 2. None panicked. Half of them ended by undoing everything, which always gave back the letter and took back what was learned.
- Files reached through links, a link or a folder replaced while in use, a missing folder, a dictionary that's cut short, two editors on one letter, and four signals straight after typing. A save parts a letter from its hard links.
- Ctrl-A takes 0.4 s for 105,000 places in 10 MB, and a paste of 5 MB takes 0.5 s. With no blank at all in 1 MB, a key takes up to 0.9 s.

There was no full English word list to try.
