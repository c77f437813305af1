# Notes

## Open questions
There are none.

## Rules that must always hold
1. **Accepted words.** Whatever I'm offered is made of accepted words.
2. **Order.** The same history gives me the same order, and a correction that I've accepted more often is never below one that I've accepted less.
3. **Addresses and digits.** My web addresses and my words with digits in them are never underlined or changed, whatever punctuation they have.
4. **Put-back words.** Backspace straight after an automatic correction gives me back exactly what I typed. It isn't corrected there again, wherever undo or redo brings it back, and putting it back never spares another word that's already in my letter.
5. **Automatic corrections.** Nothing is corrected for me unless it's misspelled and I taught the program that correction.
6. **My files.** I don't lose my letter or my dictionary, even if the power fails during a save or another program has changed the file.
7. **My entries.** While the editor runs, no entry leaves my dictionary unless I confirmed its removal or a copy has it. Undo counts as confirming it.
8. **"Never".** A correction that I said "never" to is never made for me, whatever its capitals, and taking in the dictionary's file never loses a "never" that I added there. Choosing or redoing such a correction is my own doing.
9. **Undo and redo.** Undoing any number of steps gives back exactly the text that I had before them, and redoing them gives back exactly the text that I had after. Undo takes from my dictionary only what that step put there.
10. **Ctrl-A.** It changes nothing in my letter but that mistake, and never part of a word, whatever kind of hyphen it has. One Ctrl-Z takes back all that it did, in the letter and in the dictionary.

## Other rules
SPEC.md and README.md give the rest.

### Which words are checked and accepted
- Text is left alone, as far as a space, a tab, a line break or a no-break space on each side, if it has a digit (even ² or ½), an @, a "://" or a dot between two letters, or begins with "www.", "http:" or "https:". So "done.Then" isn't checked.
- Apart from ending such text, a no-break space (U+00A0) is punctuation. It sets off no correction, ends no step and doesn't make two words a pair.
- A word is finished once something else is typed after it, the cursor is moved, or Ctrl-Z or Ctrl-Y is pressed.
- A listed word may also be capitalized or all in capitals, but a name needs its capital. Curly and straight apostrophes count as the same. A word with hyphens is accepted if it's listed, or if all its parts are.
- A soft hyphen (U+00AD) doesn't count in the spelling of a word or an address, and correcting that word drops it.
- Where two pairs that are joined by a punctuation key overlap, the left one is the word. Its neighbors' words are guessed however long it is. A word such as "ti,e" that's in the dictionary is accepted, but doesn't bring its halves and is never guessed.
- The endings are -s, -ed, -ing, -er, -ers, -est, -ly, -ness, 's and the usual contractions, with the English rules for joining them ("stopped", "carries", "hoping"). The list doesn't say which words are verbs or irregular, so "childs" is accepted. Names take only -s and 's, and small words such as "the" and "that" take only endings with apostrophes. A few common exceptions are known, such as "having", "ours", "won't" and "publicly". No ending makes a small word with two of its later letters swapped, so "thy" doesn't bring "thier".
- Where the rules allow two spellings ("occured", "occurred") and the list has one, the other is refused.
- In telling whether a list is full, a word that's listed twice counts once, capitals have to match ("Cats" isn't "cat" plus "s"), and my dictionary's words don't count.

### The menu
- Corrections undo one slip on a QWERTY keyboard, or two likely ones in a word of 5 to 20 letters. Among equally likely ones, small words come first, and words made with an ending, names and very short words last. Ties go alphabetically. An unlikely slip isn't undone if it gives a single letter other than "a" or "I", or a name that has also lost its capital, and no slip is looked for in a word of over 200 letters, or in text that's over three times as long as any word. A missing hyphen is only put in if some listed word has one.
- A slip that I've corrected in one word, such as "ei" for "ie", counts as likelier in others.
- Each hyphen of a correction keeps the kind that the word had there, and a word that had none gets the dictionary's. What a choice or a + puts in the dictionary has plain hyphens.
- Choosing closes the menu. A cursor that's just before a corrected place stays before it, and one that's inside goes to its end.
- Where two of Ctrl-A's places overlap, the menu's own wins, and otherwise the earlier. Each gets the capitals that the correction would have in its own menu, and is left alone if those wouldn't make accepted words. A place that's left alone blocks no other. A "never" doesn't stop Ctrl-A in any place, and stays in the dictionary.
- After Ctrl-A the bottom line says `Corrected "teh" in 3 places.` (or `1 place`), with the mistake as the menu's own place had it, and then the notice that the correction is now automatic, if it is. What doesn't fit the line is cut off.

### Automatic corrections and put-back words
- An automatic correction is made when a space or a line break is typed after the word and its punctuation, and doesn't count as an acceptance. Pasting corrects nothing, though a space that's typed after a pasted word does.
- A "never" for two words doesn't stop a correction of one of them, so "a teh -> a the, never" doesn't stop "teh -> the".
- The Backspace that puts a word back leaves the space or line break in place. It counts as undoing that step, but leaves the bottom line to the hints.
- A put-back word is left alone in its place, whatever its capitals, until the program ends. That outlasts edits around the word or inside it, and stops corrections that take in a neighboring word too.
- In finding an erased put-back word's place, a word counts if it starts at or after where the erasing stopped, so more erasing back from there adds to the count. Numbers count, and punctuation doesn't. "well-known" and "don;t" are one word each, and "ti,e" and "example.com" are two.
- A word that slides into that place isn't spared, and nor is one that undo or redo brings there, unless it's the put-back word itself. A word counts as already in my letter if any of its letters was there when a put-back word last lost one.

### Undo and redo
- A run of typing goes up to and including the next space or line break, and an automatic correction is the step after it. Another kind of step, a cursor key, Tab, Ctrl-D, Ctrl-Z or Ctrl-Y ends any run, and saves and pauses don't.
- A new step drops what could be redone, and moving doesn't. An edit that changes nothing makes no step, ends no run and drops nothing.
- Undo puts the cursor where it was just before the step, and redo where it was just after.
- Ctrl-Z and Ctrl-Y close an open menu first, and set off no correction. Backspace after either simply deletes, even if there was nothing to undo or redo. The bottom line says so if there was nothing, and names the words of a choice, a + or an automatic correction. On the dictionary's screen they do nothing, and don't withdraw its question.
- Undoing a choice takes one off the correction's present count. If the choice created the entry, and that leaves it at 0 with no "always" or "never", the entry goes. Undoing + removes the word. Redo gives back what the undo took. An automatic correction has nothing to take back, and nor has a choice whose count was too high to be raised.
- No earlier step touches an entry that I removed by hand, even once it's entered again, and redo doesn't bring it back. If undo finds its entry gone or already at 0, or redo finds its word already added, that step leaves the dictionary alone from then on. Its text is still undone and redone.

### The files and the dictionary's screen
- A letter's file that another program has changed or deleted counts as unsaved, even if nothing was typed. Ctrl-Q then doesn't quit until Ctrl-O has written it again.
- The dictionary's file is taken in within two seconds, if its text can be understood, even if it has none. One that can't be understood counts as unsaved, and one that's deleted while the editor runs is written again.
- If the file and the editor both change one entry before the file is taken in, the editor's change wins, even if it's an undo or a redo, and no copy has the file's line. But a "never" that was added in the file stands, with the editor's count, or with the file's if the editor had removed the entry.
- Saving sorts the dictionary's file, and moves its comments to the top. If it has several lines for one correction, the highest count stands. "Never" comes before "always", on one line or on several.
- The copy that's made before a loss includes what the editor hadn't saved yet. A second editor counts as another program, an entry whose capitals are changed counts as removed, and one that loses its "never" counts as lowered. The latest loss stays at the top of both screens, and all of them are printed when the program ends.
- A key that withdraws the question about removing an entry also does its usual job, unless it's Esc.
