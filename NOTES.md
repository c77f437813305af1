# Notes

## Open questions
- Should losing a mark count as a loss? An old file that has the same entries and counts, but lacks a newer "never", is taken in with no copy and no message, and the correction may then be made again.
- Should a "never" for two words stop a correction of one of them? Here they're different mistakes, so "a teh -> a the, never" doesn't stop "teh -> the".

## Rules that must always hold
1. Whatever I'm offered is made of accepted words.
2. The same history gives me the same order, and a correction that I've accepted more often is never below one that I've accepted less.
3. My web addresses and my words with digits in them are never underlined or changed, whatever punctuation they have.
4. Backspace straight after an automatic correction gives me back exactly what I typed, and it isn't corrected there again.
5. Nothing is corrected for me unless it's misspelled and I taught the program that correction.
6. I don't lose my letter or my dictionary, even if the power fails during a save or another program has changed the file.
7. While the editor runs, no entry leaves my dictionary unless I confirmed its removal or a copy has it.
8. A correction that I marked "never" is never made for me, whatever its capitals.

## Other rules
- A correction becomes automatic by itself once it's three acceptances ahead of every other correction of the same mistake.
- Backspace stops a correction for that spelling in that place, whatever its capitals, until the program ends. That outlasts edits around the word and typing it again, even in quotes or along with the text before it, and stops corrections that take in a neighboring word too.
- Endings are allowed with any word list, even one that already has every form.
- The endings are -s, -ed, -ing, -er, -ers, -est, -ly, -ness, 's and the usual contractions, with the English rules for joining them ("stopped", "carries", "hoping"). The list doesn't say which words are verbs or irregular, so "childs" is accepted. Names take only -s and 's, and small words such as "the" and "that" take only endings with apostrophes. A few common exceptions are known, such as "having", "ours", "won't" and "publicly". No ending makes a small word with two of its later letters swapped, so "thy" doesn't bring "thier".
- Where the rules allow two spellings ("occured", "occurred") and the list has one, the other is refused.
- A listed word may also be capitalized or all in capitals, but a name needs its capital. Curly and straight apostrophes count as the same. A word with hyphens is accepted if it's listed, or if all its parts are.
- Everything between two blanks is left alone if it has a digit (even ² or ½), an @, a "://" or a dot between two letters, or begins with "www.", "http:" or "https:". So "done.Then" isn't checked.
- Where two pairs joined by a mark overlap, the left one is the word. Its neighbors' words are guessed however long it is. A word such as "ti,e" that's in the dictionary is accepted, but doesn't bring its halves and is never guessed.
- A word is finished once something else is typed after it, or the cursor is moved.
- Corrections undo one slip on a QWERTY keyboard, or two likely ones in a word of 5 to 20 letters. Among equally likely ones, small words come first, and words made with an ending, names and very short words last. Ties go alphabetically. An unlikely slip isn't undone if it gives a single letter other than "a" or "I", or a name that has also lost its capital, and no slip is looked for in a word of over 200 letters, or in text that's over three times as long as any word. A missing hyphen is only put in if some listed word has one.
- A correction that has been accepted before comes ahead of all that haven't. The same slip, such as "ei" for "ie", also counts as likelier in other words.
- If the dictionary's file and the editor both change one entry within the same two seconds, the editor's change wins. Saving sorts the file, and moves its comments to the top. If it has several lines for one correction, the highest count stands, and "never" comes before "always".
- Any text in the dictionary's file that can be understood is taken in, even none. A file that's deleted while the editor runs is written again, and one that can't be understood counts as unsaved.
- The copy that's made before a loss includes what the editor hadn't saved yet. A second editor counts as another program, and an entry whose capitals are changed counts as removed. The latest loss stays at the top of both screens, and all of them are printed when the program ends.
- A key that withdraws the question about removing an entry also does its usual job, unless it's Esc.
- A letter's file that another program has changed or deleted counts as unsaved, even if nothing was typed. Ctrl-Q then doesn't quit until Ctrl-O has written it again.
- An automatic correction is made when a space or a line break is typed after the word and its punctuation. Pasting corrects nothing, though a space that's typed after a pasted word does, and an automatic correction doesn't count as an acceptance. The Backspace that undoes one leaves the space or line break in place.
