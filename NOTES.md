# Notes

## Open questions
- Should other kinds of space and hyphen count too, such as the narrow no-break space (U+202F) or the full-width hyphen (U+FF0D)? Here they don't, since the ticket names only U+00A0, U+00AD, U+2010 and U+2011.

## Rules that must always hold
1. Whatever I'm offered is made of accepted words.
2. The same history gives me the same order, and a correction that I've accepted more often is never below one that I've accepted less.
3. My web addresses and my words with digits in them are never underlined or changed, whatever punctuation they have.
4. Backspace straight after an automatic correction gives me back exactly what I typed, and it isn't corrected there again.
5. Nothing is corrected for me unless it's misspelled and I taught the program that correction.
6. I don't lose my letter or my dictionary, even if the power fails during a save or another program has changed the file.
7. While the editor runs, no entry leaves my dictionary unless I confirmed its removal or a copy has it. Undo counts as confirming it.
8. A correction that I marked "never" is never made for me, whatever its capitals. Choosing or redoing one is my own doing.
9. Undoing any number of steps gives back exactly the text that I had before them, and redoing them gives back exactly the text that I had after.
10. Undo takes from my dictionary only what that step put there.
11. A word that I put back is still left alone wherever undo or redo brings it back.
12. Ctrl-A changes nothing in my letter but that mistake, and never part of a word, whatever kind of hyphen it has.
13. One Ctrl-Z takes back all that Ctrl-A did, in the letter and in the dictionary.
14. Taking in the dictionary's file never loses a "never" that I added there.
15. Putting one word back never spares another that's already in my letter.

## Other rules
- A correction becomes automatic by itself once it's three acceptances ahead of every other correction of the same mistake.
- A "never" for two words doesn't stop a correction of one of them, so "a teh -> a the, never" doesn't stop "teh -> the".
- Backspace or undo stops a correction for that spelling in that place, whatever its capitals, until the program ends. That outlasts edits around the word or inside it, and stops corrections that take in a neighboring word too.
- A put-back word that's erased or undone keeps its place, counted in words from where the erasing stopped. Only a word of that spelling that I type or paste in that place is left alone for it. One that slides there isn't, and nor is one that undo or redo brings, unless it's the put-back word itself.
- In counting that place, a word counts if it starts at or after where the erasing stopped. Numbers count, and punctuation doesn't. "well-known" and "don;t" are one word each, and "ti,e" and "example.com" are two. Words that Delete took before reaching the put-back word don't count, and more erasing back from that point does.
- A word counts as already in my letter if any of its letters was there when a put-back word last lost one.
- In telling whether a list is full, a word that's listed twice counts once, capitals have to match ("Cats" isn't "cat" plus "s"), and my dictionary's words don't count.
- The endings are -s, -ed, -ing, -er, -ers, -est, -ly, -ness, 's and the usual contractions, with the English rules for joining them ("stopped", "carries", "hoping"). The list doesn't say which words are verbs or irregular, so "childs" is accepted. Names take only -s and 's, and small words such as "the" and "that" take only endings with apostrophes. A few common exceptions are known, such as "having", "ours", "won't" and "publicly". No ending makes a small word with two of its later letters swapped, so "thy" doesn't bring "thier".
- Where the rules allow two spellings ("occured", "occurred") and the list has one, the other is refused.
- A listed word may also be capitalized or all in capitals, but a name needs its capital. Curly and straight apostrophes count as the same. A word with hyphens is accepted if it's listed, or if all its parts are.
- A soft hyphen (U+00AD) inside a word or an address doesn't split it or count in its spelling, and correcting that word drops it.
- U+2010 and U+2011 count as hyphens. Each hyphen of a correction keeps the kind that the word had there, and a word that had none gets the dictionary's. What a choice or a + puts in the dictionary has plain hyphens.
- A no-break space (U+00A0) ends an address or a word with digits, as a space does. Otherwise it counts as punctuation, so it sets off no correction, ends no step and doesn't make two words a pair.
- Everything between two blanks is left alone if it has a digit (even ² or ½), an @, a "://" or a dot between two letters, or begins with "www.", "http:" or "https:". So "done.Then" isn't checked.
- Where two pairs joined by a mark overlap, the left one is the word. Its neighbors' words are guessed however long it is. A word such as "ti,e" that's in the dictionary is accepted, but doesn't bring its halves and is never guessed.
- A word is finished once something else is typed after it, the cursor is moved, or Ctrl-Z or Ctrl-Y is pressed.
- Corrections undo one slip on a QWERTY keyboard, or two likely ones in a word of 5 to 20 letters. Among equally likely ones, small words come first, and words made with an ending, names and very short words last. Ties go alphabetically. An unlikely slip isn't undone if it gives a single letter other than "a" or "I", or a name that has also lost its capital, and no slip is looked for in a word of over 200 letters, or in text that's over three times as long as any word. A missing hyphen is only put in if some listed word has one.
- A correction that has been accepted before comes ahead of all that haven't. The same slip, such as "ei" for "ie", also counts as likelier in other words.
- If the dictionary's file and the editor both change one entry before the file is taken in, the editor's change wins, even if it's an undo or a redo, and no copy has the file's line. But a "never" that was added in the file stands, with the editor's count, or with the file's if the editor had removed the entry. The file is taken in within two seconds, unless it has a bad line.
- Saving sorts the dictionary's file, and moves its comments to the top. If it has several lines for one correction, the highest count stands. "Never" comes before "always", on one line or on several.
- Any text in the dictionary's file that can be understood is taken in, even none. A file that's deleted while the editor runs is written again, and one that can't be understood counts as unsaved.
- The copy that's made before a loss includes what the editor hadn't saved yet. A second editor counts as another program, an entry whose capitals are changed counts as removed, and one that loses its "never" counts as lowered. The latest loss stays at the top of both screens, and all of them are printed when the program ends.
- A key that withdraws the question about removing an entry also does its usual job, unless it's Esc.
- A letter's file that another program has changed or deleted counts as unsaved, even if nothing was typed. Ctrl-Q then doesn't quit until Ctrl-O has written it again.
- An automatic correction is made when a space or a line break is typed after the word and its punctuation. Pasting corrects nothing, though a space that's typed after a pasted word does, and an automatic correction doesn't count as an acceptance. The Backspace that undoes one leaves the space or line break in place.
- A step is a run of typed characters up to and including the next space or line break, a run of Backspaces, a run of Deletes, a paste, a choice from the menu in however many places, a +, or an automatic correction, which follows the typing that set it off. Another kind of step, a cursor key, Tab, Ctrl-D, Ctrl-Z or Ctrl-Y ends a run, and saves and pauses don't. An edit that changes nothing makes no step, ends no run and drops nothing that could be redone.
- Undo goes back without limit, across saves, to the letter as this run opened it. A new step drops what could be redone, and moving doesn't. Undo puts the cursor where it was just before the step, and redo where it was just after.
- Ctrl-Z and Ctrl-Y close an open menu first, and set off no correction. Backspace after either simply deletes, even if there was nothing to undo or redo. The bottom line says so if there was nothing, and names the words of a choice, a + or an automatic correction. On the dictionary's screen they do nothing, and don't withdraw its question.
- Backspace straight after an automatic correction counts as undoing that step, but leaves the bottom line to the hints. Neither undo nor redo of an automatic correction changes a count.
- Undoing a choice takes one off the correction's present count. If the choice created the entry, and that leaves it at 0 with no mark, the entry goes. Undoing + removes the word. Redo gives back what the undo took. A choice whose count was too high to be raised has nothing to take back.
- Changes on the dictionary's screen or in its file aren't steps, and they stand. No earlier step touches an entry that I removed by hand, even once it's entered again, and redo doesn't bring it back. If undo finds its entry gone or already at 0, or redo finds its word already added, that step leaves the dictionary alone from then on. Its text is still undone and redone.
- In the menu, Ctrl-A accepts the selected choice, and makes that correction wherever else the letter has the same mistake. That's the same whole word, capitals and the kinds of apostrophe and hyphen aside, or the same two words with one space between them. Where two places overlap, the menu's own wins, and otherwise the earlier. A place that's left alone blocks no other.
- Ctrl-A leaves alone a word that I put back, unless the menu is open on that very place.
- Ctrl-A leaves alone a word that's accepted in its own capitals, such as the name "Teh" when the mistake is "teh".
- Ctrl-A makes a correction that I marked "never" in the other places too, since I chose it and asked for them all. The mark stays.
- Each place gets the capitals that the correction would have in its own menu, and is left alone if those wouldn't make accepted words. However many places change, it's one acceptance.
- Enter, a digit or Ctrl-A closes the menu, and the cursor keeps its place in the text. One that's just before a corrected place stays before it, and one that's inside goes to its end.
- After Ctrl-A the bottom line says `Corrected "teh" in 3 places.` (or `1 place`), with the mistake as the menu's own place had it, and then the usual notice if the correction is now automatic. What doesn't fit the line is cut off, as with any notice. With no menu, or one that has no choices, Ctrl-A does nothing.
