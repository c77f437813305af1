# Spelling While You Write

This is a terminal editor for people who type letters in a hurry. It underlines the words that it doesn't know, and offers corrections, with the likeliest slips of the fingers first. It learns the mistakes that you keep making, and then corrects them as you type.

## Try it
Build the program, and start a letter with the sample word list and a new dictionary of your own:

    stet build
    tmp/main --words sample/words.txt --personal tmp/dictionary.txt tmp/letter.txt

1. Type `teh` and a space. The word is underlined.
2. Press Tab to see its corrections, and Enter to accept "the".
3. Do both twice more. The bottom line says that "teh" is corrected as you type from now on.
4. Type `teh` and a space again, and it becomes "the" by itself. Press Backspace to put back what you typed.
5. Press Ctrl-Q to save and quit.

Now tmp/letter.txt has `the the the teh `, and tmp/dictionary.txt ends with `teh -> the, accepted 3`.

The sample has only some 750 words, so for real letters give `--words` a full list, such as /usr/share/dict/words if you have it. Leave out `--personal` to keep your dictionary in its usual place.

## Keys
| Key | What it does |
|-|-|
| Tab | Offers corrections for the nearest unknown word, looking back from the cursor first |
| 1 to 7, or Up, Down and Enter | Accepts one, and leaves the cursor where you were typing |
| Ctrl-A, in that menu | Accepts the selected one, and makes it wherever else the letter has that mistake |
| +, in that menu | Adds the word to your dictionary |
| Tab, Shift-Tab or Esc, in that menu | Goes to an earlier or a later unknown word, or closes it. Typing closes it too |
| Backspace | Straight after an automatic correction, puts back what you typed and leaves it alone there |
| Ctrl-Z, Ctrl-Y | Undoes the latest step, or redoes the latest one undone |
| Ctrl-D | Opens your dictionary, to add and remove entries or say which are automatic |
| Delete, on that screen | If the input is empty, asks whether to remove the selected entry. Enter removes the one named, more Deletes do nothing, and any other key keeps it |
| Ctrl-S, Ctrl-Q | Saves, or saves and quits |

The arrows, Home, End, Page Up, Page Down, Ctrl-Home and Ctrl-End move the cursor. There's no selection.

## Your files
The letter and your dictionary are saved every two seconds, and when the program ends. If another program has changed or deleted the letter, you're warned, and it isn't written again until you press Ctrl-O. What can't be saved at the end is printed, and copied to a new file such as unsaved-letter-1.txt in the dictionary's usual folder, even if you've closed the window.

The dictionary is ~/.local/share/spell/personal.txt (or spell/personal.txt under XDG_DATA_HOME), unless you give `--personal FILE`. A link that leads out of that usual folder is refused, so give `--personal` the real file instead. You can edit the dictionary by hand, even while the editor is running:

    # A word, a correction that's being learned, and two that you've decided about
    Zoë
    teh -> the, accepted 2
    ds -> dear sir, always
    fomr -> form, accepted 7, never

A "never" that you add in the file stands, whatever the editor did to that entry before taking it in. If a change to the file removes an entry, lowers a count or takes off a "never", the running editor first saves the dictionary as it was, to a new file such as old-dictionary-1.txt beside the copies of unsaved work. It tells you how many entries were affected, and the copy's name. You can give the copy to `--personal`, or paste its lines back. Until a copy can be written, the editor keeps its entries, leaves the file alone and warns you. It never removes a copy.

## The finer points
**Word lists.** A word list is UTF-8 text with a word on each line. A list is *full* if at least 10,000 of its words are another of its words plus "s". A full list has to have each form of a word, since its words take only the endings with apostrophes, such as 's and n't, in checking and in offers. The words of any other list, and those in your dictionary, also take the common English endings, so "walk" brings "walks" and "walked".

**Learning.** The corrections that you've accepted come first in the menu. One becomes automatic once it's three acceptances ahead of every other for its mistake, or if you set it to "always".

**"Never".** Two texts are *spelled alike* if they differ only in capitals, in the kind of apostrophe or hyphen, or in how an accent is encoded. A "never" covers every correction of that mistake that's spelled alike, even one that says "always". Those are still offered, and keep their own lines, counts and settings.

**Ctrl-A.** It corrects each whole word that's spelled like the mistake, or each two words with one space between them, and each place keeps its own capitals, apostrophes and hyphens. It counts as one acceptance and is one step. Other than the menu's own place, it leaves alone a word that you put back, and one that's accepted with the capitals that it has, such as a name.

**Undo.** A step is a word with its space, a run of Backspaces or of Deletes, a paste, a choice from the menu, a + or an automatic correction. Undo goes back without limit, across saves, to the letter as you opened it. Undoing a choice or a + also takes back what it taught your dictionary, and undoing an automatic correction does what Backspace does straight after it. What you change on the dictionary's screen or in its file isn't undone. Ctrl-Z doesn't suspend the program.

**Put-back words.** A word that you put back and then erase or undo keeps its place, counted in words from where the erasing stopped. Only a word of that spelling that you type or paste in that place is left alone for it, never one that was already in the letter. The limit is that a different number of words before it makes a different place. If you erase `ct teh`, typing `cat teh` leaves "teh" alone, but typing `big cat teh` corrects it. Words that Delete took before reaching it don't count.

**Slips onto punctuation.** Three punctuation keys have neighbors: `;` has l, p and the apostrophe, `,` has m, k and l, and `[` has p and the apostrophe. Two words joined by one of them count as one if a neighbor in its place makes an accepted word, capitals aside, and such words are its first guesses. So `don;t` is mended like any other mistake, while `yes,no` stays two words.

**Typeset text.** Pasted text is checked as it reads. A soft hyphen doesn't split a word, U+2010 and U+2011 count as hyphens, and a no-break space ends an address or a number.

## Limits
- Text that's typed at the top of a letter goes in before its byte-order mark, if it has one.
- The dictionary's screen says "always" or "yes, learned" for a correction that's never made, because its mistake is an accepted word or has a digit.
- A mistake with a capital H and U+0331 is never learned, and the editor then takes its own save of the dictionary for another program's.
- Other spaces and hyphens, such as U+202F and U+FF0D, are punctuation. So in rule 10 of NOTES.md, "whatever kind of hyphen" means the plain one, U+00AD, U+2010 and U+2011.

## What's proved
The numbers are those of the rules in NOTES.md. Each proof stops somewhere, and the next section says where. "Misspelled" means not accepted.

1. **Accepted words.** Every choice in an open menu is made of words that are accepted with your dictionary as it is now.
2. **Order.** In the menu, a correction that you've accepted more often is never below one that you've accepted less, and only those after the seventh are left out. Choosing one puts it in and adds one to its count, and counting it changes no other. The edit that puts it in leaves the cursor in its place in the text, unless it was inside the mistake. The counts don't depend on the order in which you accepted corrections, and equal dictionaries put the same suggestions in the same order. A correction that you taught for a word is among its suggestions, if it can be fitted to the word's capitals and is then accepted.
3. **Addresses and digits.** Text between two spaces, tabs, line breaks or no-break spaces is never underlined or corrected if it has a digit from 0 to 9, an @, a "://" or a dot between two letters from A to Z.
4. **Put-back words.** Straight after an automatic correction, Backspace gives back exactly the text and the cursor that you had typed, and the word counts as put back. Such a word isn't corrected automatically, alone or with a neighbor. It still counts as put back as you move about and edit other text. It does again after you undo a single edit such as a paste or a choice, redo the step that you just undid, or undo the one that you just redid.
5. **Automatic corrections.** Typing a space or a line break changes nothing else, except that it may replace misspelled text with accepted words. That takes a correction in your dictionary that says "always", or is three acceptances ahead of every other for that mistake. That the words put in are that correction's is checked on every call. Any other character goes in as you typed it, unless it's + or the digit of a choice in the open menu.
6. **Your files.** When the editor's screen closes or fails, the letter is written to its file or found to be there already. If not, it's printed and the run fails. The run also fails if saving the dictionary reports an error. Saving the letter only asks to replace the editor's own text, or the version of the file that the editor has on record. Merging two versions of the dictionary keeps each side's changes, and the editor's where both changed one entry, except as 8 says.
7. **Your entries.** A save takes no entry from the editor, lowers no count and removes no "never", unless copying the dictionary as it was has succeeded. No copy replaces a file.
8. **"Never".** A space or a line break never sets off a correction that your dictionary says "never" to, or one that's spelled alike. Merging keeps a "never" that the file has gained, whatever the editor did to that entry. If the editor changed the entry, its count wins, and if it removed the entry, the file's count does.
9. **Undo and redo.** Ctrl-Z and Ctrl-Y go one step back or forward among the letter's versions, if there's one that way, and alter none of them. An edit keeps every earlier version within reach, and one that begins a step adds the version from just before it.

   Taking back what a step taught changes no entry but its own. A correction loses one acceptance and keeps its "always" or "never". It goes only if the step created it and nothing is left in it. If nothing else has changed the dictionary, it's then exactly as it was before the step, and redo makes it as it was after. An entry isn't touched if the editor has noticed that you removed it by hand since the step.
10. **Ctrl-A.** It puts the selected choice in, adds one to its count and changes no other entry. Any other text that it replaces is spelled like that mistake, is misspelled, doesn't count as put back and is clear of addresses and digits. It's replaced by accepted words, and the rest of the letter stays as it was. That those words are the correction's is checked on every call. With no menu or no choice, nothing changes. Ctrl-Z straight after a Ctrl-A that accepted a choice gives back exactly the text, the cursor and the dictionary.

## What's only tested
No proof says that the program can't panic. All of the proofs also rely on these jobs, which have tests and no proof:
- The program reads keys from the terminal, wraps the letter, draws the screen and underlines unknown words.
- It decides which words are accepted, with their endings and capitals, and which two a punctuation key joins.
- It tells which words are spelled alike.

The same goes for the keys that aren't named above, and for these parts of each rule:

| Rule | What has tests and no proof |
|-|-|
| 2. Order | The program guesses corrections, says how likely each is, and fits it to the word's capitals. Equal dictionaries find the same suggestions, and think each as likely. |
| 3. Addresses and digits | The rule also holds for other scripts' digits and letters, a soft hyphen beside the dot, and a bare "www." or "http:". |
| 4. Put-back words | The word is found again after you edit it, erase and retype it, undo a run of typing or deleting, or go several steps and back. No other word is spared in its stead. |
| 5. Automatic corrections | A correction that you taught does get made, and the dictionary's screen says which are automatic. |
| 6. Your files | The editor keeps its record of the letter's file right between saves, which is how it notices another program's change. It saves every two seconds, and survives power cuts. It reads the dictionary's format, merges the right versions and writes the result. If it can't save, it prints the dictionary, gives the right exit code and makes copies, which are all that's left of the work if the window has closed. |
| 7. Your entries | The copy has your dictionary in it, it's made before the dictionary's file is written, and you're told of it. The dictionary's screen removes only what you confirm. |
| 8. "Never" | A "never" is read from the file, and a save merges the right versions. |
| 9. Undo and redo | Steps begin and end where they should, and the cursor goes to the right place. Each step remembers what it taught, and the editor notices every removal by hand. |
| 10. Ctrl-A | It finds every place, and replaces only whole words. The right one of two overlapping places wins, each gets its own capitals, and the cursor keeps its place. |

One test makes a slip in an accepted word and expects the word back. Undo, redo and Ctrl-A are compared with a slow model that keeps the whole letter for each step, and can tell a word that was put back from another that's spelled alike. Saving is tested with power cuts, failing disks, two editors at once, and files that another program changes or deletes.

## Speed
These times are for 500,000 words, 20,000 dictionary entries and a 1 MB letter.
- A key in the letter takes about a millisecond, or about 80 ms if the whole letter is one paragraph.
- A key on the dictionary's screen takes about 25 to 40 ms, depending on the machine.
- Undoing a choice or a + takes about 7 ms.
- Ctrl-A takes about 60 ms for 10,000 places, and undoing or redoing that takes about 10 ms.

Undo stays quick in a long session. With a small dictionary and 100,000 steps, typing, undo and redo each take about half a millisecond a key, and a step takes about 300 bytes. Once 10,000 automatic corrections have been undone, a key takes about 1 ms.

## Working on it
AGENTS.md says where the code and the tests are, and NOTES.md has the rules. `stet prove --thorough` checks the proofs. `stet test --thorough --scripts` runs the tests, and test/run.py, which tries the example above and the largest sizes on the built program. slow/undo.py runs the long session, and takes some minutes.
