# Spelling While You Write

A terminal editor for letters. It underlines unknown words, ranks corrections by likely slips of the fingers, and learns the mistakes that you keep making.

    stet build
    tmp/main --words sample/words.txt letter.txt

The word list is UTF-8 text with a word on each line. The sample has only some 750 words, so for real letters give it a full list, such as /usr/share/dict/words. Common English endings needn't be listed.

| Key | What it does |
|-|-|
| Tab | Offers corrections for the nearest unknown word, looking back from the cursor first |
| 1 to 7, or Up, Down and Enter | Accepts one, and leaves the cursor where you were typing |
| Ctrl-A, in that menu | Accepts the selected one, and makes it wherever else the letter has that mistake |
| +, in that menu | Adds the word to your dictionary |
| Tab, Shift-Tab or Esc, in that menu | Goes to an earlier or a later unknown word, or closes it. Typing closes it too |
| Backspace | Straight after an automatic correction, puts back what you typed and leaves it alone there |
| Ctrl-Z, Ctrl-Y | Undoes the latest step, or redoes the latest one undone |
| Ctrl-D | Opens your dictionary, to add and remove entries or say which are automatic |
| Delete, on that screen | If the input is empty, asks whether to remove the selected entry. Enter removes the one named, more Deletes do nothing, and any other key keeps it |
| Ctrl-S, Ctrl-Q | Saves, or saves and quits |

The arrows, Home, End, Page Up, Page Down, Ctrl-Home and Ctrl-End move the cursor. There's no selection.

Try typing `teh`, Tab, Enter and a space, three times over. The fourth `teh` is corrected as you type the space.

Ctrl-A corrects the same whole word, or the same two words with one space between them, whatever their capitals and apostrophes, and each place keeps its own. It counts as one acceptance and is one step. Other than the menu's own place, it leaves alone a word that you put back, and one that's accepted with the capitals that it has, such as a name.

A step is a word with its space, a run of Backspaces or of Deletes, a paste, a choice from the menu, a + or an automatic correction. Undo goes back without limit, across saves, to the letter as you opened it. Undoing a choice or a + also takes back what it taught your dictionary, and undoing an automatic correction does what Backspace does straight after it. What you change on the dictionary's screen or in its file isn't undone. Ctrl-Z doesn't suspend the program.

Three punctuation keys have neighbors: `;` has l, p and the apostrophe, `,` has m, k and l, and `[` has p and the apostrophe. Two words joined by one of them count as one if a neighbor in its place makes an accepted word, capitals aside, and such words are its first guesses. So `don;t` is mended like any other mistake, while `yes,no` stays two words.

## Your files
The letter and your dictionary are saved every two seconds, and when the program ends. If another program has changed or deleted the letter, you're warned, and it isn't written again until you press Ctrl-O. What can't be saved at the end is printed, and copied to a new file such as unsaved-letter-1.txt in the dictionary's usual folder, even if you've closed the window.

The dictionary is ~/.local/share/spell/personal.txt (or spell/personal.txt under XDG_DATA_HOME), unless you give `--personal FILE`. A link that leads out of that usual folder is refused, so give `--personal` the real file instead. You can edit the dictionary by hand, even while the editor is running:

    # A word, a correction that's being learned, and two that you've decided about
    Zoë
    teh -> the, accepted 2
    ds -> dear sir, always
    fomr -> form, accepted 7, never

A "never" covers every correction of that mistake that differs only in capitals or the kind of apostrophe, even one that's marked "always". Those are still offered, and keep their own lines, counts and marks.

If a change to the dictionary's file removes an entry, lowers a count or takes off a "never", the running editor first saves the dictionary as it was, to a new file such as old-dictionary-1.txt beside the copies of unsaved work. It tells you how many entries were affected, and the copy's name. You can give the copy to `--personal`, or paste its lines back. Until a copy can be written, the editor keeps its entries, leaves the file alone and warns you. It never removes a copy.

## What's proved
The numbers are those of the rules in NOTES.md. A proof covers the calls that return, so none says that the program can't panic.

1. **Accepted words.** Every word of every choice in an open menu passes the test that decides what's underlined, with the dictionary as it is now. That test itself, with its endings and capitals, is only tested.
2. **Order.** In the menu, a correction that you've accepted more often is never below one that you've accepted less, and only those after the seventh are left out. Choosing one puts it in and adds one to its count, and counting it changes no other.
   - The order in which you accepted corrections leaves no trace in the dictionary's counts, and equal dictionaries put the same suggestions in the same order. That they also find the same suggestions, and think each as likely, is only tested.
   - A correction that you taught for a word is among its suggestions, if it can be fitted to the word's capitals and is then accepted. Fitting it is only tested.
3. **Addresses and digits.** Nothing is picked for underlining, or replaced from the menu or automatically, in text between two blanks that has a digit from 0 to 9, an @, a "://" or a dot between two letters from A to Z. Other scripts' digits and letters, a bare "www." or "http:", and drawing the underlines are only tested.
4. **Backspace.** In any state of the editor, if a space or a line break sets off a correction, Backspace gives back exactly the text and the cursor that you typed, and marks the word. A marked word isn't corrected automatically, alone or with a neighbor. The mark follows it through every move, and every edit that isn't inside it. That it's found again after an edit inside it is only tested.
5. **Automatic corrections.** A space or a line break changes nothing else in the letter, unless it replaces text that isn't accepted by accepted words. That needs an entry for the mistake which no "never" covers, and which is marked "always" or has been accepted three times more than any rival. That the words put in are that entry's, but for capitals and apostrophes, is checked on every call. Any other character goes in as you typed it, unless it's + or the digit of a choice in the open menu. That a taught correction does get made is only tested.
6. **Your files.** When the editor's screen closes or fails, the letter is written to its file, found to be there already, or printed and the run fails. It also fails unless the dictionary was brought into step with its file. A save only asks to replace what the editor last read or wrote, or its own text, and Ctrl-O counts as reading. Merging the dictionary with its file keeps each side's changes, and the editor's where both have changed one entry. The dictionary's format, what's written to its file, printing it, and the exit code are only tested. So are the copies of unsaved work, which are all that's left of it if the window has closed.
7. **Your entries.** A save leaves the editor with every entry that it had, no count lower and no "never" gone, unless the step that copies the dictionary as it was has succeeded. No copy replaces a file. What's in the copy, that it's made before the dictionary's file is written, what you're told, and asking before Delete removes an entry are only tested.
8. **"Never".** The change that's chosen for a space or a line break is never one that any entry for that mistake marks "never", capitals and apostrophes aside. Telling which spellings differ only in those is only tested.
9. **Undo and redo.** Ctrl-Z and Ctrl-Y go one step back or forward among the letter's texts, if there's one that way, and change none of those texts, however far away. An edit keeps every earlier text within reach, and one that begins a step adds the text from just before it. Where steps begin and end, and where the cursor goes, are only tested.
10. **What undo takes.** Taking back what a step taught changes no entry but its own. A correction loses one acceptance and keeps its mark, and goes only if the step created it and nothing is left in it. An entry that has been counted as removed by hand since the step isn't touched. If nothing else has changed the dictionary, it's then exactly as it was before the step, and redo makes it as it was after. That each step is given what it taught, and that every change by hand is looked at, are only tested.
11. **Put-back words.** Every word that's marked is marked again after an edit that's a step by itself is undone, after an undo is redone, and after a redo is undone. Runs of several keys, going several steps and back, and typing an undone word again are only tested.
12. **Ctrl-A.** It puts the selected choice in, adds one to its count and changes no other entry. Any other text that it replaces is that mistake, capitals and apostrophes aside, and is misspelled, clear of addresses and digits, and not put back. It's replaced by accepted words, and the rest of the letter stays as it was. That those words are the correction's, but for capitals and apostrophes, is checked on every call. With no menu or no choice, nothing changes. That it finds every place and only whole words, which of two overlapping places wins, telling which spellings differ only in capitals or apostrophes, each place's capitals and where the cursor goes are only tested.
13. **Undoing Ctrl-A.** In any state of the editor, Ctrl-Z straight after a Ctrl-A that accepted a choice gives back exactly the text, the cursor and the dictionary. If other keys or changes come between them, 9 and 10 apply.

src/key_rules.stet states 3, 4, 5, 12, 13 and the first sentence of 9 of the keys. Those proofs start from a key's event on the letter's screen, so reading the keys from the terminal is only tested.

## What's only tested
The other keys and the screen, wrapping, that unknown words are underlined, which words a mark joins, which corrections are guessed and how likely each is. One test makes a slip in an accepted word and expects the word back. Undo, redo and Ctrl-A are compared with a slow model that keeps the whole letter for each step. Saving is tested with power cuts, failing disks, two editors at once, and files that another program changes or deletes.

test/run.py runs the built program with 500,000 words, 20,000 dictionary entries and a 1 MB letter. A key then takes about a millisecond, or about 80 ms if the whole letter is one paragraph. It also corrects 10,000 places in a 1 MB letter, where Ctrl-A takes about 60 ms, and undoing or redoing it about 10 ms.

slow/undo.py, which the gate doesn't run, makes 100,000 steps in a 1 MB letter. Typing, undo and redo each stay at about half a millisecond a key, and a step takes about 300 bytes. Once 10,000 automatic corrections have been undone, a key takes 1 to 1.5 ms. Undoing a choice or a + takes about 7 ms with 20,000 dictionary entries.
