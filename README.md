# Spelling While You Write

A terminal editor for letters. It underlines unknown words, ranks corrections by likely slips of the fingers, and learns the mistakes that you keep making.

    stet build
    tmp/main --words sample/words.txt letter.txt

The word list is UTF-8 text with a word on each line. The sample has only some 750 words, so for real letters give it a full list, such as /usr/share/dict/words. Common English endings needn't be listed.

| Key | What it does |
|-|-|
| Tab | Offers corrections for the nearest unknown word, looking back from the cursor first |
| 1 to 7, or Up, Down and Enter | Accepts one, and leaves the cursor where you were typing |
| +, in that menu | Adds the word to your dictionary |
| Tab, Shift-Tab or Esc, in that menu | Goes to an earlier or a later unknown word, or closes it. Typing closes it too |
| Backspace | Straight after an automatic correction, puts back what you typed and leaves it alone there |
| Ctrl-D | Opens your dictionary, to add and remove entries or say which are automatic |
| Ctrl-S, Ctrl-Q | Saves, or saves and quits |

The arrows, Home, End, Page Up, Page Down, Ctrl-Home and Ctrl-End move the cursor. There's no selection, and no general undo.

Try typing `teh`, Tab, Enter and a space, three times over. The fourth `teh` is corrected as you type the space.

## Your files
The letter and your dictionary are saved every two seconds, and when the program ends. If another program has changed the letter, it isn't overwritten until you press Ctrl-O. What can't be saved at the end is printed.

The dictionary is ~/.local/share/spell/personal.txt (or spell/personal.txt under XDG_DATA_HOME), unless you give `--personal FILE`. You can edit it by hand, even while the editor is running:

    # A word, a correction that's being learned, and two that you've decided about
    Zoë
    teh -> the, accepted 2
    ds -> dear sir, always
    fomr -> form, accepted 7, never

## What's proved
- Every word of every suggestion passes the test that decides what's underlined. That test itself, with its endings and capitals, is only tested.
- A correction that you've accepted more often is never below one that you've accepted less. Accepting one adds one to its count and to no other.
- No words are taken for checking from a run of text that has a digit from 0 to 9 or a "://". Finding the runs, and the other signs of an address, are only tested.
- Undoing an automatic correction restores the text and the cursor exactly, and marks the word as kept. While it's marked, that text isn't corrected again. That the mark follows the word through later edits is only tested.
- An automatic correction only replaces text that isn't accepted, and only by accepted words. It needs an entry for that mistake which is marked "always", or has been accepted at least three times and isn't marked "never". That the words put in are that entry's is only tested.
- Merging the dictionary with its file keeps each side's changes, and the editor's where both have changed one entry.

## What's only tested
The keys and the screen, wrapping, which corrections are found and how likely each is, and that their order doesn't depend on the order of the word list or of your history. So is saving, with power cuts, failing disks and two editors at once.

test/run.py runs the built program with 500,000 words, 20,000 dictionary entries and a 1 MB letter. A key then takes about a millisecond, or about 80 ms if the whole letter is one paragraph.
