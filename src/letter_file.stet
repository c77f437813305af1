// Reading and saving the letter, which is plain text.
import file_changes { Snapshot }
import io

pub type LetterFile {
  // What the file held when it was last read or saved.
  known: Snapshot,
  // A save that fails may still have replaced the file, and that isn't another program's change.
  failed_attempt: Text? = none,
}

// Returns the letter too, which is empty if there's no such file yet.
pub fn LetterFile.open(path: Path) -> (LetterFile, Text) {
  known = file_changes.snapshot(path)
  text: Text = if known.bytes is some(contents) {
    contents.utf8() else fail io.error(path, :not_utf8)
  } else {
    ""
  }

  (LetterFile { known }, text)
}

pub fn LetterFile.holds(self, text: Str) -> Bool {
  @failed_attempt is none and (@known.bytes else []) == text.bytes
}

// Fails with `changed`, and leaves the file alone, if another program has changed it.
pub fn LetterFile.save(edit self, path: Path, text: Str) {
  claim never uses files except [file_changes.snapshot, Snapshot.replace_if_unchanged]

  if @holds(text) { return }
  if @failed_attempt is some(attempt) {
    current = file_changes.snapshot(path)
    if current.bytes is some(contents) and contents == attempt.bytes { @known = current }
  }

  @failed_attempt = text
  @known.replace_if_unchanged(path, text)
  @known = Snapshot { bytes: copy text.bytes }
  @failed_attempt = none
}

// Lets the next save replace whatever the file holds now.
pub fn LetterFile.allow_overwrite(edit self, path: Path) { @known = file_changes.snapshot(path) }
