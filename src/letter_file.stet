// Reading and saving the letter, which is plain text.
import file_changes { Snapshot }
import io

pub type LetterFile {
  // What the file held when it was last read or saved.
  known: Snapshot,
  // A save that fails may still have replaced the file, and that isn't another program's change.
  failed_attempt: Text? = none,
}

// Returns the letter too, which is empty if there's no such file yet.
pub fn LetterFile.open(path: Path) -> (LetterFile, Text) {
  known = file_changes.snapshot(path)
  text: Text = if known.bytes is some(contents) {
    contents.utf8() else fail io.error(path, :not_utf8)
  } else {
    ""
  }

  (LetterFile { known }, text)
}

pub fn LetterFile.holds(self, text: Str) -> Bool {
  @failed_attempt is none and (@known.bytes else []) == text.bytes
}

// Fails with `changed`, and leaves the file alone, if another program has changed or deleted it.
// It looks even if there's nothing new to save, since the editor may now have the only copy.
pub fn LetterFile.save(edit self, path: Path, text: Str) {
  claim never uses files except [file_changes.snapshot, Snapshot.replace_if_unchanged]

  // It only succeeds if it has just written the letter, or has just read it from the file.
  claim if succeeds {
    (any Snapshot.replace_if_unchanged(_, to, data, _) returned _ {
      to == path and data == text.bytes
    })
      or (any file_changes.snapshot(from, _) returned found {
        from == path and (found.bytes else []) == text.bytes
      })
  }

  // It only writes over what it knew of, or the editor's own work.
  claim before Snapshot.replace_if_unchanged(replaced, _, _, _) {
    replaced.bytes == (old @known).bytes
      or (replaced.bytes is some(contents)
        and (contents == text.bytes
          or (old @failed_attempt is some(attempt) and contents == attempt.bytes)))
  }

  current = file_changes.snapshot(path)
  if current.bytes != @known.bytes {
    if not @is_own_work(current, text) { fail io.error(path, :changed) }
    @known = current
  } else if @holds(text) {
    return
  }

  @failed_attempt = text
  @known.replace_if_unchanged(path, text)
  @known = Snapshot { bytes: copy text.bytes }
  @failed_attempt = none
}

// Whether a file has nothing but the editor's own work, so that replacing it loses nobody else's.
fn LetterFile.is_own_work(self, file: Snapshot, text: Str) -> Bool {
  contents = file.bytes else return false
  contents == text.bytes or (@failed_attempt is some(attempt) and contents == attempt.bytes)
}

// Lets the next save replace whatever the file holds now.
pub fn LetterFile.allow_overwrite(edit self, path: Path) { @known = file_changes.snapshot(path) }
