// Keeps the personal dictionary in step with its file, which its owner or a second editor may
// change at any time.
import io
import ./personal { Personal }
import ./personal_text

pub type PersonalFile {
  // What the file held when it was last read or saved.
  known: Frozen<Personal>,
}

pub fn PersonalFile.open(path: Path) -> (PersonalFile, Personal) {
  saved = read(path) else personal_text.parse(personal_text.introduction)
  (PersonalFile { known: Frozen.of(saved) }, saved)
}

pub fn PersonalFile.holds(self, dictionary: Personal) -> Bool { @known.value == dictionary }

// Saves what has changed in `mine`, and returns it together with what has changed in the file. A
// file that can't be understood is left as it is, and one that has been deleted is written again.
pub fn PersonalFile.sync(edit self, path: Path, mine: Personal) -> Personal {
  if @holds(mine) {
    if read(path) is some(theirs) {
      @known = Frozen.of(theirs)
      return theirs
    }

    if mine.words.is_empty() and mine.corrections.is_empty() { return mine }
  }

  var merged = Personal {}
  io.update(path, contents => {
    theirs = if contents is some(bytes) { decode(path, bytes) } else { @known.value }
    merged = personal.merge(@known, mine, theirs)
    personal_text.format(merged).into_bytes()
  })

  @known = Frozen.of(merged)
  merged
}

// Returns none if there's no such file.
fn read(path: Path) -> Personal? {
  decode(path, io.read(path) catch io.Error { reason: :missing, .. } { return none })
}

fn decode(path: Path, bytes: [u8]) -> Personal {
  personal_text.parse(bytes.utf8() else fail io.error(path, :not_utf8))
}
