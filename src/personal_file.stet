// Keeps the personal dictionary in step with its file, which its owner or a second editor may
// change at any time.
import io
import ./personal { Personal }
import ./personal_text

pub type PersonalFile {
  // What the file held when it was last read or saved.
  known: Frozen<Personal>,
}

pub fn PersonalFile.open(path: Path) -> (PersonalFile, Personal) {
  saved = read(path)
  (PersonalFile { known: Frozen.of(saved) }, saved)
}

pub fn PersonalFile.holds(self, dictionary: Personal) -> Bool { @known.value == dictionary }

// Saves what has changed in `mine`, and returns it together with what has changed in the file. A
// file that can't be understood is left as it is.
pub fn PersonalFile.sync(edit self, path: Path, mine: Personal) -> Personal {
  var merged = Personal {}
  if @holds(mine) {
    merged = read(path)
  } else {
    io.update(path, contents => {
      merged = personal.merge(@known, mine, decode(path, contents))
      personal_text.format(merged).into_bytes()
    })
  }

  @known = Frozen.of(merged)
  merged
}

fn read(path: Path) -> Personal {
  contents = io.read(path) catch io.Error { reason: :missing, .. } { return decode(path, none) }
  decode(path, contents)
}

fn decode(path: Path, contents: [u8]?) -> Personal {
  bytes = contents else return personal_text.parse(personal_text.introduction)
  personal_text.parse(bytes.utf8() else fail io.error(path, :not_utf8))
}
