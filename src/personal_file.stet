// Keeps the personal dictionary in step with its file, which its owner or a second editor may
// change at any time.
import file_changes
import io
import ./copies
import ./personal { Personal }
import ./personal_text

pub type PersonalFile {
  // What the file held when it was last read or saved.
  known: Frozen<Personal>,
  // Made for a change that then couldn't be taken in. Otherwise each try would make another.
  unused_copy: Path? = none,
  pub readonly losses: List<Loss> = [],
}

// A change to the file that removed or lowered some entries, and the copy that still has them.
pub data Loss { entries: Int, copy_path: Path }

pub Loss is Shown {
  fn text(self) -> LogLine {
    noun: LogLine = if @entries == 1 { "entry" } else { "entries" }
    "Another program removed or lowered {@entries} {noun}. Your dictionary as it was: {@copy_path}"
  }
}

type NeedsCopy {}

pub data NoCopy { reason: LogLine }

pub NoCopy is Shown {
  fn text(self) -> LogLine {
    "its file has lost entries, and no copy can be kept: {@reason}"
  }
}

pub fn PersonalFile.open(path: Path) -> (PersonalFile, Personal) {
  saved = read(path) else personal_text.parse(personal_text.introduction)
  (PersonalFile { known: Frozen.of(saved) }, saved)
}

pub fn PersonalFile.holds(self, dictionary: Personal) -> Bool { @known.value == dictionary }

// Saves what has changed in `mine`, and returns it together with what has changed in the file. A
// file that can't be understood is left as it is, and one that has been deleted is written again.
// A change that removes or lowers an entry is only taken in once there's a copy of `mine`.
pub fn PersonalFile.sync(edit self, path: Path, mine: Personal) -> Personal {
  claim if succeeds {
    personal.loses_nothing(mine, result)
      or any keep_copy(copied, _) returned _ { identical(copied, mine) }
  }

  var has_copy = false
  loop {
    merged = @exchange(path, mine, has_copy) catch NeedsCopy(_) {
      @unused_copy = keep_copy(mine, @unused_copy) catch e { fail NoCopy { reason: "{e}" } }
      has_copy = true
      continue
    }

    // This is counted now, since the file may have changed again while the copy was made.
    entries = personal.count_lost(mine, merged)
    if entries > 0 {
      copy_path = @unused_copy.take() else panic("a loss is refused until there's a copy")
      @losses.push(Loss { entries, copy_path })
    }

    return merged
  }
}

// Fails with NeedsCopy before it changes anything, since nothing can be written during an update.
fn PersonalFile.exchange(edit self, path: Path, mine: Personal, has_copy: Bool) -> Personal {
  if @holds(mine) {
    if read(path) is some(theirs) {
      refuse_loss(mine, theirs, has_copy)
      @known = Frozen.of(theirs)
      return theirs
    }

    if mine.words.is_empty() and mine.corrections.is_empty() { return mine }
  }

  var merged = Personal {}
  io.update(path, contents => {
    theirs = if contents is some(bytes) { decode(path, bytes) } else { @known.value }
    merged = personal.merge(@known, mine, theirs)
    refuse_loss(mine, merged, has_copy)
    personal_text.format(merged).into_bytes()
  })

  @known = Frozen.of(merged)
  merged
}

fn refuse_loss(mine: Personal, next: Personal, has_copy: Bool) {
  if not has_copy and personal.count_lost(mine, next) > 0 { fail NeedsCopy {} }
}

// Returns a file that has the dictionary, which is `earlier` if that still does.
pub fn keep_copy(dictionary: Personal, earlier: Path?) -> Path {
  text = personal_text.format(dictionary)
  if earlier is some(path) and file_changes.snapshot(path).bytes == text.bytes { return path }
  copies.save("old-dictionary", text)
}

// Returns none if there's no such file.
fn read(path: Path) -> Personal? {
  decode(path, io.read(path) catch io.Error { reason: :missing, .. } { return none })
}

fn decode(path: Path, bytes: [u8]) -> Personal {
  personal_text.parse(bytes.utf8() else fail io.error(path, :not_utf8))
}
