import system { FakeDisk }

with Fs, Disk, FileInfo, FileControl = FakeDisk.new()

test "a power cut leaves the old letter or the new one" {
  io.save("letter", "old")
  var file = LetterFile.open("letter").0
  Disk.power_loss_after = each(0..12)
  file.save("letter", "new") catch _ {}
  Disk.restart(each(0..10))
  expect LetterFile.open("letter").1 is "old" | "new"
}

test "a save that failed at any step isn't taken for another program's change" {
  io.save("letter", "old")
  var file = LetterFile.open("letter").0
  Fs.failing_changes = [each(0..20)]
  file.save("letter", "new") catch _ {}

  Fs.failing_changes = []
  wanted = each("old", "new", "newer")
  file.save("letter", wanted)
  expect io.read_text("letter") == wanted and file.holds(wanted)
}

type Event = typed(Draft) | saved | overwritten | written_by_other(Draft) | deleted_by_other

table Draft | text: Str {
  empty     | ""
  first     | "one"
  second    | "two"
}

fn on_disk() -> Text? {
  io.read_text("letter") catch io.Error { reason: :missing, .. } { return none }
}

test "a save leaves the letter in its file, or fails and leaves another program's change" (
  events: List<Event>,
) {
  var file = LetterFile.open("letter").0, text = "", last_seen: Text? = none
  for event in events {
    match event {
      :typed(draft) => text = draft.text
      :written_by_other(draft) => io.save("letter", draft.text)
      :deleted_by_other => io.remove("letter")
      :overwritten => {
        file.allow_overwrite("letter")
        last_seen = on_disk()
      }
      :saved => {
        before = on_disk()
        if before == last_seen or before == text {
          file.save("letter", text)
          last_seen = on_disk()
          expect (last_seen else "") == text and file.holds(text)
        } else {
          expect file.save("letter", text) fails io.Error { reason: :changed, .. }
          expect on_disk() == before
        }
      }
    }
  }
}
