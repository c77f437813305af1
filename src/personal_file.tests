import system { FakeDisk, FakeEnv }
import ./personal { Correction, History, Mode }

with Fs, Disk, FileInfo, FileControl = FakeDisk.new()
with Env = FakeEnv { vars: Map.of_pairs([("XDG_DATA_HOME", "share")]) }

const teh = Correction { typo: "teh", fix: "the" }

test "edits in the editor and edits by hand are both kept" {
  io.save("mine", "ann\nbob\ncy\n")
  (opened, saved) = PersonalFile.open("mine")
  var file = opened, dictionary = saved
  dictionary.words.swap_remove("ann")
  dictionary.accept(teh)
  io.save("mine", "# friends\nann\ncy\ndee\n")

  merged = file.sync("mine", dictionary)
  expect io.read_text("mine") == "# friends\ncy\ndee\nteh -> the, accepted 1\n"
  expect merged == read("mine")
}

test "a file that has become unreadable isn't overwritten" {
  (opened, saved) = PersonalFile.open("mine")
  var file = opened, dictionary = saved
  dictionary.accept(teh)
  io.save("mine", "half an edit")
  expect file.sync("mine", dictionary) fails personal_text.BadLine { number: 1 }
  expect io.read_text("mine") == "half an edit"
}

test "a file that's emptied clears the dictionary, and none is made until it's needed" {
  (opened, empty) = PersonalFile.open("mine")
  var file = opened
  expect file.sync("mine", empty) == empty and not io.exists("mine")

  io.save("mine", "ann\n")
  dictionary = file.sync("mine", empty)
  io.save("mine", "")
  expect file.sync("mine", dictionary) == Personal {}
}

test "a power cut leaves the old dictionary or the new one" {
  io.save("mine", "ann\n")
  (opened, saved) = PersonalFile.open("mine")
  var file = opened, dictionary = saved
  dictionary.accept(teh)
  Disk.power_loss_after = each(0..14)
  _ = file.sync("mine", dictionary) catch _ { dictionary }
  Disk.restart(each(0..10))
  expect read("mine") == saved or read("mine") == dictionary
}

test "a save that failed at any step is counted once when it's tried again" {
  (opened, saved) = PersonalFile.open("mine")
  var file = opened, dictionary = saved
  dictionary.accept(teh)
  Fs.failing_changes = [each(0..20)]
  dictionary = file.sync("mine", dictionary) catch _ { dictionary }

  Fs.failing_changes = []
  _ = file.sync("mine", dictionary)
  expect read("mine")?.times_accepted(teh) == 1
}

// The editor has a new correction to save, and the file has lost "ann".
fn after_an_old_copy() -> (PersonalFile, Personal) {
  io.save("mine", "ann\nbob\n")
  (file, saved) = PersonalFile.open("mine")
  var dictionary = saved
  dictionary.accept(teh)
  io.save("mine", "bob\n")
  (file, dictionary)
}

fn read_copy(number: Int) -> Personal? { read("share/spell/old-dictionary-{number}.txt") }

test "wherever the power fails, the file isn't written before the copy is safe" {
  (opened, dictionary) = after_an_old_copy()
  var file = opened
  Disk.power_loss_after = each(0..40)
  is_taken_in = (file.sync("mine", dictionary) != dictionary) catch _ { false }
  Disk.restart(each(0..4))
  expect read_copy(1) == dictionary or (not is_taken_in and io.read_text("mine") == "bob\n")
}

test "wherever the disk fails, a loss is told once, with a copy that has all the entries" {
  (opened, before) = after_an_old_copy()
  var file = opened
  Fs.failing_changes = [each(0..40)]
  dictionary = file.sync("mine", before) catch _ { before }

  Fs.failing_changes = []
  expect file.sync("mine", dictionary) == personal_text.parse("bob\nteh -> the, accepted 1")
  expect file.losses is [loss] and loss.entries == 1 and read(loss.copy_path) == before
}

test "a file that can't be written is copied once, unless that copy will no longer do" {
  (opened, before) = after_an_old_copy()
  var file = opened, dictionary = before

  // There's room for the copy, but not for the file with its long comment.
  io.save("mine", "bob\n" + "#".repeat(200))
  Fs.max_file_size = 100
  for _ in 0..3 { expect file.sync("mine", dictionary) fails io.Error { .. } }
  expect io.list_names("share/spell") == ["old-dictionary-1.txt"]

  match each(0..3) {
    0 => dictionary.put_exactly(:word("cy"))
    1 => io.save("share/spell/old-dictionary-1.txt", "")
    else => io.remove("share/spell/old-dictionary-1.txt")
  }

  Fs.max_file_size = 1000
  _ = file.sync("mine", dictionary)
  expect file.losses is [loss] and read(loss.copy_path) == dictionary
}

fn with_teh(history: History?) -> Personal {
  var dictionary = Personal {}
  if history is some(its) { dictionary.put_exactly(:correction(teh, its)) }
  dictionary
}

test "whatever the editor has done to an entry, a \"never\" that's added in the file stands" {
  known = Mode.all.flat_map(mode => [1, 2].map(times => History { accepted: u32(times), mode }))
  histories = known.map(history => some(history)) + [none]
  before = each(histories.filter(history => history?.mode != Mode.never_automatic))
  details = each("accepted 9, never", "always, accepted 9, never", "never, accepted 9, always")
  for in_editor in histories {
    io.save("mine", personal_text.format(with_teh(before)))
    var file = PersonalFile.open("mine").0
    io.save("mine", "teh -> the, {details}\nNew York")
    expect file.sync("mine", with_teh(in_editor)) fails personal_text.BadLine { number: 2 }

    io.save("mine", "teh -> the, {details}")
    accepted = if in_editor == before { 9 } else { in_editor?.accepted else 9 }
    expected = with_teh(History { accepted, mode: :never_automatic })
    expect file.sync("mine", with_teh(in_editor)) == expected and read("mine") == expected
  }
}

test "a \"never\" that the file already had can still be taken off in the editor" {
  io.save("mine", "teh -> the, accepted 2, never")
  var file = PersonalFile.open("mine").0
  io.save("mine", "teh -> the, accepted {each(2, 9)}, never")
  in_editor = with_teh(each(none, some(History { accepted: 2 })))
  expect file.sync("mine", in_editor) == in_editor
}
