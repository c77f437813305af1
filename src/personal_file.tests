import system { FakeDisk }
import ./personal { Correction }

with Fs, Disk, FileInfo, FileControl = FakeDisk.new()

const teh = Correction { typo: "teh", fix: "the" }

test "edits in the editor and edits by hand are both kept" {
  io.save("mine", "ann\nbob\ncy\n")
  (opened, saved) = PersonalFile.open("mine")
  var file = opened, dictionary = saved
  dictionary.words.swap_remove("ann")
  dictionary.accept(teh)
  io.save("mine", "# friends\nann\ncy\ndee\n")

  merged = file.sync("mine", dictionary)
  expect io.read_text("mine") == "# friends\ncy\ndee\nteh -> the, accepted 1\n"
  expect merged == read("mine")
}

test "a file that has become unreadable isn't overwritten" {
  (opened, saved) = PersonalFile.open("mine")
  var file = opened, dictionary = saved
  dictionary.accept(teh)
  io.save("mine", "half an edit")
  expect file.sync("mine", dictionary) fails personal_text.BadLine { number: 1 }
  expect io.read_text("mine") == "half an edit"
}

test "a file that's emptied clears the dictionary, and none is made until it's needed" {
  (opened, empty) = PersonalFile.open("mine")
  var file = opened
  expect file.sync("mine", empty) == empty and not io.exists("mine")

  io.save("mine", "ann\n")
  dictionary = file.sync("mine", empty)
  io.save("mine", "")
  expect file.sync("mine", dictionary) == Personal {}
}

test "a power cut leaves the old dictionary or the new one" {
  io.save("mine", "ann\n")
  (opened, saved) = PersonalFile.open("mine")
  var file = opened, dictionary = saved
  dictionary.accept(teh)
  Disk.power_loss_after = each(0..14)
  _ = file.sync("mine", dictionary) catch _ { dictionary }
  Disk.restart(each(0..10))
  expect read("mine") == saved or read("mine") == dictionary
}

test "a save that failed at any step is counted once when it's tried again" {
  (opened, saved) = PersonalFile.open("mine")
  var file = opened, dictionary = saved
  dictionary.accept(teh)
  Fs.failing_changes = [each(0..20)]
  dictionary = file.sync("mine", dictionary) catch _ { dictionary }

  Fs.failing_changes = []
  _ = file.sync("mine", dictionary)
  expect read("mine")?.times_accepted(teh) == 1
}
