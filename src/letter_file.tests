import system { FakeDisk }

with Fs, Disk, FileInfo, FileControl = FakeDisk.new()

test "a power cut leaves the old letter or the new one" {
  io.save("letter", "old")
  var file = LetterFile.open("letter").0
  Disk.power_loss_after = each(0..12)
  file.save("letter", "new") catch _ {}
  Disk.restart(each(0..10))
  expect LetterFile.open("letter").1 is "old" | "new"
}

test "a save that failed at any step isn't taken for another program's change" {
  io.save("letter", "old")
  var file = LetterFile.open("letter").0
  Fs.failing_changes = [each(0..20)]
  file.save("letter", "new") catch _ {}

  Fs.failing_changes = []
  wanted = each("old", "new", "newer")
  file.save("letter", wanted)
  expect io.read_text("letter") == wanted and file.holds(wanted)
}
