// The program's data folder, and the copies of the writer's work that are kept there.
import io
import settings

pub fn data_folder() -> Path {
  folder = settings.path("XDG_DATA_HOME/spell")
    else settings.path("HOME/.local/share/spell")
    else fail settings.invalid("HOME", "it isn't set")
  io.make_private_folders(folder)
  folder
}

// Saves the text as NAME-1.txt, or with the first number that's free, so that no copy is lost.
pub fn save(name: Str, text: Str) -> Path {
  claim never uses files except [io.make_private_folders, io.save_new]
  claim if succeeds {
    any io.save_new(to, data, _) returned _ { to == result and data == text.bytes }
  }

  folder = data_folder()
  var number = 0
  loop {
    number += 1
    path: Path = "{folder}/{name}-{number}.txt"
    io.save_new(path, text) catch io.Error { reason: :exists, .. } { continue }
    return path
  }
}
