// The personal dictionary as a text file that its owner can edit, with an entry on each line.
import ./personal { Correction, Entry, History, Personal }
import ./typography

pub const introduction = """
  # Each line is a word to accept, or a correction such as "teh -> the, accepted 2".
  # End a correction with ", always" or ", never" to say whether it's automatic.
  """

// This is dropped wherever it is, since sorting can bring any entry to the start of the file.
const byte_order_mark = "\u{feff}"

pub data BadLine { number: Int }

pub BadLine is Shown {
  fn text(self) -> LogLine { "line {@number} isn't a word or a correction" }
}

pub fn parse(text: Str) -> Personal {
  var parsed = Personal {}
  for index, line in text.replace(byte_order_mark, "").lines() {
    if line.trim().starts_with("#") {
      parsed.comments.push(line.trim())
    } else if not line.is_blank() {
      parsed.put_keeping_stronger(parse_entry(line) else fail BadLine { number: index + 1 })
    }
  }

  parsed
}

pub fn parse_entry(line: Str) -> Entry? {
  visible = line.replace(byte_order_mark, "")
  (left, right) = visible.cut_text("->")
  first = try single_spaced(left)
  if first.starts_with("#") { return none }

  rest = right else return if first.has(' ') { none } else { :word(first) }
  parts = rest.split(',').list()
  var history = History {}
  for detail in parts[1..] {
    match detail.words().list() {
      ["accepted", times] => history.accepted = try u32.of(try times.to_int())
      ["always"] => if history.mode is :learning { history.mode = :always }
      ["never"] => history.mode = :never_automatic
      else => return none
    }
  }

  :correction(Correction { typo: typo_of(first), fix: try single_spaced(parts[0]) }, history)
}

// A key has plain hyphens, which can make it read as something else in the file. Such a mistake is
// never a word of a letter, so it stays as it was written.
fn typo_of(written: Str) -> Text {
  key = typography.key_of(written)
  reads_back = single_spaced(key) == key and not key.starts_with("#") and not key.contains("->")
  if reads_back { key } else { written }
}

fn single_spaced(text: Str) -> Text? {
  if text.is_blank() { none } else { text.words().list().join(" ") }
}

pub fn format(dictionary: Personal) -> Text {
  var text = ""
  for comment in dictionary.comments { text.add("{comment}\n") }
  for entry in dictionary.entries() { text.add("{format_entry(entry)}\n") }
  text
}

fn format_entry(entry: Entry) -> Text {
  match entry {
    :word(word) => word
    :correction(correction, history) => {
      mode = match history.mode {
        :learning => ""
        :always => ", always"
        :never_automatic => ", never"
      }

      "{correction.typo} -> {correction.fix}, accepted {history.accepted}{mode}"
    }
  }
}
