// The dictionary's screen, and rule 7's promise that it removes only what the writer confirms.
import extra/term_ui as ui
import server/scenarios { becomes_true, read_file, write_file }
import /src/personal_text
import ./helpers/desk { Desk, rows_of, underlined }
import ./helpers/key_codes { backspace, delete, down, escape, home, open_dictionary, pasted, up }
import ./helpers/machine { finish, on_machine, press, screen, start_editor }
import ./helpers/samples { few_words }

table ScreenKey | keys: Str {
  letter        | "x"
  erase         | backspace
  to_start      | home
  row_up        | up
  row_down      | down
  tab           | "\t"
  esc           | escape
  paste         | pasted("y")
}

table Line   | text: Str {
  first      | "Abel"
  word       | "Anna"
  correction | "teh -> the, accepted 4"
}

type ScreenStep =
  | delete_key
  | enter_key
  | other_key(ScreenKey)
  | added_elsewhere(Line)
  | removed_elsewhere(Line)

fn Desk.take_step(edit self, step: ScreenStep) -> Text {
  match step {
    :delete_key => @press(delete)
    :enter_key => @press("\r")
    :other_key(key) => @press(key.keys)
    :added_elsewhere(line) | :removed_elsewhere(line) => {
      entry = personal_text.parse_entry(line.text) else panic("it's an entry")
      @app.edit_personal((edit mine) => {
        if step is :added_elsewhere(_) {
          mine.put_exactly(entry)
        } else {
          mine.remove(entry.name())
        }
      })
    }
  }

  @press("").text()
}

fn Desk.entry_names(self) -> List<Text> { @entries().lines().map(line => copy line.cut(',').0) }

// An entry goes if Enter is pressed while the screen asks about it, and by no other key.
fn expect_only_confirmed_removals(steps: [ScreenStep]) {
  var desk = Desk.new(entries: "Anna\nBrno\nteh -> tea\nteh -> the"), asked: Text? = none
  for step in steps {
    if desk.screen is :letter { desk.press(open_dictionary) }
    before = desk.entry_names()
    shown = desk.take_step(step)
    gone = before.filter(name => not desk.entry_names().has(name))
    if step is not :removed_elsewhere(_) {
      expect gone == before.filter(name => step is :enter_key and asked == name)
    }

    question = shown.cut_text("Remove \"").1.map(rest => copy rest.cut('"').0)
    if asked is not none {
      expect desk.screen is :dictionary(_)
      expect question == if step is :enter_key | :other_key(_) { none } else { asked }
    }

    asked = question
  }
}

test "a word can be added to the dictionary and removed from it" {
  var desk = Desk.new("zorb quux", list: few_words)
  desk.press("{open_dictionary}zorb\rquux\r")
  expect underlined(desk.press(escape)) == []
  desk.press("{open_dictionary}{down}{delete}\r")
  expect underlined(desk.press(escape)) == ["zorb"]
  expect desk.app.letter.text == "zorb quux"
}

test "a correction can be written, made automatic and stopped" {
  var desk = Desk.new(list: few_words)
  expect desk.press("{open_dictionary}ann\rds -> dear sir\r").text().contains("not yet")
  expect desk.press("\t").text().contains("always")
  desk.press(escape)
  expect desk.press("Ds {open_dictionary}{down}\t").text().contains("never")
  desk.press(escape)
  desk.press("ds ")
  expect desk.app.letter.text == "Dear sir ds "
}

test "the dictionary says what's wrong with an entry" {
  var desk = Desk.new(list: few_words)
  expect desk.press("{open_dictionary}{delete}\tx -> zorb\r").text().contains("not a known word")
  expect desk.press("two words\r").text().contains("Write one word")
  expect desk.app.speller.personal.entries().size == 1
}

test "entering a correction again keeps its count" {
  var desk = Desk.new(list: few_words)
  desk.press("teh\t1{open_dictionary}teh -> the, never\r")
  expect desk.app.speller.personal.entries() is [:correction(_, history)]
    and history.accepted == 1
    and history.mode is :never_automatic
}

test "holding Delete clears the input, and then only asks" {
  var desk = Desk.new(entries: "Anna\nBrno\nZoë")
  asking = desk.press("{open_dictionary}abc{home}{delete.repeat(7)}").text()
  expect desk.entries() == "Anna\nBrno\nZoë\n"
  expect asking.contains("Remove \"Anna\"?")
  expect desk.screen is :dictionary(open) and open.draft == ""

  withdrawn = desk.press(escape).text()
  expect ["Your dictionary", "Anna", "Brno", "Zoë"].all(text => withdrawn.contains(text))
  expect not withdrawn.contains("Remove \"")
  desk.press("{delete}\r")
  expect desk.entries() == "Brno\nZoë\n"
}

test "after any keys, only confirmed entries have gone" (steps: List<ScreenStep>) {
  expect_only_confirmed_removals(steps)
}

test "whatever comes between Delete and Enter, only a confirmed entry goes" {
  between = [ScreenStep.delete_key, :enter_key]
    + ScreenKey.all.map(key => ScreenStep.other_key(key))
    + Line.all.map(line => ScreenStep.added_elsewhere(line))
    + Line.all.map(line => ScreenStep.removed_elsewhere(line))
  to_row = List.filled(each(0, 3), ScreenStep.other_key(:row_down))
  expect_only_confirmed_removals(to_row + [:delete_key, each(between), :enter_key])
}

test "the selection stays on the entry that's asked about, and typing isn't held up" {
  var desk = Desk.new(entries: "Anna\nBrno")
  desk.press("{open_dictionary}{delete}")
  _ = desk.take_step(:added_elsewhere(:first))
  expect ui.highlighted_text(desk.press("")).contains("Anna")
  desk.press("Cy\r")
  expect desk.entries() == "Abel\nAnna\nBrno\nCy\n"
}

test "Enter removes the entry that was named, though the file has changed since" with scenarios {
  on_machine(() => {
    write_file("mine", "Anna\nBrno\nZoë\n")
    editor = start_editor()
    press(editor, open_dictionary + delete, "Remove \"Anna\"?")
    write_file("mine", "Anna\nBrno\nZoë\nAbel\n")
    expect becomes_true(3s, () => screen(editor).contains("Abel"))
    finish(editor, "\r")
    expect read_file("mine") == "Abel\nBrno\nZoë\n"
    expect scenarios.count_files_containing("Brno") == 1
  })
}

test "the Automatic column says which correction of a mistake is made, and why" {
  var desk = Desk.new(entries: "teh -> the, always\nteh -> ten, always\nadn -> and, accepted 3")
  expect desk.after("teh adn ") == "ten and |"
  rows = rows_of(desk.press(open_dictionary))
  expect rows.has("adn -> and 3 yes, learned")
  expect rows.has("teh -> ten 0 always") and rows.has("teh -> the 0 no, another one is")
}
