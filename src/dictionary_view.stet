// The screen on which the owner edits his dictionary.
import extra/term_ui as ui
import extra/tui { Event, Style }
import ./app { App }
import ./automatic { Status }
import ./personal { EntryName }
import ./personal_text
import ./speller { Speller }

const hint_style = Style { dim: true }
const question_style = Style { color: :yellow, bold: true }

const columns = [
  ui.TableColumn { title: "Entry", width: :fill },
  ui.TableColumn { title: "Accepted", width: :fixed(8), align: :right },
  ui.TableColumn { title: "Automatic", width: :fixed(22) },
]

pub data DictionaryScreen {
  draft: Text = "",
  selected: Size = 0,
  is_refused: Bool = false,
  // What he's being asked about. It isn't a row, since the list may change before he answers.
  to_remove: EntryName? = none,
}

pub fn DictionaryScreen.show(edit self, edit app: App) {
  ui.intercept_keys(event => @answer(edit app, event) or @handle(edit app, event))

  ui.panel("Your dictionary", height: :fill, padding: (1, 0), () => {
    if ui.text_input("new entry", edit @draft, "A word, or a correction such as: teh -> the") {
      @add_draft(edit app)
    }

    ui.separator()
    @show_entries(app.speller)
  })

  if @to_remove is some(name) {
    ui.text("Remove \"{shown(name)}\"? Enter removes it, and Esc keeps it.", question_style)
  } else if @is_refused {
    ui.label("Write one word, or a correction such as: teh -> the", Style { color: :red })
  } else {
    ui.label("Enter adds  Delete removes  Tab automatic or not  Esc back", hint_style)
  }
}

// A key that isn't an answer withdraws the question, and goes on to do its usual job.
fn DictionaryScreen.answer(edit self, edit app: App, event: Event) -> Bool {
  name = @to_remove.take() else return false
  match event {
    :key(:enter, :plain) => app.edit_personal((edit mine) => mine.remove(name))
    :key(:delete, :plain) => @to_remove = name
    :key(:escape, :plain) => {}
    else => return false
  }

  true
}

fn DictionaryScreen.handle(edit self, edit app: App, event: Event) -> Bool {
  @is_refused = false
  match event {
    :key(:delete, :plain) if @draft.is_empty() => @to_remove = @selected_entry(app)
    :key(:tab, :plain) => if @selected_entry(app) is some(name) {
      app.edit_personal((edit mine) => mine.switch_mode(name))
    }
    else => return false
  }

  true
}

fn DictionaryScreen.show_entries(edit self, speller: Speller) {
  names = speller.personal.names()
  if @to_remove is some(name) and names.find(name) is some(row) { @selected = row }

  @selected = ui.table_list(
    "entries",
    columns,
    names.size,
    @selected,
    takes_focus: false,
    (row, column) => {
      ui.label(cells(speller, names[row])[column], align: columns[column].align)
    },
  )
}

fn DictionaryScreen.selected_entry(self, app: App) -> EntryName? {
  app.speller.personal.names().get(@selected)
}

fn DictionaryScreen.add_draft(edit self, edit app: App) {
  entry = personal_text.parse_entry(@draft) else {
    @is_refused = true
    return
  }

  app.edit_personal((edit mine) => mine.put_keeping_count(entry))
  @selected = app.speller.personal.names().find(entry.name())
    else panic("an entry that was just added is in the dictionary")
  @draft.clear()
}

fn shown(name: EntryName) -> Text {
  match name {
    :word(word) => word
    :correction(correction) => "{correction.typo} -> {correction.fix}"
  }
}

fn cells(speller: Speller, name: EntryName) -> [Text; 3] {
  :correction(correction) = name else return [shown(name), "", ""]
  times = speller.personal.times_accepted(correction)
  [shown(name), "{times}", wording_of(automatic.status_of(speller, correction))]
}

table wording_of(status: Status) -> Str {
  :always          => "always"
  :learned         => "yes, learned"
  :learning        => "not yet"
  :outranked       => "no, another one is"
  :never_automatic => "never"
  :forbidden       => "no, another says never"
  :unknown_fix     => "no, not a known word"
}
