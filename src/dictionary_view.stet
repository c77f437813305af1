// The screen on which the owner edits his dictionary.
import extra/term_ui as ui
import extra/tui { Style }
import ./app { App }
import ./automatic
import ./personal { Entry, Personal }
import ./personal_text
import ./speller { Speller }

const hint_style = Style { dim: true }

const columns = [
  ui.TableColumn { title: "Entry", width: :fill },
  ui.TableColumn { title: "Accepted", width: :fixed(8), align: :right },
  ui.TableColumn { title: "Automatic", width: :fixed(22) },
]

pub data DictionaryScreen { draft: Text = "", selected: Size = 0, is_refused: Bool = false }

pub fn DictionaryScreen.show(edit self, edit app: App) {
  ui.intercept_keys(event => {
    @is_refused = false
    match event {
      :key(:delete, :plain) if @draft.is_empty() => @change_selected(edit app, Personal.remove)
      :key(:tab, :plain) => @change_selected(edit app, Personal.switch_mode)
      else => return false
    }

    true
  })

  ui.panel("Your dictionary", height: :fill, padding: (1, 0), () => {
    if ui.text_input("new entry", edit @draft, "A word, or a correction such as: teh -> the") {
      @add_draft(edit app)
    }

    ui.separator()
    @show_entries(app.speller)
  })

  if @is_refused {
    ui.label("Write one word, or a correction such as: teh -> the", Style { color: :red })
  } else {
    ui.label("Enter adds  Delete removes  Tab automatic or not  Esc back", hint_style)
  }
}

fn DictionaryScreen.show_entries(edit self, speller: Speller) {
  entries = speller.personal.entries()
  @selected = ui.table_list(
    "entries",
    columns,
    entries.size,
    @selected,
    takes_focus: false,
    (row, column) => {
      ui.label(cells(speller, entries[row])[column], align: columns[column].align)
    },
  )
}

fn DictionaryScreen.change_selected(
  self,
  edit app: App,
  change: nonblocking fn(edit Personal, Entry),
) {
  if app.speller.personal.entries().get(@selected) is some(entry) {
    app.edit_personal((edit mine) => change(edit mine, entry))
  }
}

fn DictionaryScreen.add_draft(edit self, edit app: App) {
  entry = personal_text.parse_entry(@draft) else {
    @is_refused = true
    return
  }

  app.edit_personal((edit mine) => mine.add(entry))
  @selected = app.speller.personal.entries().find_where(listed => listed.is_same_as(entry))
    else panic("an entry that was just added is in the dictionary")
  @draft.clear()
}

fn cells(speller: Speller, entry: Entry) -> [Text; 3] {
  match entry {
    :word(word) => [word, "", ""]
    :correction(correction, history) => {
      is_automatic = automatic.is_automatic(speller.personal, correction)
      status = if speller.spell_phrase(correction.fix) is none {
        "no, not a known word"
      } else {
        match history.mode {
          :learning => if is_automatic { "yes, learned" } else { "not yet" }
          :always => if is_automatic { "always" } else { "no, another one is" }
          :never_automatic => "never"
        }
      }

      ["{correction.typo} -> {correction.fix}", "{history.accepted}", status]
    }
  }
}
