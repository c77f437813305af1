// What the screen shows, and what each key does.
part key_rules

import extra/term_ui as ui
import extra/tui { Event, Frame, Style }
import ./address_rule { spares_addresses }
import ./app { Action, App, MenuAction }
import ./automatic
import ./dictionary_view { DictionaryScreen }
import ./letter { Letter, Span }
import ./menu { Menu }
import ./page
import ./places
import ./splices
import ./timeline { Way }
import ./typography

const unknown_style = Style { color: :red, underline: true }
const offered_style = Style { color: :yellow, reverse: true }
const corrected_style = Style { color: :green }
const notice_style = Style { color: :cyan }
const hint_style = Style { dim: true }

// This fills 80 columns.
const hints = "Tab fixes  Ctrl-Z undo  Ctrl-Y redo  Ctrl-D dictionary  Ctrl-S save  Ctrl-Q quit"
const menu_hints = "Enter or a digit chooses  Ctrl-A all  Tab earlier  Shift-Tab later  Esc closes"

pub type Screen = letter | dictionary(DictionaryScreen)

// This runs several times for each key, so the letter is only changed inside a handler.
pub fn show(edit screen: Screen, edit app: App) {
  if edit screen is :dictionary(dictionary) {
    // Otherwise Ctrl-Z would suspend the program, and Ctrl-Y would paste into the input.
    ui.intercept_keys(event => action_for(event) is some(:retrace(_)))
    dictionary.show(edit app)
    if ui.is_pressed(:escape) { screen = :letter }
  } else {
    if ui.is_pressed(:char('d'), mods: :ctrl) {
      app.end_run()
      screen = :dictionary(DictionaryScreen {})
    }

    show_letter(edit app)
  }
}

fn show_letter(edit app: App) {
  ui.with_size((columns, rows) => {
    app.fit_page(columns, rows)
    ui.canvas((edit frame) => draw_letter(edit frame, app))
  })

  if app.menu is some(open) {
    show_menu(open, app.letter.text)
    ui.label(menu_hints, hint_style)
  } else if not app.notice.is_empty() {
    ui.label(app.notice, notice_style)
  } else if app.letter.undoable is some(change) {
    ui.label("Corrected \"{change.typed}\". Backspace puts it back.", notice_style)
  } else {
    ui.label(hints, hint_style)
  }

  ui.on_event(event => handle(edit app, event))
}

// A key that the menu has no use for closes it and goes to the letter, so typing is never held up.
fn handle(edit app: App, event: Event) -> Bool {
  if app.menu is some(open) and menu_action_for(open, event) is some(action) {
    app.apply_to_menu(action)
  } else {
    app.apply(action_for(event) else return false)
  }

  true
}

fn menu_action_for(open: Menu, event: Event) -> MenuAction? {
  match event {
    :key(:char(digit), :plain) if digit is '1'..='9' => {
      index = Int(digit) - Int('1')
      if index < open.choices.size { :choose(index) } else { none }
    }
    :key(:enter, :plain) => :choose_selected
    :key(:char('a'), :ctrl) => :choose_everywhere
    :key(:up, :plain) => :step(-1)
    :key(:down, :plain) => :step(1)
    :key(:tab, :plain) => :earlier_word
    :key(:tab, :shift) => :later_word
    :key(:char('+'), :plain) => :add_word
    :key(:escape, :plain) => :close
    else => none
  }
}

fn action_for(event: Event) -> Action? {
  match event {
    :key(:char(typed), :plain) => :type_char(typed)
    :key(:enter, :plain) | :key(:char('j'), :ctrl) => :new_line
    :paste(pasted) => :paste(pasted)
    :key(:backspace, :plain) | :key(:char('h'), :ctrl) => :backspace
    :key(:delete, :plain) => :delete
    :key(:tab, :plain) => :offer_corrections
    :key(:char('z'), :ctrl) => :retrace(:undo)
    :key(:char('y'), :ctrl) => :retrace(:redo)
    :key(:left, :plain) => :move(:left)
    :key(:right, :plain) => :move(:right)
    :key(:up, :plain) => :move(:up)
    :key(:down, :plain) => :move(:down)
    :key(:page_up, :plain) => :move(:page_up)
    :key(:page_down, :plain) => :move(:page_down)
    :key(:home, :plain) => :move(:row_start)
    :key(:end, :plain) => :move(:row_end)
    :key(:home, :ctrl) => :move(:letter_start)
    :key(:end, :ctrl) => :move(:letter_end)
    else => none
  }
}

fn show_menu(open: Menu, letter: Str) {
  ui.panel(open.word.of(letter), padding: (1, 0), () => {
    if open.choices.is_empty() { ui.label("No corrections found.", hint_style) }
    for index, choice in open.choices {
      ui.row(gap: 2, () => {
        ui.label("{index + 1} {choice.text}", Style { reverse: index == open.selected })
        if choice.span != open.word { ui.label("for \"{choice.span.of(letter)}\"", hint_style) }
      })
    }

    ui.label("+ Add to my dictionary", hint_style)
  })
}

fn draw_letter(edit frame: Frame, app: App) {
  rows = app.page.visible_rows(app.letter.text, app.focus())
  visible = Span { start: rows.spans[0].start, end: rows.spans[rows.spans.size - 1].end }
  underlined = app.underlined(visible)
  for index, row in rows.spans {
    frame.put(0, index, page.drawn(row.of(app.letter.text)), Style {})
    for word in underlined {
      restyle(edit frame, app.letter.text, index, row, word, unknown_style)
    }

    if app.letter.undoable is some(change) {
      restyle(edit frame, app.letter.text, index, row, change.span, corrected_style)
    }

    if app.menu is some(open) {
      restyle(edit frame, app.letter.text, index, row, open.selected_span(), offered_style)
    }
  }

  if app.menu is none {
    frame.cursor = (app.page.cursor_column(app.letter.text, app.letter.cursor), rows.cursor_row)
  }
}

// Draws again whatever part of `span` is in this row.
fn restyle(edit frame: Frame, text: Str, index: Size, row: Span, span: Span, style: Style) {
  start = max(row.start, span.start)
  end = min(row.end, span.end)
  if start < end {
    frame.put(page.width_of(text[row.start..start]), index, text[start..end], style)
  }
}
