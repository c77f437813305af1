// The state of the editor, and what the writer can do to it. There are no ports here.
import ./letter { Letter, Span }
import ./page { Page }
import ./speller { Speller }
import ./words

pub type Move =
  | left
  | right
  | up
  | down
  | page_up
  | page_down
  | row_start
  | row_end
  | letter_start
  | letter_end

// What a key does to the letter.
pub type Action = type_char(Char) | new_line | paste(Text) | backspace | delete | move(Move)

pub type App {
  pub readonly letter: Letter,
  pub readonly speller: Speller,
  pub readonly page: Page = Page.new(),
  // The column that a run of moves up and down began in, so that a short row doesn't lose it.
  goal_column: Size? = none,
  // Whether the last key changed the text, so that a word at the cursor may not be finished.
  is_typing: Bool = false,
}

pub fn App.new(text: Str, take speller: Speller) -> App {
  App { letter: Letter.new(text), speller }
}

pub fn App.fit_page(edit self, columns: Size, rows: Size) { @page.fit(@letter, columns, rows) }

// Returns the words to underline in a part of the letter.
pub fn App.underlined(self, part: Span) -> List<Span> {
  words.words_near(@letter.text, part)
    .filter(word => not @is_unfinished(word) and not @speller.accepts(word.of(@letter.text)))
}

// A word may still go on after an apostrophe or a hyphen.
fn App.is_unfinished(self, word: Span) -> Bool {
  if not @is_typing or @letter.cursor <= word.start { return false }

  @letter.cursor <= word.end or @letter.text[word.end..@letter.cursor] is "'" | "’" | "-"
}

pub fn App.apply(edit self, action: Action) {
  if action is not :move(:up | :down | :page_up | :page_down) { @goal_column = none }
  @is_typing = action is not :move(_)
  match action {
    :type_char(typed) => @letter.insert("{typed}")
    :new_line => @letter.insert(copy @letter.line_break())
    :paste(pasted) => @letter.paste(pasted)
    :backspace => @letter.backspace()
    :delete => @letter.delete()
    :move(move) => @move(move)
  }
}

fn App.move(edit self, move: Move) {
  position = match move {
    :left => @letter.one_left()
    :right => @letter.one_right()
    :up => @rows_away(-1)
    :down => @rows_away(1)
    :page_up => @rows_away(-@page.height)
    :page_down => @rows_away(@page.height)
    :row_start => @page.position_at(@letter, 0, 0)
    :row_end => @page.position_at(@letter, 0, Size.largest())
    :letter_start => 0
    :letter_end => @letter.text.size
  }

  @letter.move_to(position)
}

fn App.rows_away(edit self, rows_down: Int) -> Size {
  column = @goal_column else @page.cursor_column(@letter)
  @goal_column = column
  @page.position_at(@letter, rows_down, column)
}
