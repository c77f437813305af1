// The state of the editor, and what the writer can do to it. There are no ports here.
import ./letter { Letter }
import ./page { Page }

pub type Move =
  | left
  | right
  | up
  | down
  | page_up
  | page_down
  | row_start
  | row_end
  | letter_start
  | letter_end

// What a key does to the letter.
pub type Action = type_char(Char) | new_line | paste(Text) | backspace | delete | move(Move)

pub type App {
  pub readonly letter: Letter,
  pub readonly page: Page = Page.new(),
  // The column that a run of moves up and down began in, so that a short row doesn't lose it.
  goal_column: Size? = none,
}

pub fn App.new(text: Str) -> App { App { letter: Letter.new(text) } }

pub fn App.fit_page(edit self, columns: Size, rows: Size) { @page.fit(@letter, columns, rows) }

pub fn App.apply(edit self, action: Action) {
  if action is not :move(:up | :down | :page_up | :page_down) { @goal_column = none }
  match action {
    :type_char(typed) => @letter.insert("{typed}")
    :new_line => @letter.insert(copy @letter.line_break())
    :paste(pasted) => @letter.paste(pasted)
    :backspace => @letter.backspace()
    :delete => @letter.delete()
    :move(move) => @move(move)
  }
}

fn App.move(edit self, move: Move) {
  position = match move {
    :left => @letter.one_left()
    :right => @letter.one_right()
    :up => @rows_away(-1)
    :down => @rows_away(1)
    :page_up => @rows_away(-@page.height)
    :page_down => @rows_away(@page.height)
    :row_start => @page.position_at(@letter, 0, 0)
    :row_end => @page.position_at(@letter, 0, Size.largest())
    :letter_start => 0
    :letter_end => @letter.text.size
  }

  @letter.move_to(position)
}

fn App.rows_away(edit self, rows_down: Int) -> Size {
  column = @goal_column else @page.cursor_column(@letter)
  @goal_column = column
  @page.position_at(@letter, rows_down, column)
}
