// The text that's being written, and the cursor in it. Positions are byte offsets.
import unicode

// The bytes of a text from `start` up to `end`.
pub data Span { start: Size, end: Size } where start <= end

pub fn Span.of(self, text: Str) -> Str { text[@start..@end] }

pub type Letter { pub readonly text: Text, pub readonly cursor: Size }
  claim @cursor <= @text.size and @text.is_boundary(@cursor)

// The cursor starts at the end, so that the writer can carry on.
pub fn Letter.new(text: Str) -> Letter {
  claim result.text == text

  Letter { text, cursor: text.size }
}

// Every change to the text is made here. A cursor that's after the span keeps its place in the
// text, and one that's in it goes to the end of the replacement.
pub fn Letter.replace(edit self, span: Span, replacement: Str) {
  require span.end <= @text.size, @text.is_boundary(span.start), @text.is_boundary(span.end)
  claim @text.bytes
    == (old @text).bytes[..span.start] + replacement.bytes + (old @text).bytes[span.end..]

  @text.replace_range(span.start, span.end, replacement)
  if @cursor >= span.start {
    @cursor = span.start + replacement.size + max(@cursor - span.end, 0)
  }
}

pub fn Letter.insert(edit self, typed: Str) {
  @replace(Span { start: @cursor, end: @cursor }, typed)
}

// A letter that came with CR LF at the ends of its lines keeps to that.
pub fn Letter.line_break(self) -> Str {
  if @text.contains("\r\n") { "\r\n" } else { "\n" }
}

// Terminals send the line breaks of a paste as CR, LF or both.
pub fn Letter.paste(edit self, pasted: Str) {
  @insert(pasted.replace("\r\n", "\n").replace("\r", "\n").replace("\n", @line_break()))
}

pub fn Letter.backspace(edit self) { @replace(Span { start: @one_left(), end: @cursor }, "") }

pub fn Letter.delete(edit self) { @replace(Span { start: @cursor, end: @one_right() }, "") }

pub fn Letter.move_to(edit self, position: Size) {
  require position <= @text.size, @text.is_boundary(position)
  claim @text == old @text

  @cursor = position
}

// The cursor steps over what a reader sees as one character, such as a letter and its accent.
pub fn Letter.one_left(self) -> Size {
  if @cursor == 0 { 0 } else { unicode.grapheme_start(@text, @cursor - 1) }
}

pub fn Letter.one_right(self) -> Size {
  @cursor + unicode.first_graphemes(@text[@cursor..], 1).size
}
