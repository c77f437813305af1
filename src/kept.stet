// Follows a spelling that the writer has put back, as the letter is edited in it and around it.
import ./capitals
import ./letter { Span }
import ./words

// `span` is where the spelling is. While it's being changed or typed again, the span is empty, and
// stays just after the last letter that's left of it.
pub data Kept { span: Span, key: Text }

// `text` is the letter after `edited` was replaced by `new_size` bytes.
pub fn Kept.follow(edit self, text: Str, edited: Span, new_size: Size) {
  claim if (old @span).start < (old @span).end {
    (if (old @span).end <= edited.start { @span == old @span })
      and (if edited.end <= (old @span).start {
        @span.start == (old @span).start + new_size - edited.size()
          and @span.size() == (old @span).size()
      })
  }

  if edited.start < @span.end {
    end = edited.start + new_size + max(@span.end - edited.end, 0)
    is_whole = edited.end <= @span.start
    @span = Span { start: if is_whole { end - @span.size() } else { end }, end }
  }

  if @span.size() == 0 { @span = @find_again(text) else @span }
}

// Looks for the spelling, which may be two words, where the empty span is.
fn Kept.find_again(self, text: Str) -> Span? {
  word = try words.words_near(text, @span).first_where(near => near.start <= @span.end <= near.end)
  ([word] + words.pairs_with(text, word)).first_where(
    span => capitals.key_of(span.of(text)) == @key
  )
}

// Whether replacing these words would change the spelling. One that has become just a part of a
// longer word doesn't count, since that's another mistake.
pub fn Kept.is_in(self, text: Str, span: Span) -> Bool {
  max(@span.start, span.start) < min(@span.end, span.end)
    and (@span.start <= span.start or text.get(@span.start - 1) == ' ')
    and (@span.end >= span.end or text.get(@span.end) == ' ')
}
