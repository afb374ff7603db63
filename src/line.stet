// The text of a line, in the form that is cheapest to keep until it's sent.

// A commit to the shared state copies all that isn't frozen, but a shorter text than this is
// quicker to copy than to freeze.
const least_frozen = 256

// The text is `head`, and then `tail`, and then a newline.
pub type Line { head: Text, tail: Frozen<Text>? = none }

pub fn Line.new(take text: Text) -> Line {
  if text.size < least_frozen { return Line { head: text } }
  Line { head: "", tail: Frozen.of(text) }
}

// A line that ends with a text which is frozen already, and isn't copied until it's written out.
pub fn Line.sharing(take head: Text, tail: Frozen<Text>) -> Line { Line { head, tail } }

pub fn Line.size(self) -> Size { @head.size + (@tail?.value.size else 0) + 1 }

pub fn Line.write(self, edit text: Text) {
  text.reserve(@size())
  text.add(@head)
  if @tail is some(tail) { text.add(tail.value) }
  text.push('\n')
}

// Adds the piece that follows the first `written` bytes, with at most `limit` bytes of the tail.
pub fn Line.write_piece(self, edit text: Text, written: Size, limit: Size) {
  if written == 0 and @size() <= limit { return @write(edit text) }

  if written == 0 { text.add(@head) }
  rest = if @tail is some(tail) { tail.value[max(written - @head.size, 0)..] } else { "" }
  text.add(rest.first_bytes(limit))
  if rest.size < limit { text.push('\n') }
}

pub fn Line.text(self) -> Text {
  var text = ""
  @write(edit text)
  text
}
