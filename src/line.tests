// A piece has room for any one character.
type Limit = Int where 4 <= it <= 300

test "a line's pieces make up its text, however it's kept" (head: Text, tail: Text, limit: Limit) {
  long_tail = tail.repeat(each(1, 100))
  line = each(Line(head + long_tail), Line.sharing(head, Frozen.of(long_tail)))
  expect line.text() == "{head}{long_tail}\n" and line.size() == line.text().size

  var text = ""
  while text.size < line.size() {
    written = text.size
    line.write_piece(edit text, written, limit)
    expect written < text.size <= written + line.head.size + limit
  }

  expect text == line.text()
}
