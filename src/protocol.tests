expect parse("serve texture 4") == :serve("texture", 4)
expect parse("serve a.b-c_9 1000") == :serve("a.b-c_9", 1000)

test "a worker needs a plain name and 1 to 1,000 slots" {
  rest = each("", "a", "a 0", "a 1001", "a -1", "a 1 more", "A 1", " 1", "a:b 1")
  expect parse("serve {rest}") is none
  expect parse("serve {"a".repeat(65)} 1") is none
}

test "no line makes the parser panic" (line: List<u8>) { _ = parse(line) }
