expect parse("serve texture 4") == :serve("texture", 4)
expect parse("serve a.b-c_9 1000") == :serve("a.b-c_9", 1000)

expect parse("call frame - 500")
  == :call(Request { service: "frame", parent: none, timeout: 500ms, body: "" })

expect parse("call a 7 2592000000  é b ")
  == :call(Request { service: "a", parent: CallId(7), timeout: 720h, body: " é b " })

expect parse("done 7 a b") == :done(CallId(7), "a b")
expect parse("failed 7") == :failed(CallId(7), "")
expect parse("cancel 7") == :cancel(CallId(7))

test "a call has to name its parent, and a timeout that is in range" {
  rest = each("a 500", "a x 500", "a -1 500", "a - 0", "a - 2592000001", "a - 99999999999999999999")
  expect parse("call {rest}") is none
}

test "a line with a control character, broken UTF-8 or a word too many isn't a command" {
  expect parse(each("", "done 1 a\rstop 2", "cancel 1 2", "cancel", "done x")) is none
  expect parse(concat(["done 1 ", [u8(0xff)]])) is none
}

test "a worker needs a plain name and 1 to 1,000 slots" {
  rest = each("", "a", "a 0", "a 1001", "a -1", "a 1 more", "A 1", " 1", "a:b 1")
  expect parse("serve {rest}") is none
  expect parse("serve {"a".repeat(65)} 1") is none
}

test "no line makes the parser panic" (line: List<u8>) { _ = (parse(line), classify(line)) }

test "a key is the rest of the line, and may be left out" {
  expect parse("operator  open sesame ") == :operator(" open sesame ")
  expect parse(each("operator", "operator ")) == :operator("")
}

test "`kill` and `why` each name one call" {
  expect parse("kill 7") == :kill(CallId(7))
  expect parse("why 7") == :ask(:why(CallId(7)))
  expect parse("{each("kill", "why")}{each("", " -", " 1 2", " 1 ")}") is none
}

test "a list of services may start after a name" {
  expect parse("services") == :ask(:services(none))
  expect parse("services -") == :ask(:services("-"))
  expect parse(each("services ", "services A", "services a b")) is none
}

test "a list of calls names a parent, and may start above an id" {
  expect parse("calls -") == :ask(:calls(none, none))
  expect parse("calls - 0") == :ask(:calls(none, CallId(0)))
  expect parse("calls 7 9") == :ask(:calls(CallId(7), CallId(9)))
  rest = each("", " ", " - ", " -1", " x", " - x", " - -", " 1 2 3")
  expect parse("calls{rest}") is none
}

test "`slots` takes one number, from 0 to 1,000" {
  count: Slots = each(0, 1, 1000)
  expect parse("slots {count}") == :slots(count)
  expect parse(
    "slots{each("", " ", " 1001", " -1", " +1", " x", " 2 3", " 2 ", " 99999999999999999999")}"
  ) is none
}

test "a body is only to blame if all that comes before it is a command, and fits on a line" {
  expect classify(each("done 1\tx", "done 1\t x", "call a - 500\tx", "call a - x\ty z"))
    is :bad_line
  expect classify("{"done ".pad_end(4096, '0')} x") is :bad_body
  expect classify("{"done ".pad_end(4097, '0')}{each("", " x")}") is :bad_line
}
