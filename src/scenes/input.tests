// The edges of what a peer may send: bad lines, bad bodies and silence.
import server/scenarios { wait, write_bytes }
import /src/main { with_quotas, with_server }
import /src/quotas { Quotas }
import ./peers { dial, order_frames, read_all, receive, send, without_times }

test "a line may end in CR LF, which is no part of its body or of its 4,096 bytes" with scenarios {
  with_server(() => {
    expect send("f", "serve frame 1\r\n") == "ok\n"
    expect send("a", "call frame - 600000 shot 12\r\n") == "accepted 1 600000\n"
    expect receive("f") == "run 1 600000 shot 12\n"
    expect send("f", "done 1 image\r\r\n") == "refused bad_body\n"

    longest = "done 1 {"x".repeat(4089)}"
    expect send("f", "{longest}\r\n") == "ok\n"
    expect receive("a") == "{longest}\n"
  })
}

test "a body keeps its spaces, and an empty one is passed on without any" with scenarios {
  with_server(() => {
    _ = send("f", "serve frame 2\n")
    _ = send("a", "call frame - 600000 \n")
    expect receive("f") == "run 1 600000\n"
    _ = send("a", "call frame - 600000   a  b \n")
    expect receive("f") == "run 2 600000   a  b \n"
    expect send("f", "done 001 \n") == "ok\n"
    expect receive("a") == "done 1\n"
  })
}

test "a connection that begins as HTTP is closed with no goodbye" with scenarios {
  with_server(() => {
    reply = write_bytes("a", "GET / HTTP/1.1\n", 1s)
    expect reply.bytes().is_empty() and reply.is_closed()
    expect send("b", "call frame - 600000 GET / HTTP/1.1\n") == "accepted 1 600000\n"
    expect send("b", "GET / HTTP/1.1\n") == "bye bad_line\n"
  })
}

test "a bad line closes the connection" with scenarios {
  with_server(() => {
    reply = write_bytes("a", "{each("hello", "x".repeat(5000))}\nserve frame 1\n", 1s)
    expect reply.bytes() == "bye bad_line\n"
    expect reply.is_closed()
  })
}

test "the commands before a bad line are obeyed, and none of those after it" with scenarios {
  with_server(() => {
    _ = send("w", "serve frame 1\n")
    bad_line = each("oops", "x".repeat(5000))
    reply = write_bytes("a", "call frame - 600000 a\n{bad_line}\ncall frame - 600000 b\n", 1s)
    expect reply.bytes() == "accepted 1 600000\nbye bad_line\n" and reply.is_closed()
    expect without_times(receive("w")) == ["run 1 M a", "stop 1 caller_lost"]
    expect send("b", "call frame - 600000 c\n") == "accepted 2 600000\n"
  })
}

test "a line may have 4,096 bytes, and a bad one later on ends its peer's calls" with scenarios {
  with_server(() => {
    _ = send("worker", "serve frame 1\n")
    longest = "call frame - 60000 ".pad_end(4096, 'x')
    expect send("artist", "{longest}\n") == "accepted 1 60000\n"
    _ = receive("worker")

    expect send("artist", "{longest}x\n") == "refused bad_body\n"
    reply = write_bytes("artist", "{each("hello", "operator ".pad_end(4097, 'x'))}\n", 1s)
    expect reply.bytes() == "bye bad_line\n" and reply.is_closed()
    expect receive("worker") == "stop 1 caller_lost\n"
  })
}

test "a bad body is refused, and its worker keeps its frames" with scenarios {
  with_server(() => {
    order_frames(8, List.filled(8, ""))
    _ = receive("f")
    lines = [
      concat(["failed 1 at\tmain"]),
      concat(["failed 1 caf", [u8(0xe9)]]),
      concat(["done 1 ".pad_end(4097, 'x')]),
      concat(["done 1 ", "x".repeat(1_000_000)]),
      concat(["call texture 1 600000 a\tb"]),
      concat(["done 99 a\tb"]),
    ]
    for line in lines {
      expect write_bytes("f", concat([line, "\n"]), 1s).bytes().utf8_lossy() == "refused bad_body\n"
    }

    expect receive("a") == ""
    expect send("f", "failed 1 crashed\n") == "ok\n"
    expect receive("a") == "failed 1 crashed\n"
    expect send("f", "call texture 2 600000\n").starts_with("accepted 9 ")
    expect send("g", "done\t1\n") == "bye bad_line\n"
    expect send("h", "{"x".repeat(5000)}\n") == "bye bad_line\n"
  })
}

test "a bad body is refused as that, even when the broker is full" with scenarios {
  with_quotas(Quotas { calls_per_peer: 0 }, () => {
    expect send("a", "call frame - 500 a b\ncall frame - 500 a\tb\n")
      == "refused full\nrefused bad_body\n"
  })
}

// How a line starts, and the reply to it on a new broker if a good body follows.
table Head   | text: Str        | reply: Str {
  root       | "call a - 5000 " | "accepted 1 5000"
  child      | "call a 7 5000 " | "refused not_running"
  done       | "done 7 "        | "refused not_running"
  failed     | "failed 007 "    | "refused not_running"
  key        | "operator "      | "refused denied"
  no_timeout | "call a - 0 "    | "bye bad_line"
  no_service | "call é - 5000 " | "bye bad_line"
  no_id      | "done  "         | "bye bad_line"
  tab        | "failed 7\t "    | "bye bad_line"
  no_body    | "cancel 7 "      | "bye bad_line"
}

table Padding | size: Size {
  short       | 0
  nearly_full | 4094
  full        | 4096
  huge        | 70_000
}

test "whatever bytes a body has, and however they arrive, they never close its connection" (
  head: Head,
  padding: Padding,
  ending: List<u8>,
  is_first_line: Bool,
  held_back: u8,
) with scenarios {
  line = concat([head.text.pad_end(padding.size, 'x'), ending.filter(byte => byte != '\n')])
  is_clean = line.size <= 4096 and line.utf8() is not none and line.all(byte => byte >= 0x20)
  reply = if is_clean {
    head.reply
  } else if head is :root | :child | :done | :failed {
    "refused bad_body"
  } else {
    "bye bad_line"
  }

  with_server(() => {
    peer = dial()
    if not is_first_line {
      peer.add("serve frame 1\n")
      _ = read_all(peer)
    }

    bytes = concat([line, if line.ends_with("\r") { "\r\n" } else { "\n" }, "slots 1\n"])
    pause_at = max(bytes.size - held_back, 0)
    peer.add(bytes[..pause_at])
    wait(10ms)
    peer.add(bytes[pause_at..])

    next = if reply == "bye bad_line" {
      ""
    } else if is_first_line {
      "refused not_serving\n"
    } else {
      "ok\n"
    }

    expect read_all(peer) == "{reply}\n{next}"
  })
}

test "a worker may be silent, but not a connection that has said nothing" with scenarios {
  with_server(() => {
    expect send("worker", "serve frame 1\n") == "ok\n"
    expect receive("stranger") == ""
    wait(1h)
    expect receive("stranger") == "bye idle\n"
    expect send("worker", "serve frame 1\n") == "refused already_serving\n"
  })
}

test "a peer that closes its sending side is still answered" with scenarios {
  with_server(() => {
    operator = dial()
    operator.add("operator sesame\ncall frame - 60000\nwhy 1\nservices\n")
    Net.shutdown(operator)
    expect read_all(operator)
      == "ok\naccepted 1 60000\nblocked frame#1\nlist 1\nservice frame 0 0 0 0 1\n"
  })
}
