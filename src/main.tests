// These tests run the real main on a simulated network and clock, so a wait takes no time and a
// race can be repeated.
import net
import streams
import tasks
import server/scenarios { checkpoint, close, send_sigterm, wait, write_bytes }

const arguments = ["--listen", "127.0.0.1:8090", "OPERATOR_KEY=sesame"]

fn with_server(scenario: fn()) { scenarios.run(main, settings: arguments, scenario) }

fn with_quotas(quotas: Quotas, scenario: fn()) {
  scenarios.run(() => {
    serve(quotas)
    0
  }, settings: arguments, scenario)
}

// Sends text on the named connection, which stays open, and returns what arrives within a second.
fn send(connection: Str, text: Str) -> Text {
  write_bytes(connection, text, 1s).bytes().utf8_lossy()
}

fn receive(connection: Str) -> Text { send(connection, "") }

test "a connection serves one service" with scenarios {
  with_server(() => {
    expect send("a", "serve frame 2\nserve texture 1\n") == "ok\nrefused already_serving\n"
    expect send("b", "serve frame 1\n") == "ok\n"
  })
}

test "a call reaches a worker, and its answer comes back" with scenarios {
  with_server(() => {
    expect send("worker", "serve frame 1\n") == "ok\n"
    expect send("artist", "call frame - 60000 shot 12\n") == "accepted 1 60000\n"
    expect receive("worker") == "run 1 60000 shot 12\n"
    expect send("worker", "done 1 shot12.exr\n") == "ok\n"
    expect receive("artist") == "done 1 shot12.exr\n"
  })
}

test "the timer keeps a short deadline that comes after a long one" with scenarios {
  with_server(() => {
    expect send("artist", "call frame - 2592000000\n") == "accepted 1 2592000000\n"
    expect send("artist", "call frame - 5000\n") == "accepted 2 5000\n"
    wait(3s)
    expect receive("artist") == ""
    expect receive("artist") == "canceled 2 deadline\n"
  })
}

test "a deadlock is broken as soon as it forms, and the broker carries on" with scenarios {
  with_server(() => {
    _ = send("worker", "serve frame 1\n")
    _ = send("artist", "call frame - 60000\ncall frame - 60000\n")
    expect receive("worker").starts_with("run 1 ")
    expect send("worker", "call frame 1 500\n")
      .starts_with("accepted 3 500\nstop 1 deadlock\ncanceled 3 deadlock\nrun 2 ")
    expect receive("artist") == "canceled 1 deadlock frame#1 calls frame#3 waits_behind frame#1\n"
    expect send("worker", "done 2\n") == "ok\n"
    expect receive("artist") == "done 2\n"
  })
}

test "deadlocks that form together are all broken at once, and each is logged" with scenarios {
  with_server(() => {
    _ = send("worker", "serve frame 1\n")
    _ = send("other", "serve texture 1\n")
    _ = send("artist", "call frame - 60000\ncall texture - 60000\n")
    since = checkpoint()

    // These children would reach their deadlines if either deadlock were left for long.
    _ = tasks.all(
      () => send("worker", "call frame 1 50\n"),
      () => send("other", "call texture 2 50\n"),
    )
    expect receive("artist").count(" waits_behind ") == 2
    for tree in [1, 2] {
      expect since.was_logged("deadlock: canceled tree {tree}, which cost ")
    }
  })
}

test "a worker that hangs up can leave a deadlock behind" with scenarios {
  with_server(() => {
    _ = send("worker", "serve frame 1\n")
    _ = send("spare", "serve frame 1\n")
    _ = send("artist", "call frame - 60000\ncall frame - 60000\n")
    _ = send("worker", "call frame 1 60000\n")
    expect receive("artist") == ""
    close("spare")
    expect receive("artist")
      == "canceled 2 worker_lost\ncanceled 1 deadlock frame#1 calls frame#3 waits_behind frame#1\n"
  })
}

// With `only: []` there are no faults, and just the order of the tasks changes.
test "callers that race for one slot don't both get it" with scenarios {
  with_server(() => {
    _ = send("worker", "serve frame 1\n")
    replies =
      simulate(only: [], () => tasks.map_index(3, i => send("artist-{i}", "call frame - 60000\n")))
    expect replies.sorted() == ["accepted 1 60000\n", "accepted 2 60000\n", "accepted 3 60000\n"]
    expect receive("worker") == "run 1 60000\n"
  })
}

test "a call that is answered and canceled at once ends just one way" with scenarios {
  with_server(() => {
    _ = send("worker", "serve frame 1\n")
    _ = send("artist", "call frame - 60000\n")
    _ = receive("worker")
    heard = simulate(
      only: [],
      () => tasks.all(() => send("worker", "done 1\n"), () => send("artist", "cancel 1\n")),
    )
    outcome = (heard.0 + receive("worker"), heard.1 + receive("artist"))
    expect outcome == ("ok\n", "done 1\nrefused not_open\n")
      or outcome == ("stop 1 requested\nrefused not_running\n", "ok\ncanceled 1 requested\n")
  })
}

test "workers that close a circle at once lose one tree between them" with scenarios {
  with_server(() => {
    _ = send("frame", "serve frame 1\n")
    _ = send("texture", "serve texture 1\n")
    _ = send("ann", "call frame - 60000\n")
    _ = send("bo", "call texture - 60000\n")
    _ = simulate(
      only: [],
      () => tasks.all(
        () => send("frame", "call texture 1 60000\n"),
        () => send("texture", "call frame 2 60000\n"),
      ),
    )
    wait(5s)
    expect receive("ann") == ""
    ending = receive("bo")
    expect ending.starts_with("canceled 2 deadlock texture#2 calls frame#")
      and ending.count("\n") == 1
  })
}

test "a peer that falls too far behind is told so and dropped, and its calls end" with scenarios {
  with_quotas(Quotas { backlog: 10_000 }, () => {
    expect send("worker", "serve frame 100\n") == "ok\n"
    heard = List.filled_by(60, _ => send("artist", "call frame - 60000 {"x".repeat(4000)}\n"))

    // It loses its calls with the first that doesn't fit, and the later ones stay queued.
    lost = 1 + (heard.find_where(text => text.contains("canceled")) else panic("none was lost"))
    var expected = List.filled_by(60, at => "accepted {at + 1} 60000\n")
    for id in 1..=lost { expected[lost - 1].add("canceled {id} worker_lost\n") }
    expect heard == expected

    // The worker gets what was already on its way, with no gap, and then nothing but the goodbye.
    reply = write_bytes("worker", "", 1s)
    lines = reply.bytes().utf8_lossy().lines().map(line => line.cut_text(" 60000 ").0.text())
    expect 1 < lines.size <= lost < 60 and reply.is_closed()
    expect lines == List.filled_by(lines.size - 1, at => "run {at + 1}") + ["bye too_slow"]
    expect receive("artist") == ""
  })
}

test "a worker that has been dropped is given no more calls" with scenarios {
  with_quotas(Quotas { backlog: 10_000 }, () => {
    _ = send("stalled", "serve frame 100\n")
    for _ in 0..40 { _ = send("ann", "call frame - 60000 {"x".repeat(4000)}\n") }
    close("ann")
    _ = send("spare", "serve frame 2\n")
    _ = send("bo", "call frame - 60000\n".repeat(2))
    expect receive("spare") == "run 41 60000\nrun 42 60000\n"
  })
}

// A connection that reads only when it's told to, unlike those that `send` opens.
fn dial() -> net.Conn { net.connect("127.0.0.1", 8090) }

// Reads until the connection closes, or nothing has arrived for 100 ms.
fn read_all(peer: net.Conn) -> Text {
  var bytes = List<u8>()
  while tasks.limit_waits(100ms, () => Net.read(peer, edit bytes, 1 << 16)) is :ok(1..) {}
  bytes.utf8_lossy()
}

test "a caller that is behind in its reading can still cancel" with scenarios {
  with_server(() => {
    _ = send("worker", "serve frame 41\n")
    artist = dial()
    artist.add("call frame - 60000\n".repeat(41))
    _ = receive("worker")
    for id in 1..=40 { _ = send("worker", "done {id} {"x".repeat(4000)}\n") }

    artist.add("cancel 41\n")
    expect receive("worker") == "stop 41 requested\n"
  })
}

// Returns the lines that a worker is owed when calls 1 to 100 are each made and canceled at once.
fn call_and_cancel() -> List<Text> {
  body = "x".repeat(4000)
  ids = List.filled_by(100, at => at + 1)
  _ = send("artist", ids.map(id => "call frame - 60000 {body}\ncancel {id}\n").join(""))
  ids.map(id => "run {id} 60000 {body}\nstop {id} requested\n")
}

test "a worker that keeps up hears of every call, however soon it's canceled" with scenarios {
  with_server(() => {
    _ = send("worker", "serve frame 1\n")
    wait(1m)
    (owed, heard) = tasks.all(call_and_cancel, () => receive("worker"))
    expect heard == owed.join("")
  })
}

test "a worker that has fallen behind doesn't have to read the calls that have ended"
    with scenarios {
  with_server(() => {
    _ = send("worker", "serve frame 1\n")
    owed = call_and_cancel()
    wait(1s)
    _ = send("artist", "call frame - 60000\n")
    heard = receive("worker")
    count = heard.count("stop ")
    expect 0 < count < 50 and heard == owed[..count].join("") + "run 101 60000\n"
  })
}

// Each line that a peer may send, with what the others hear of it and what the peer is sent. With
// no line, the peer closes its sending side.
const exchanges: List<(Text?, Text, Text)> = [
  ("serve texture 1", "", "refused already_serving\n"),
  ("call texture 1 5000", "run 99 5000\n", "accepted 99 5000\n"),
  ("done 1", "done 1\n", "ok\n"),
  ("failed 1", "failed 1\n", "ok\n"),
  ("cancel 2", "stop 2 requested\n", "ok\ncanceled 2 requested\n"),
  ("hello", "canceled 1 worker_lost\nstop 2 caller_lost\n", "bye bad_line\n"),
  ("x".repeat(5000), "canceled 1 worker_lost\nstop 2 caller_lost\n", "bye bad_line\n"),
  (none, "canceled 1 worker_lost\nstop 2 caller_lost\n", ""),
]

test "however much a peer has left unread, it's obeyed at once and loses no line" with scenarios {
  (line, heard_by_others, reply) = each(exchanges)
  body = "x".repeat(each(1, 700, 4000))
  with_server(() => {
    _ = send("texture", "serve texture 100\n")
    _ = send("artist", "call frame - 600000\n")
    peer = dial()
    peer.add("serve frame 1\n" + "call texture - 600000\n".repeat(97))
    _ = receive("texture")
    _ = read_all(peer)
    for id in 3..=98 { _ = send("texture", "done {id} {body}\n") }

    if line is some(text) { peer.add("{text}\n") } else { Net.shutdown(peer) }
    expect receive("artist") + receive("texture") == heard_by_others
    expect read_all(peer) == List.filled_by(96, at => "done {at + 3} {body}\n").join("") + reply
  })
}

test "a worker that answers each call before it reads the next isn't held up" with scenarios {
  with_server(() => {
    body = "x".repeat(4000)
    for _ in 0..200 { _ = send("artist", "call frame - 600000 {body}\n") }

    worker = dial()
    worker.add("serve frame 200\n")
    var lines = streams.LineReader.new(5000), answered = 0
    while answered < 200 and worker.next_line(edit lines) {
      if lines.line().utf8_lossy().words().list() is ["run", id, ..] {
        worker.add("done {id} {body}\n")
        answered += 1
      }
    }

    expect receive("artist") == List.filled_by(200, at => "done {at + 1} {body}\n").join("")
  })
}

test "a bad line closes the connection" with scenarios {
  with_server(() => {
    reply = write_bytes("a", "{each("hello", "x".repeat(5000))}\nserve frame 1\n", 1s)
    expect reply.bytes() == "bye bad_line\n"
    expect reply.is_closed()
  })
}

test "a line may have 4,096 bytes, and a bad one later on ends its peer's calls" with scenarios {
  with_server(() => {
    _ = send("worker", "serve frame 1\n")
    longest = "call frame - 60000 ".pad_end(4096, 'x')
    expect send("artist", "{longest}\n") == "accepted 1 60000\n"
    _ = receive("worker")

    expect send("artist", "{longest}x\n") == "refused bad_body\n"
    reply = write_bytes("artist", "{each("hello", "operator ".pad_end(4097, 'x'))}\n", 1s)
    expect reply.bytes() == "bye bad_line\n" and reply.is_closed()
    expect receive("worker") == "stop 1 caller_lost\n"
  })
}

test "a bad body is refused, and its worker keeps its frames" with scenarios {
  with_server(() => {
    order_frames(8, List.filled(8, ""))
    _ = receive("f")
    lines = [
      concat(["failed 1 at\tmain"]),
      concat(["failed 1 caf", [u8(0xe9)]]),
      concat(["done 1 ".pad_end(4097, 'x')]),
      concat(["done 1 ", "x".repeat(1_000_000)]),
      concat(["call texture 1 600000 a\tb"]),
      concat(["done 99 a\tb"]),
    ]
    for line in lines {
      expect write_bytes("f", concat([line, "\n"]), 1s).bytes().utf8_lossy() == "refused bad_body\n"
    }

    expect receive("a") == ""
    expect send("f", "failed 1 crashed\n") == "ok\n"
    expect receive("a") == "failed 1 crashed\n"
    expect send("f", "call texture 2 600000\n").starts_with("accepted 9 ")
    expect send("g", "done\t1\n") == "bye bad_line\n"
    expect send("h", "{"x".repeat(5000)}\n") == "bye bad_line\n"
  })
}

// How a line starts, and the reply to it on a new broker if a good body follows.
table Head   | text: Str        | reply: Str {
  root       | "call a - 5000 " | "accepted 1 5000"
  child      | "call a 7 5000 " | "refused not_running"
  done       | "done 7 "        | "refused not_running"
  failed     | "failed 007 "    | "refused not_running"
  key        | "operator "      | "refused denied"
  no_timeout | "call a - 0 "    | "bye bad_line"
  no_service | "call é - 5000 " | "bye bad_line"
  no_id      | "done  "         | "bye bad_line"
  tab        | "failed 7\t "    | "bye bad_line"
  no_body    | "cancel 7 "      | "bye bad_line"
}

table Padding | size: Size {
  short       | 0
  nearly_full | 4094
  full        | 4096
  huge        | 70_000
}

test "whatever bytes a body has, and however they arrive, they never close its connection" (
  head: Head,
  padding: Padding,
  ending: List<u8>,
  is_first_line: Bool,
  held_back: u8,
) with scenarios {
  line = concat([head.text.pad_end(padding.size, 'x'), ending.filter(byte => byte != '\n')])
  is_clean = line.size <= 4096 and line.utf8() is not none and line.all(byte => byte >= 0x20)
  reply = if is_clean {
    head.reply
  } else if head is :root | :child | :done | :failed {
    "refused bad_body"
  } else {
    "bye bad_line"
  }

  with_server(() => {
    peer = dial()
    if not is_first_line {
      peer.add("serve frame 1\n")
      _ = read_all(peer)
    }

    bytes = concat([line, if line.ends_with("\r") { "\r\n" } else { "\n" }, "slots 1\n"])
    pause_at = max(bytes.size - held_back, 0)
    peer.add(bytes[..pause_at])
    wait(10ms)
    peer.add(bytes[pause_at..])

    next = if reply == "bye bad_line" {
      ""
    } else if is_first_line {
      "refused not_serving\n"
    } else {
      "ok\n"
    }

    expect read_all(peer) == "{reply}\n{next}"
  })
}

test "a bad body is refused as that, even when the broker is full" with scenarios {
  with_quotas(Quotas { calls_per_peer: 0 }, () => {
    expect send("a", "call frame - 500 a b\ncall frame - 500 a\tb\n")
      == "refused full\nrefused bad_body\n"
  })
}

test "a worker that stops partway through a line, or stops reading, has 60 s" with scenarios {
  with_server(() => {
    _ = send("worker", "serve frame 20\n")
    body = each("", "x".repeat(4000))
    _ = send("artist", "call frame - 600000 {body}\n".repeat(20))
    if body.is_empty() {
      _ = send("worker", each("done 1", "done 1 {"x".repeat(5000)}"))
    }

    wait(55s)
    expect receive("artist") == ""
    wait(10s)
    expect receive("artist").count(" worker_lost\n") == 20
  })
}

test "a worker may be silent, but not a connection that has said nothing" with scenarios {
  with_server(() => {
    expect send("worker", "serve frame 1\n") == "ok\n"
    expect receive("stranger") == ""
    wait(1h)
    expect receive("stranger") == "bye idle\n"
    expect send("worker", "serve frame 1\n") == "refused already_serving\n"
  })
}

test "a shutdown doesn't wait for an idle worker" with scenarios {
  with_server(() => {
    expect send("a", "serve frame 1\n") == "ok\n"
    since = checkpoint()
    send_sigterm()
    expect receive("a") == "bye shutdown\n"
    expect since.exit_codes() == [0]
    expect checkpoint().at - since.at < 1000
  })
}

test "in a shutdown, a peer that is behind has a moment to read the rest" with scenarios {
  body = "x".repeat(4000)
  with_server(() => {
    _ = send("worker", "serve frame 60\n")
    artists = List.filled_by(2, _ => dial())
    for peer in artists {
      peer.add("call frame - 60000\n".repeat(30))
      _ = read_all(peer)
    }

    for id in 1..=60 { _ = send("worker", "done {id} {body}\n") }
    artists[1].add(each("", "half a line", "a bad line\n"))
    wait(1s)
    since = checkpoint()
    (heard, _) = tasks.all(() => {
      _ = tasks.sleep(2s)
      read_all(artists[0])
    }, send_sigterm)

    // The other never reads, which may delay the goodbyes, but not past the shutdown's 4 s.
    expect since.exit_codes() == [0] and checkpoint().at - since.at < 4000
    expect heard + read_all(artists[0])
      == List.filled_by(30, at => "done {at + 1} {body}\n").join("") + "bye shutdown\n"
    expect receive("worker") == "bye shutdown\n"
  })
}

test "with no key, or an empty one, nobody is an operator" with scenarios {
  settings = each(arguments[..2], ["--listen", "127.0.0.1:8090", "OPERATOR_KEY="])
  scenarios.run(main, settings: settings, () => {
    expect send("a", "operator sesame\noperator\noperator \nkill 1\n")
      == "refused denied\n".repeat(4)
  })
}

test "a kill is logged with its operator's address, and a key never is" with scenarios {
  since = checkpoint()
  with_server(() => {
    _ = send("artist", "call frame - 60000\ncall frame - 60000\n")
    expect send("op", "kill 1\noperator barley\noperator sesame\nkill 2\nkill 2\n")
      == "refused denied\nrefused denied\nok\nok\nrefused not_open\n"
    expect receive("artist") == "canceled 2 killed\n"

    log = since.log_lines().join("\n")
    expect log.contains("kill: call 2, by the operator at 127.0.0.1") and log.count("kill") == 1
    expect not log.contains("sesame") and not log.contains("barley")

    close("op")
    expect send("op", "kill 1\n") == "refused denied\n"
  })
}

test "a call that two operators and its caller end at once ends just once" with scenarios {
  with_server(() => {
    _ = send("worker", "serve frame 1\n")
    _ = send("artist", "call frame - 60000\n")
    _ = receive("worker")
    for name in ["op", "other"] { _ = send(name, "operator sesame\n") }
    commands = [("op", "kill 1\n"), ("other", "kill 1\n"), ("artist", "cancel 1\n")]
    replies = simulate(only: [], () => tasks.map(commands, ((name, line)) => send(name, line)))

    reason = if replies[2].starts_with("ok") { "requested" } else { "killed" }
    expect (replies.join("") + receive("artist")).lines().sorted()
      == ["canceled 1 {reason}", "ok", "refused not_open", "refused not_open"]
    expect receive("worker") == "stop 1 {reason}\n"
  })
}

test "a peer may look and kill only once it has given the key" with scenarios {
  with_server(() => {
    for line in ["services", "calls -", "kill 1", "operator wrong"] {
      expect send("a", "{line}\n") == "refused denied\n"
    }

    expect send("a", "operator sesame\n") == "ok\n"
    expect send("a", "services\n") == "list 0\n"
  })
}

// Every slot is waiting, because of one misspelled service. `o` is an operator.
fn misspell_a_service() {
  _ = send("o", "operator sesame\n")
  _ = send("f", "serve frame 2\n")
  for shot in 12..=14 { _ = send("a", "call frame - 600000 shot {shot}\n") }
  _ = receive("f")
  _ = send("f", "call textrue 1 600000 wood\ncall frame 2 600000\n")
}

test "an operator sees the service that has no worker" with scenarios {
  with_server(() => {
    misspell_a_service()
    expect send("o", "services\n") == "list 2\nservice frame 1 2 0 2 2\nservice textrue 0 0 0 0 1\n"
    expect send("o", "services frame\n") == "list 1\nservice textrue 0 0 0 0 1\n"
    expect receive("a") + receive("f") == ""
  })
}

// Puts H and M for the times in these lines, but leaves a time of 0.
fn without_times(text: Str) -> List<Text> {
  text.lines().map(line => {
    var words = line.split(' ').map(word => word.text())
    if words[0] == "run" { words[2] = "M" }
    if words[0] == "open" {
      if words[5] != "0" { words[5] = "H" }
      words[6] = "M"
    }

    words.join(" ")
  })
}

test "an operator lists the roots, and a call's children" with scenarios {
  with_server(() => {
    misspell_a_service()
    expect without_times(send("o", "calls -\n")) == [
      "list 3",
      "open 1 frame waiting 127.0.0.1 H M shot 12",
      "open 2 frame waiting 127.0.0.1 H M shot 13",
      "open 3 frame queued - 0 M shot 14",
    ]
    expect without_times(send("o", "calls - 2\n"))
      == ["list 1", "open 3 frame queued - 0 M shot 14"]
    expect without_times(send("o", "calls 2\n")) == ["list 1", "open 5 frame queued - 0 M"]
    expect send("o", "calls 3\ncalls 99\n") == "list 0\nrefused not_open\n"
  })
}

test "a list has the first 1,000 calls, and the next can start after it" with scenarios {
  with_server(() => {
    _ = send("o", "operator sesame\n")
    for _ in 0..5 {
      _ = send("a", "call frame - 600000 {"é".repeat(50)}\n".repeat(500))
    }

    rows = List.filled_by(2500, at => "open {at + 1} frame queued - 0 M {"é".repeat(40)}")
    expect without_times(send("o", "calls -\n")) == ["list 1000"] + rows[..1000]
    expect without_times(send("o", "calls - 2000\n")) == ["list 500"] + rows[2000..]
    expect send("o", "calls - 2500\n") == "list 0\n"
    expect send("o", "calls - x\n") == "bye bad_line\n"
  })
}

test "an operator finds the misspelled call, kills it, and the farm moves again" with scenarios {
  with_server(() => {
    misspell_a_service()
    expect send("o", "why 2\n")
      == "blocked frame#2 calls frame#5 waits_behind frame#1 calls textrue#4\n"
    expect send("o", "why 4\n") == "blocked textrue#4\n"
    expect send("a", "why 3\n") == "blocked frame#3 waits_behind frame#1 calls textrue#4\n"
    expect send("a", "why 4\n") == "refused not_open\n"

    expect send("o", "kill 4\n") == "ok\n"
    expect receive("f") == "canceled 4 killed\n" and receive("a") == ""
    expect send("o", "kill 4\ncancel 2\n") == "refused not_open\n".repeat(2)
    expect send("o", "why 2\n") == "moving frame#2 calls frame#5 waits_behind frame#1\n"

    expect send("o", "kill 2\n") == "ok\n"
    expect receive("a") == "canceled 2 killed\n"
    expect without_times(receive("f")) == ["stop 2 killed", "canceled 5 killed", "run 3 M shot 14"]
    expect send("o", "services\n") == "list 1\nservice frame 1 2 2 0 0\n"
  })
}

// Checks that each list is whole, and returns how many there are, and the lines between them.
fn split_lists(text: Str) -> (Int, List<Text>) {
  lines = without_times(text)
  rows = List.filled_by(1000, at => "open {at + 1} frame queued - 0 M")
  var lists = 0, others = List<Text>(), at = 0
  while at < lines.size {
    if lines[at] == "list 1000" {
      expect lines[at + 1..].first_items(1000) == rows
      lists += 1
      at += 1001
    } else {
      others.push(lines[at])
      at += 1
    }
  }

  (lists, others)
}

test "no line comes inside a list that its operator is slow to read, not even a goodbye"
    with scenarios {
  with_quotas(Quotas { backlog: 200_000 }, () => {
    for _ in 0..2 { _ = send("artist", "call frame - 600000\n".repeat(500)) }
    operator = dial()
    operator.add("operator sesame\nserve texture 1\n" + "calls -\n".repeat(4))
    _ = send("artist", "call texture - 600000\n")
    expect split_lists(read_all(operator)) == (4, ["ok", "ok", "run 1001 M"])

    operator.add("calls -\n".repeat(4))
    wait(1s)
    operator.add("calls -\n".repeat(4))
    expect receive("artist") == "canceled 1001 worker_lost\n"
    (lists, others) = split_lists(read_all(operator))
    expect 0 < lists < 4 and others == ["bye too_slow"]
  })
}

test "a question that races with a deadlock's end is never told that it can finish" with scenarios {
  with_server(() => {
    _ = send("worker", "operator sesame\nserve frame 1\ncall frame - 60000\n")
    heard = simulate(only: [], () => send("worker", "call frame 1 500\nwhy 1\n"))
    circle = "frame#1 calls frame#2 waits_behind frame#1"
    ending = "stop 1 deadlock\ncanceled 1 deadlock {circle}\ncanceled 2 deadlock\n"
    expect heard == "accepted 2 500\ndeadlocked\n{ending}"
      or heard == "accepted 2 500\n{ending}refused not_open\n"
  })
}

test "a question that races with a kill shows the farm before it or after it" with scenarios {
  with_server(() => {
    misspell_a_service()
    (verdict, _) =
      simulate(only: [], () => tasks.all(() => send("a", "why 3\n"), () => send("o", "kill 4\n")))
    expect verdict == "blocked frame#3 waits_behind frame#1 calls textrue#4\n"
      or verdict == "moving frame#3 waits_behind frame#1\n"
  })
}

test "a peer that closes its sending side is still answered" with scenarios {
  with_server(() => {
    operator = dial()
    operator.add("operator sesame\ncall frame - 60000\nwhy 1\nservices\n")
    Net.shutdown(operator)
    expect read_all(operator)
      == "ok\naccepted 1 60000\nblocked frame#1\nlist 1\nservice frame 0 0 0 0 1\n"
  })
}

test "only a worker has slots to change, and it may have 0 to 1,000" with scenarios {
  with_server(() => {
    expect send("a", "slots 2\n") == "refused not_serving\n"
    expect send("o", "operator sesame\nslots 2\n") == "ok\nrefused not_serving\n"
    expect send("f", "serve frame 1\nslots 1\nslots 1000\nslots 0\n") == "ok\n".repeat(4)
    expect send("f", "serve frame 2\n") == "refused already_serving\n"
    for at, line in ["slots", "slots 1001", "slots -1", "slots 2 3"] {
      expect send("w{at}", "serve frame 1\n{line}\n") == "ok\nbye bad_line\n"
    }

    expect send("g", "serve frame 0\n") == "bye bad_line\n"
  })
}

// `f` serves frames, and `a` has called for one with each body. `o` is an operator.
fn order_frames(slots: Int, bodies: [Str]) {
  _ = send("o", "operator sesame\n")
  _ = send("f", "serve frame {slots}\n")
  for body in bodies { _ = send("a", "call frame - 600000 {body}\n") }
}

test "more slots start queued calls at once, and fewer stop none" with scenarios {
  with_server(() => {
    order_frames(1, ["a", "b", "c", "d"])
    expect without_times(receive("f")) == ["run 1 M a"]
    expect without_times(send("f", "slots 3\n")) == ["ok", "run 2 M b", "run 3 M c"]
    expect send("o", "services\n") == "list 1\nservice frame 1 3 3 0 1\n"

    expect send("f", "slots 1\n") == "ok\n"
    expect receive("a") + receive("f") + receive("o") == ""
    expect send("o", "services\n") == "list 1\nservice frame 1 1 3 0 1\n"
    for id in [1, 2] { expect send("f", "done {id}\n") == "ok\n" }
    expect without_times(send("f", "done 3\n")) == ["ok", "run 4 M d"]
    expect receive("a") == "done 1\ndone 2\ndone 3\n"
  })
}

test "a worker drains and hangs up, and nothing is canceled" with scenarios {
  with_server(() => {
    order_frames(2, ["", ""])
    expect without_times(receive("f")) == ["run 1 M", "run 2 M"]
    expect send("g", "serve frame 1\n") + send("f", "slots 0\n") == "ok\nok\n"
    _ = send("a", "call frame - 600000\n".repeat(2))
    expect without_times(receive("g")) == ["run 3 M"]
    for id in [1, 2] { expect send("f", "done {id}\n") == "ok\n" }
    expect send("o", "services\n") == "list 1\nservice frame 2 1 1 0 1\n"

    close("f")
    expect receive("a") == "done 1\ndone 2\n"
    expect without_times(send("g", "done 3\n")) == ["ok", "run 4 M"]
  })
}

test "calls wait for a service with no slots, until their deadlines or a raise" with scenarios {
  with_server(() => {
    order_frames(1, [])
    expect send("f", "slots 0\n") == "ok\n"
    expect send("a", "call frame - 300\ncall frame - 600000\n")
      == "accepted 1 300\naccepted 2 600000\n"
    expect receive("f") == ""
    expect receive("a") == "canceled 1 deadline\n"
    expect send("o", "services\n") == "list 1\nservice frame 1 0 0 0 1\n"
    expect without_times(send("f", "slots 2\n")) == ["ok", "run 2 M"]
  })
}

test "a cancel frees no slot of a worker that was over its number" with scenarios {
  with_server(() => {
    order_frames(2, ["", "", ""])
    _ = receive("f")
    expect send("f", "slots 1\n") == "ok\n"
    _ = send("a", "cancel 1\n")
    expect receive("f") == "stop 1 requested\n"
    expect without_times(send("f", "slots 2\n")) == ["ok", "run 3 M"]
  })
}

test "a worker with 0 slots still makes calls and answers its own" with scenarios {
  with_server(() => {
    _ = send("t", "serve texture 1\n")
    order_frames(1, [""])
    _ = receive("f")
    expect send("f", "slots 0\n") == "ok\n"
    expect send("f", "call texture 1 600000\n").starts_with("accepted 2 ")
    expect without_times(receive("t")) == ["run 2 M"]
    _ = send("t", "done 2 wood\n")
    expect receive("f") == "done 2 wood\n"
    expect send("f", "done 1 image\n") == "ok\n"
    expect receive("a") == "done 1 image\n"
  })
}

test "a call that races with a drain is sent before the `ok`, or waits" with scenarios {
  with_server(() => {
    order_frames(1, [])
    (reply, _) = simulate(
      only: [],
      () => tasks.all(() => send("f", "slots 0\n"), () => send("a", "call frame - 600000\n")),
    )
    outcome = (without_times(reply + receive("f")), without_times(send("f", "slots 1\n")))
    expect outcome == (["run 1 M", "ok"], ["ok"]) or outcome == (["ok"], ["ok", "run 1 M"])
  })
}
