// Peers that are behind in their reading, or that stop.
import streams
import tasks
import server/scenarios { close, wait, write_bytes }
import /src/main { with_quotas, with_server }
import /src/quotas { Quotas }
import ./peers { dial, read_all, receive, send, without_times }

test "a peer that falls too far behind is told so and dropped, and its calls end" with scenarios {
  with_quotas(Quotas { backlog: 10_000 }, () => {
    expect send("worker", "serve frame 100\n") == "ok\n"
    heard = List.filled_by(60, _ => send("artist", "call frame - 60000 {"x".repeat(4000)}\n"))

    // It loses its calls with the first that doesn't fit, and the later ones stay queued.
    lost = 1 + (heard.find_where(text => text.contains("canceled")) else panic("none was lost"))
    var expected = List.filled_by(60, at => "accepted {at + 1} 60000\n")
    for id in 1..=lost { expected[lost - 1].add("canceled {id} worker_lost\n") }
    expect heard == expected

    // The worker gets what was already on its way, with no gap, and then nothing but the goodbye.
    reply = write_bytes("worker", "", 1s)
    lines = reply.bytes().utf8_lossy().lines().map(line => line.cut_text(" 60000 ").0.text())
    expect 1 < lines.size <= lost < 60 and reply.is_closed()
    expect lines == List.filled_by(lines.size - 1, at => "run {at + 1}") + ["bye too_slow"]
    expect receive("artist") == ""
  })
}

test "a worker that has been dropped is given no more calls" with scenarios {
  with_quotas(Quotas { backlog: 10_000 }, () => {
    _ = send("stalled", "serve frame 100\n")
    for _ in 0..40 { _ = send("ann", "call frame - 60000 {"x".repeat(4000)}\n") }
    close("ann")
    _ = send("spare", "serve frame 2\n")
    _ = send("bo", "call frame - 60000\n".repeat(2))
    expect receive("spare") == "run 41 60000\nrun 42 60000\n"
  })
}

test "a caller that is behind in its reading can still cancel" with scenarios {
  with_server(() => {
    _ = send("worker", "serve frame 41\n")
    artist = dial()
    artist.add("call frame - 60000\n".repeat(41))
    _ = receive("worker")
    for id in 1..=40 { _ = send("worker", "done {id} {"x".repeat(4000)}\n") }

    artist.add("cancel 41\n")
    expect receive("worker") == "stop 41 requested\n"
  })
}

test "a worker that answers each call before it reads the next isn't held up" with scenarios {
  with_server(() => {
    body = "x".repeat(4000)
    for _ in 0..200 { _ = send("artist", "call frame - 600000 {body}\n") }

    worker = dial()
    worker.add("serve frame 200\n")
    var lines = streams.LineReader.new(5000), answered = 0
    while answered < 200 and worker.next_line(edit lines) {
      if lines.line().utf8_lossy().words().list() is ["run", id, ..] {
        worker.add("done {id} {body}\n")
        answered += 1
      }
    }

    expect receive("artist") == List.filled_by(200, at => "done {at + 1} {body}\n").join("")
  })
}

test "a worker that stops partway through a line, or stops reading, has 60 s" with scenarios {
  with_server(() => {
    _ = send("worker", "serve frame 20\n")
    body = each("", "x".repeat(4000))
    _ = send("artist", "call frame - 600000 {body}\n".repeat(20))
    if body.is_empty() {
      _ = send("worker", each("done 1", "done 1 {"x".repeat(5000)}"))
    }

    wait(55s)
    expect receive("artist") == ""
    wait(10s)
    expect receive("artist").count(" worker_lost\n") == 20
  })
}

// Returns the lines that a worker is owed when calls 1 to 100 are each made and canceled at once.
fn call_and_cancel() -> List<Text> {
  body = "x".repeat(4000)
  ids = List.filled_by(100, at => at + 1)
  _ = send("artist", ids.map(id => "call frame - 60000 {body}\ncancel {id}\n").join(""))
  ids.map(id => "run {id} 60000 {body}\nstop {id} requested\n")
}

test "a worker that keeps up hears of every call, however soon it's canceled" with scenarios {
  with_server(() => {
    _ = send("worker", "serve frame 1\n")
    wait(1m)
    (owed, heard) = tasks.all(call_and_cancel, () => receive("worker"))
    expect heard == owed.join("")
  })
}

test "a worker that has fallen behind doesn't have to read the calls that have ended"
    with scenarios {
  with_server(() => {
    _ = send("worker", "serve frame 1\n")
    owed = call_and_cancel()
    wait(1s)
    _ = send("artist", "call frame - 60000\n")
    heard = receive("worker")
    count = heard.count("stop ")
    expect 0 < count < 50 and heard == owed[..count].join("") + "run 101 60000\n"
  })
}

// Each line that a peer may send, with what the others hear of it and what the peer is sent. With
// no line, the peer closes its sending side.
const exchanges: List<(Text?, Text, Text)> = [
  ("serve texture 1", "", "refused already_serving\n"),
  ("call texture 1 5000", "run 99 5000\n", "accepted 99 5000\n"),
  ("done 1", "done 1\n", "ok\n"),
  ("failed 1", "failed 1\n", "ok\n"),
  ("cancel 2", "stop 2 requested\n", "ok\ncanceled 2 requested\n"),
  ("hello", "canceled 1 worker_lost\nstop 2 caller_lost\n", "bye bad_line\n"),
  ("x".repeat(5000), "canceled 1 worker_lost\nstop 2 caller_lost\n", "bye bad_line\n"),
  (none, "canceled 1 worker_lost\nstop 2 caller_lost\n", ""),
]

test "however much a peer has left unread, it's obeyed at once and loses no line" with scenarios {
  (line, heard_by_others, reply) = each(exchanges)
  body = "x".repeat(each(1, 700, 4000))
  with_server(() => {
    _ = send("texture", "serve texture 100\n")
    _ = send("artist", "call frame - 600000\n")
    peer = dial()
    peer.add("serve frame 1\n" + "call texture - 600000\n".repeat(97))
    _ = receive("texture")
    _ = read_all(peer)
    for id in 3..=98 { _ = send("texture", "done {id} {body}\n") }

    if line is some(text) { peer.add("{text}\n") } else { Net.shutdown(peer) }
    expect receive("artist") + receive("texture") == heard_by_others
    expect read_all(peer) == List.filled_by(96, at => "done {at + 3} {body}\n").join("") + reply
  })
}

test "a bad line's goodbye waits for a peer whose unread lines just fill the network"
    with scenarios {
  owed = List.filled_by(16, at => "done {at + 1} ".pad_end(4095, 'x') + "\n")
  with_server(() => {
    _ = send("worker", "serve frame 16\n")
    artist = dial()
    artist.add("call frame - 600000\n".repeat(16))
    _ = read_all(artist)
    for line in owed { _ = send("worker", line) }

    artist.add("{each("hello", "x".repeat(5000))}\n")
    wait(5s)
    expect read_all(artist) == owed.join("") + "bye bad_line\n"
  })
}

// Checks that each list is whole, and returns how many there are, and the lines between them.
fn split_lists(text: Str) -> (Int, List<Text>) {
  lines = without_times(text)
  rows = List.filled_by(1000, at => "open {at + 1} frame queued - 0 M")
  var lists = 0, others = List<Text>(), at = 0
  while at < lines.size {
    if lines[at] == "list 1000" {
      expect lines[at + 1..].first_items(1000) == rows
      lists += 1
      at += 1001
    } else {
      others.push(lines[at])
      at += 1
    }
  }

  (lists, others)
}

test "no line comes inside a list that its operator is slow to read, not even a goodbye"
    with scenarios {
  with_quotas(Quotas { backlog: 200_000 }, () => {
    for _ in 0..2 { _ = send("artist", "call frame - 600000\n".repeat(500)) }
    operator = dial()
    operator.add("operator sesame\nserve texture 1\n" + "calls -\n".repeat(4))
    _ = send("artist", "call texture - 600000\n")
    expect split_lists(read_all(operator)) == (4, ["ok", "ok", "run 1001 M"])

    operator.add("calls -\n".repeat(4))
    wait(1s)
    operator.add("calls -\n".repeat(4))
    expect receive("artist") == "canceled 1001 worker_lost\n"
    (lists, others) = split_lists(read_all(operator))
    expect 0 < lists < 4 and others == ["bye too_slow"]
  })
}
