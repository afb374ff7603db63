// These tests run the real main on a simulated network and clock, so a wait takes no time and a
// race can be repeated.
import server/scenarios { checkpoint, send_sigterm, wait, write_bytes }

fn with_server(scenario: fn()) {
  scenarios.run(main, settings: ["--listen", "127.0.0.1:8090"], scenario)
}

// Sends text on the named connection, which stays open, and returns what arrives within a second.
fn send(connection: Str, text: Str) -> Text {
  write_bytes(connection, text, 1s).bytes().utf8_lossy()
}

fn receive(connection: Str) -> Text { send(connection, "") }

test "a connection serves one service" with scenarios {
  with_server(() => {
    expect send("a", "serve frame 2\nserve texture 1\n") == "ok\nrefused already_serving\n"
    expect send("b", "serve frame 1\n") == "ok\n"
  })
}

test "a call reaches a worker, and its answer comes back" with scenarios {
  with_server(() => {
    expect send("worker", "serve frame 1\n") == "ok\n"
    expect send("artist", "call frame - 60000 shot 12\n") == "accepted 1 60000\n"
    expect receive("worker") == "run 1 60000 shot 12\n"
    expect send("worker", "done 1 shot12.exr\n") == "ok\n"
    expect receive("artist") == "done 1 shot12.exr\n"
  })
}

test "the timer keeps a short deadline that comes after a long one" with scenarios {
  with_server(() => {
    expect send("artist", "call frame - 2592000000\n") == "accepted 1 2592000000\n"
    expect send("artist", "call frame - 5000\n") == "accepted 2 5000\n"
    wait(3s)
    expect receive("artist") == ""
    expect receive("artist") == "canceled 2 deadline\n"
  })
}

test "a bad line closes the connection" with scenarios {
  with_server(() => {
    reply = write_bytes("a", "{each("hello", "x".repeat(5000))}\nserve frame 1\n", 1s)
    expect reply.bytes() == "bye bad_line\n"
    expect reply.is_closed()
  })
}

test "a worker may be silent, but not a connection that has said nothing" with scenarios {
  with_server(() => {
    expect send("worker", "serve frame 1\n") == "ok\n"
    expect receive("stranger") == ""
    wait(1h)
    expect receive("stranger") == "bye idle\n"
    expect send("worker", "serve frame 1\n") == "refused already_serving\n"
  })
}

test "a shutdown doesn't wait for an idle worker" with scenarios {
  with_server(() => {
    expect send("a", "serve frame 1\n") == "ok\n"
    since = checkpoint()
    send_sigterm()
    expect receive("a") == "bye shutdown\n"
    expect since.exit_codes() == [0]
    expect checkpoint().at - since.at < 1000
  })
}
