// The key, the lists, `why` and `kill`.
import server/scenarios { checkpoint, close }
import /src/main { with_server }
import ./peers { misspell_a_service, receive, send, without_times }

test "a peer may look and kill only once it has given the key" with scenarios {
  with_server(() => {
    for line in ["services", "calls -", "kill 1", "operator wrong"] {
      expect send("a", "{line}\n") == "refused denied\n"
    }

    expect send("a", "operator sesame\n") == "ok\n"
    expect send("a", "services\n") == "list 0\n"
  })
}

test "a kill is logged with its operator's address, and a key never is" with scenarios {
  since = checkpoint()
  with_server(() => {
    _ = send("artist", "call frame - 60000\ncall frame - 60000\n")
    expect send("op", "kill 1\noperator barley\noperator sesame\nkill 2\nkill 2\n")
      == "refused denied\nrefused denied\nok\nok\nrefused not_open\n"
    expect receive("artist") == "canceled 2 killed\n"

    log = since.log_lines().join("\n")
    expect log.contains("kill: call 2, by the operator at 127.0.0.1") and log.count("kill") == 1
    expect not log.contains("sesame") and not log.contains("barley")

    close("op")
    expect send("op", "kill 1\n") == "refused denied\n"
  })
}

test "an operator sees the service that has no worker" with scenarios {
  with_server(() => {
    misspell_a_service()
    expect send("o", "services\n") == "list 2\nservice frame 1 2 0 2 2\nservice textrue 0 0 0 0 1\n"
    expect send("o", "services frame\n") == "list 1\nservice textrue 0 0 0 0 1\n"
    expect receive("a") + receive("f") == ""
  })
}

test "an operator lists the roots, and a call's children" with scenarios {
  with_server(() => {
    misspell_a_service()
    expect without_times(send("o", "calls -\n")) == [
      "list 3",
      "open 1 frame waiting 127.0.0.1 H M shot 12",
      "open 2 frame waiting 127.0.0.1 H M shot 13",
      "open 3 frame queued - 0 M shot 14",
    ]
    expect without_times(send("o", "calls - 2\n"))
      == ["list 1", "open 3 frame queued - 0 M shot 14"]
    expect without_times(send("o", "calls 2\n")) == ["list 1", "open 5 frame queued - 0 M"]
    expect send("o", "calls 3\ncalls 99\n") == "list 0\nrefused not_open\n"
  })
}

test "a list has the first 1,000 calls, and the next can start after it" with scenarios {
  with_server(() => {
    _ = send("o", "operator sesame\n")
    for _ in 0..5 {
      _ = send("a", "call frame - 600000 {"é".repeat(50)}\n".repeat(500))
    }

    rows = List.filled_by(2500, at => "open {at + 1} frame queued - 0 M {"é".repeat(40)}")
    expect without_times(send("o", "calls -\n")) == ["list 1000"] + rows[..1000]
    expect without_times(send("o", "calls - 2000\n")) == ["list 500"] + rows[2000..]
    expect send("o", "calls - 2500\n") == "list 0\n"
    expect send("o", "calls - x\n") == "bye bad_line\n"
  })
}

test "an operator finds the misspelled call, kills it, and the farm moves again" with scenarios {
  with_server(() => {
    misspell_a_service()
    expect send("o", "why 2\n")
      == "blocked frame#2 calls frame#5 waits_behind frame#1 calls textrue#4\n"
    expect send("o", "why 4\n") == "blocked textrue#4\n"
    expect send("a", "why 3\n") == "blocked frame#3 waits_behind frame#1 calls textrue#4\n"
    expect send("a", "why 4\n") == "refused not_open\n"

    expect send("o", "kill 4\n") == "ok\n"
    expect receive("f") == "canceled 4 killed\n" and receive("a") == ""
    expect send("o", "kill 4\ncancel 2\n") == "refused not_open\n".repeat(2)
    expect send("o", "why 2\n") == "moving frame#2 calls frame#5 waits_behind frame#1\n"

    expect send("o", "kill 2\n") == "ok\n"
    expect receive("a") == "canceled 2 killed\n"
    expect without_times(receive("f")) == ["stop 2 killed", "canceled 5 killed", "run 3 M shot 14"]
    expect send("o", "services\n") == "list 1\nservice frame 1 2 2 0 0\n"
  })
}
