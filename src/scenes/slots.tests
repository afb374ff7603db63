// Workers that change their slots.
import server/scenarios { close }
import /src/main { with_server }
import ./peers { order_frames, receive, send, without_times }

test "only a worker has slots to change, and it may have 0 to 1,000" with scenarios {
  with_server(() => {
    expect send("a", "slots 2\n") == "refused not_serving\n"
    expect send("o", "operator sesame\nslots 2\n") == "ok\nrefused not_serving\n"
    expect send("f", "serve frame 1\nslots 1\nslots 1000\nslots 0\n") == "ok\n".repeat(4)
    expect send("f", "serve frame 2\n") == "refused already_serving\n"
    for at, line in ["slots", "slots 1001", "slots -1", "slots 2 3"] {
      expect send("w{at}", "serve frame 1\n{line}\n") == "ok\nbye bad_line\n"
    }

    expect send("g", "serve frame 0\n") == "bye bad_line\n"
  })
}

test "more slots start queued calls at once, and fewer stop none" with scenarios {
  with_server(() => {
    order_frames(1, ["a", "b", "c", "d"])
    expect without_times(receive("f")) == ["run 1 M a"]
    expect without_times(send("f", "slots 3\n")) == ["ok", "run 2 M b", "run 3 M c"]
    expect send("o", "services\n") == "list 1\nservice frame 1 3 3 0 1\n"

    expect send("f", "slots 1\n") == "ok\n"
    expect receive("a") + receive("f") + receive("o") == ""
    expect send("o", "services\n") == "list 1\nservice frame 1 1 3 0 1\n"
    for id in [1, 2] { expect send("f", "done {id}\n") == "ok\n" }
    expect without_times(send("f", "done 3\n")) == ["ok", "run 4 M d"]
    expect receive("a") == "done 1\ndone 2\ndone 3\n"
  })
}

test "a worker drains and hangs up, and nothing is canceled" with scenarios {
  with_server(() => {
    order_frames(2, ["", ""])
    expect without_times(receive("f")) == ["run 1 M", "run 2 M"]
    expect send("g", "serve frame 1\n") + send("f", "slots 0\n") == "ok\nok\n"
    _ = send("a", "call frame - 600000\n".repeat(2))
    expect without_times(receive("g")) == ["run 3 M"]
    for id in [1, 2] { expect send("f", "done {id}\n") == "ok\n" }
    expect send("o", "services\n") == "list 1\nservice frame 2 1 1 0 1\n"

    close("f")
    expect receive("a") == "done 1\ndone 2\n"
    expect without_times(send("g", "done 3\n")) == ["ok", "run 4 M"]
  })
}

test "calls wait for a service with no slots, until their deadlines or a raise" with scenarios {
  with_server(() => {
    order_frames(1, [])
    expect send("f", "slots 0\n") == "ok\n"
    expect send("a", "call frame - 300\ncall frame - 600000\n")
      == "accepted 1 300\naccepted 2 600000\n"
    expect receive("f") == ""
    expect receive("a") == "canceled 1 deadline\n"
    expect send("o", "services\n") == "list 1\nservice frame 1 0 0 0 1\n"
    expect without_times(send("f", "slots 2\n")) == ["ok", "run 2 M"]
  })
}

test "a cancel frees no slot of a worker that was over its number" with scenarios {
  with_server(() => {
    order_frames(2, ["", "", ""])
    _ = receive("f")
    expect send("f", "slots 1\n") == "ok\n"
    _ = send("a", "cancel 1\n")
    expect receive("f") == "stop 1 requested\n"
    expect without_times(send("f", "slots 2\n")) == ["ok", "run 3 M"]
  })
}

test "a worker with 0 slots still makes calls and answers its own" with scenarios {
  with_server(() => {
    _ = send("t", "serve texture 1\n")
    order_frames(1, [""])
    _ = receive("f")
    expect send("f", "slots 0\n") == "ok\n"
    expect send("f", "call texture 1 600000\n").starts_with("accepted 2 ")
    expect without_times(receive("t")) == ["run 2 M"]
    _ = send("t", "done 2 wood\n")
    expect receive("f") == "done 2 wood\n"
    expect send("f", "done 1 image\n") == "ok\n"
    expect receive("a") == "done 1 image\n"
  })
}
