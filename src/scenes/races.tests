// Peers that act at the same time. With `only: []` there are no faults, and just the order of the
// tasks changes.
import tasks
import server/scenarios { wait }
import /src/main { with_server }
import ./peers { misspell_a_service, order_frames, receive, send, without_times }

test "callers that race for one slot don't both get it" with scenarios {
  with_server(() => {
    _ = send("worker", "serve frame 1\n")
    replies =
      simulate(only: [], () => tasks.map_index(3, i => send("artist-{i}", "call frame - 60000\n")))
    expect replies.sorted() == ["accepted 1 60000\n", "accepted 2 60000\n", "accepted 3 60000\n"]
    expect receive("worker") == "run 1 60000\n"
  })
}

test "a call that is answered and canceled at once ends just one way" with scenarios {
  with_server(() => {
    _ = send("worker", "serve frame 1\n")
    _ = send("artist", "call frame - 60000\n")
    _ = receive("worker")
    heard = simulate(
      only: [],
      () => tasks.all(() => send("worker", "done 1\n"), () => send("artist", "cancel 1\n")),
    )
    outcome = (heard.0 + receive("worker"), heard.1 + receive("artist"))
    expect outcome == ("ok\n", "done 1\nrefused not_open\n")
      or outcome == ("stop 1 requested\nrefused not_running\n", "ok\ncanceled 1 requested\n")
  })
}

test "workers that close a circle at once lose one tree between them" with scenarios {
  with_server(() => {
    _ = send("frame", "serve frame 1\n")
    _ = send("texture", "serve texture 1\n")
    _ = send("ann", "call frame - 60000\n")
    _ = send("bo", "call texture - 60000\n")
    _ = simulate(
      only: [],
      () => tasks.all(
        () => send("frame", "call texture 1 60000\n"),
        () => send("texture", "call frame 2 60000\n"),
      ),
    )
    wait(5s)
    expect receive("ann") == ""
    ending = receive("bo")
    expect ending.starts_with("canceled 2 deadlock texture#2 calls frame#")
      and ending.count("\n") == 1
  })
}

test "a call that two operators and its caller end at once ends just once" with scenarios {
  with_server(() => {
    _ = send("worker", "serve frame 1\n")
    _ = send("artist", "call frame - 60000\n")
    _ = receive("worker")
    for name in ["op", "other"] { _ = send(name, "operator sesame\n") }
    commands = [("op", "kill 1\n"), ("other", "kill 1\n"), ("artist", "cancel 1\n")]
    replies = simulate(only: [], () => tasks.map(commands, ((name, line)) => send(name, line)))

    reason = if replies[2].starts_with("ok") { "requested" } else { "killed" }
    expect (replies.join("") + receive("artist")).lines().sorted()
      == ["canceled 1 {reason}", "ok", "refused not_open", "refused not_open"]
    expect receive("worker") == "stop 1 {reason}\n"
  })
}

test "a question that races with a deadlock's end is never told that it can finish" with scenarios {
  with_server(() => {
    _ = send("worker", "operator sesame\nserve frame 1\ncall frame - 60000\n")
    heard = simulate(only: [], () => send("worker", "call frame 1 500\nwhy 1\n"))
    circle = "frame#1 calls frame#2 waits_behind frame#1"
    ending = "stop 1 deadlock\ncanceled 1 deadlock {circle}\ncanceled 2 deadlock\n"
    expect heard == "accepted 2 500\ndeadlocked\n{ending}"
      or heard == "accepted 2 500\n{ending}refused not_open\n"
  })
}

test "a question that races with a kill shows the farm before it or after it" with scenarios {
  with_server(() => {
    misspell_a_service()
    (verdict, _) =
      simulate(only: [], () => tasks.all(() => send("a", "why 3\n"), () => send("o", "kill 4\n")))
    expect verdict == "blocked frame#3 waits_behind frame#1 calls textrue#4\n"
      or verdict == "moving frame#3 waits_behind frame#1\n"
  })
}

test "a call that races with a drain is sent before the `ok`, or waits" with scenarios {
  with_server(() => {
    order_frames(1, [])
    (reply, _) = simulate(
      only: [],
      () => tasks.all(() => send("f", "slots 0\n"), () => send("a", "call frame - 600000\n")),
    )
    outcome = (without_times(reply + receive("f")), without_times(send("f", "slots 1\n")))
    expect outcome == (["run 1 M", "ok"], ["ok"]) or outcome == (["ok"], ["ok", "run 1 M"])
  })
}
