// Calls, their deadlines and their deadlocks.
import tasks
import server/scenarios { checkpoint, close, wait }
import /src/main { with_server }
import ./peers { receive, send, without_times }

test "a connection serves one service" with scenarios {
  with_server(() => {
    expect send("a", "serve frame 2\nserve texture 1\n") == "ok\nrefused already_serving\n"
    expect send("b", "serve frame 1\n") == "ok\n"
  })
}

test "a call reaches a worker, and its answer comes back" with scenarios {
  with_server(() => {
    expect send("worker", "serve frame 1\n") == "ok\n"
    expect send("artist", "call frame - 60000 shot 12\n") == "accepted 1 60000\n"
    expect receive("worker") == "run 1 60000 shot 12\n"
    expect send("worker", "done 1 shot12.exr\n") == "ok\n"
    expect receive("artist") == "done 1 shot12.exr\n"
  })
}

test "the timer keeps a short deadline that comes after a long one" with scenarios {
  with_server(() => {
    expect send("artist", "call frame - 2592000000\n") == "accepted 1 2592000000\n"
    expect send("artist", "call frame - 5000\n") == "accepted 2 5000\n"
    wait(3s)
    expect receive("artist") == ""
    expect receive("artist") == "canceled 2 deadline\n"
  })
}

test "a lost worker's children end as `worker_lost`, and its own trees as `caller_lost`"
    with scenarios {
  with_server(() => {
    _ = send("f", "serve frame 1\n")
    _ = send("t", "serve texture 2\n")
    _ = send("a", "call frame - 600000\n")
    _ = send("f", "call texture 1 600000\ncall texture - 600000\n")
    expect without_times(receive("t")) == ["run 2 M", "run 3 M"]
    close("f")
    expect receive("a") == "canceled 1 worker_lost\n"
    expect receive("t") == "stop 2 worker_lost\nstop 3 caller_lost\n"
  })
}

test "a deadlock is broken as soon as it forms, and the broker carries on" with scenarios {
  with_server(() => {
    _ = send("worker", "serve frame 1\n")
    _ = send("artist", "call frame - 60000\ncall frame - 60000\n")
    expect receive("worker").starts_with("run 1 ")
    expect send("worker", "call frame 1 500\n")
      .starts_with("accepted 3 500\nstop 1 deadlock\ncanceled 3 deadlock\nrun 2 ")
    expect receive("artist") == "canceled 1 deadlock frame#1 calls frame#3 waits_behind frame#1\n"
    expect send("worker", "done 2\n") == "ok\n"
    expect receive("artist") == "done 2\n"
  })
}

test "deadlocks that form together are all broken at once, and each is logged" with scenarios {
  with_server(() => {
    _ = send("worker", "serve frame 1\n")
    _ = send("other", "serve texture 1\n")
    _ = send("artist", "call frame - 60000\ncall texture - 60000\n")
    since = checkpoint()

    // These children would reach their deadlines if either deadlock were left for long.
    _ = tasks.all(
      () => send("worker", "call frame 1 50\n"),
      () => send("other", "call texture 2 50\n"),
    )
    expect receive("artist").count(" waits_behind ") == 2
    for tree in [1, 2] {
      expect since.was_logged("deadlock: canceled tree {tree}, which cost ")
    }
  })
}

test "a caller is shown the whole of a long circle, and the log has its first 1,000 bytes"
    with scenarios {
  with_server(() => {
    _ = send("f", "serve frame 100\n")
    _ = send("a", "call frame - 600000\n")
    since = checkpoint()
    _ = send("f", List.filled_by(100, at => "call frame {at + 1} 600000\n").join(""))

    chain = List.filled_by(101, at => "frame#{at + 1}").join(" calls ")
    circle = "{chain} waits_behind frame#1"
    expect receive("a") == "canceled 1 deadlock {circle}\n"
    [logged] = since.log_lines() else panic("a deadlock has one line")
    expect logged.starts_with("deadlock: canceled tree 1, which cost ")
    expect logged.contains(circle[..1000]) and not logged.contains(circle[..1001])
  })
}

test "a worker that hangs up can leave a deadlock behind" with scenarios {
  with_server(() => {
    _ = send("worker", "serve frame 1\n")
    _ = send("spare", "serve frame 1\n")
    _ = send("artist", "call frame - 60000\ncall frame - 60000\n")
    _ = send("worker", "call frame 1 60000\n")
    expect receive("artist") == ""
    close("spare")
    expect receive("artist")
      == "canceled 2 worker_lost\ncanceled 1 deadlock frame#1 calls frame#3 waits_behind frame#1\n"
  })
}
