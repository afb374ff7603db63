// Starting and stopping the broker. These tests and those in scenes/ run the real main on a
// simulated network and clock, so a wait takes no time and a race can be repeated.
import tasks
import server/scenarios { checkpoint, run_command, send_sigterm, wait }
import ./scenes/peers { dial, read_all, receive, send }

const arguments = ["--listen", "127.0.0.1:8090", "OPERATOR_KEY=sesame"]

pub fn with_server(scenario: fn()) { scenarios.run(main, settings: arguments, scenario) }

pub fn with_quotas(quotas: Quotas, scenario: fn()) {
  scenarios.run(() => {
    serve(quotas)
    0
  }, settings: arguments, scenario)
}

test "a missing, bad or unknown option is an error, with exit code 2" with scenarios {
  scenarios.run(main, autostart: false, () => {
    ended = run_command(each("", "--listen nonsense", "--listen 127.0.0.1:8090 --oops"))
    expect ended.exit_code == 2 and ended.stdout == "" and ended.stderr.starts_with("error: ")
  })
}

test "a broker whose port is in use exits with 1, and the one that has it carries on"
    with scenarios {
  with_server(() => {
    expect send("a", "serve frame 1\n") == "ok\n"
    ended = run_command("--listen 127.0.0.1:8090")
    expect ended.exit_code == 1 and ended.stdout == "" and ended.stderr.contains("in use")
    expect send("a", "slots 2\n") + send("b", "serve frame 1\n") == "ok\nok\n"
  })
}

test "with no key, or an empty one, nobody is an operator" with scenarios {
  settings = each(arguments[..2], ["--listen", "127.0.0.1:8090", "OPERATOR_KEY="])
  scenarios.run(main, settings: settings, () => {
    expect send("a", "operator sesame\noperator\noperator \nkill 1\n")
      == "refused denied\n".repeat(4)
  })
}

test "a shutdown doesn't wait for an idle worker" with scenarios {
  with_server(() => {
    expect send("a", "serve frame 1\n") == "ok\n"
    since = checkpoint()
    send_sigterm()
    expect receive("a") == "bye shutdown\n"
    expect since.exit_codes() == [0]
    expect checkpoint().at - since.at < 1000
  })
}

test "in a shutdown, a peer that is behind has a moment to read the rest" with scenarios {
  body = "x".repeat(4000)
  with_server(() => {
    _ = send("worker", "serve frame 60\n")
    artists = List.filled_by(2, _ => dial())
    for peer in artists {
      peer.add("call frame - 60000\n".repeat(30))
      _ = read_all(peer)
    }

    for id in 1..=60 { _ = send("worker", "done {id} {body}\n") }
    artists[1].add(each("", "half a line", "a bad line\n"))
    wait(1s)
    since = checkpoint()
    (heard, _) = tasks.all(() => {
      _ = tasks.sleep(2s)
      read_all(artists[0])
    }, send_sigterm)

    // The other never reads, which may delay the goodbyes, but not past the shutdown's 4 s.
    expect since.exit_codes() == [0] and checkpoint().at - since.at < 4000
    expect heard + read_all(artists[0])
      == List.filled_by(30, at => "done {at + 1} {body}\n").join("") + "bye shutdown\n"
    expect receive("worker") == "bye shutdown\n"
  })
}
