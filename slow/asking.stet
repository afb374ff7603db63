// Measures what a crowd's questions cost other work. It takes minutes, and needs a quiet machine.
//
//     stet build && PROGRAM=tmp/main PORT=7400 stet run slow/asking.stet
import net
import tasks
import /test/crowd { blocked_farm, keep_dialing }
import /test/harness { operator, with_broker }

// The askers may have half of the time, and the rest of this margin is for noise.
fn check_share(who: Str, speed: Int, full_speed: Int) {
  Console.line("beside {who}: {speed} calls a second, of {full_speed}")
  if speed * 10 < full_speed * 4 { panic("that is too slow") }
}

// Asks a question that takes next to no time to answer, so many times on each connection.
fn ask_cheaply(port: net.Port, per_dial: Int, duration: Duration) {
  end = Clock.monotonic() + duration
  while Clock.monotonic() < end {
    var asker = operator(port)
    for _ in 0..per_dial {
      asker.send("why 2")
      _ = asker.hear("blocked frame#2 calls textrue#")
    }
  }
}

fn share_time(port: net.Port) {
  var (bystanders, askers) = blocked_farm(port)
  full_speed = bystanders.speed(5s)

  (beside_crowd, _) = tasks.all(() => bystanders.speed(10s), () => askers.ask(over: 10s))
  check_share("700 askers", beside_crowd, full_speed)
  askers.hear_answers(700)

  for count in [1, 20] {
    (speed, _) = tasks.all(
      () => bystanders.speed(10s),
      () => tasks.each_index(count, _ => keep_dialing(port, 10s)),
    )
    check_share("{count} who keep dialing", speed, full_speed)
  }

  for (count, per_dial) in [(20, 1), (700, 100)] {
    (speed, _) = tasks.all(
      () => bystanders.speed(3s),
      () => tasks.each_index(count, _ => ask_cheaply(port, per_dial, 3s)),
    )
    check_share("{count} with cheap questions", speed, full_speed)
  }

  bystanders.finish_in_time(askers)
  askers.hear_answers(700)
}

fn main() { with_broker(share_time) }
