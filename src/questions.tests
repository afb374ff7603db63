// Work takes no time in a test, so a sleep stands for an answer here.
import ./operators { OperatorKey }
import ./quotas { Quotas }

type Milliseconds = Int where 0 <= it <= 100
type Count = Int where 1 <= it <= 5

// How one peer asks.
data Habit { dials: Count, questions_per_dial: Count, pause: Milliseconds, cost: Milliseconds }
data Answered { began: MonotonicTime, took: Duration }

fn ask(edit asker: Asker, cost: Duration) -> Answered {
  var began: MonotonicTime? = none
  asker.ask(() => {
    began = Clock.monotonic()
    _ = tasks.sleep(cost)
  })

  answered = began else panic("a question wasn't answered")
  Answered { began: answered, took: Clock.monotonic() - answered }
}

fn Habit.play(self) -> List<Answered> {
  var answers = List<Answered>()
  for _ in 0..@dials {
    var asker = dial()
    for _ in 0..@questions_per_dial {
      _ = tasks.sleep(Duration.from_ms(@pause))
      answers.push(ask(edit asker, Duration.from_ms(@cost)))
    }
  }

  answers
}

with Shared = state.new(Quotas {}, OperatorKey("sesame")), AllAskers = all_askers.new()

test "between any two answers, askers have had at most half of the time" (askers: List<Habit>) {
  answers = tasks.map(askers.first_items(20), Habit.play)
    .flat_map(each => copy each)
    .sorted_by(each => (each.began, each.took))
  for at, first in answers {
    var spent = 0s
    for answer in answers[at..] {
      expect spent <= (answer.began - first.began) / 2 + 1ms
      spent += answer.took
    }
  }
}

fn dial(is_operator: Bool = false) -> Asker {
  Asker(shared_state.change(Shared, (state, tx) => {
    peer = state.join()
    if is_operator { state.handle(edit tx, peer, :operator("sesame")) }
    peer
  }))
}

// Has each of a crowd ask so many slow questions, and returns how long `asker` waits to ask one.
fn wait_beside_crowd(
  edit asker: Asker,
  crowd_size: Size,
  questions: Size,
  after: Duration,
) -> Duration {
  (waited, _) = tasks.all(
    () => {
      _ = tasks.sleep(after)
      asked = Clock.monotonic()
      ask(edit asker, 0s).began - asked
    },
    () => tasks.each_index(crowd_size, _ => {
      var own = dial()
      for _ in 0..questions { _ = ask(edit own, 100ms) }
    }),
  )
  waited
}

test "an operator waits for just one of a crowd of callers" {
  var operator = dial(is_operator: true)
  expect wait_beside_crowd(edit operator, 100, 1, after: 1s) < 500ms
}

test "a caller's first question doesn't wait for all of the peers that keep asking" {
  var caller = dial()
  expect wait_beside_crowd(edit caller, 20, 20, after: each(30s, 41s, 52s)) < 500ms
}
