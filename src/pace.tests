// Work takes no time in a test, so a sleep stands for an answer here.
import ./quotas { Quotas }

type Milliseconds = Int where 0 <= it <= 100
type Count = Int where 1 <= it <= 5

data Asker { dials: Count, questions_per_dial: Count, pause: Milliseconds, cost: Milliseconds }
data Answered { began: MonotonicTime, took: Duration }

fn ask(edit pace: Pace, cost: Duration) -> Answered {
  pace.rest()
  began = Clock.monotonic()
  _ = tasks.sleep(cost)
  pace.charge(since: began)
  Answered { began, took: Clock.monotonic() - began }
}

fn Asker.play(self) -> List<Answered> {
  var answers = List<Answered>()
  for _ in 0..@dials {
    var pace = Pace(shared_state.change(Shared, (state, _) => state.join()))
    for _ in 0..@questions_per_dial {
      _ = tasks.sleep(Duration.from_ms(@pause))
      answers.push(ask(edit pace, Duration.from_ms(@cost)))
    }
  }

  answers
}

with Shared = state.new(Quotas {}, none)

test "between any two answers, askers have had at most half of the time" (askers: List<Asker>) {
  answers = tasks.map(askers.first_items(20), Asker.play)
    .flat_map(each => copy each)
    .sorted_by(each => each.began)
  for at, first in answers {
    var spent = 0s
    for answer in answers[at..] {
      expect spent <= (answer.began - first.began) / 2 + 1ms
      spent += answer.took
    }
  }
}
