// The lines that pass between the broker and its peers. A peer is one connection, which may make
// calls, serve them, or do both.
import ./line { Line }

pub const max_line_size = 4096

pub type PeerId = distinct Int
pub type CallId = distinct Int  // A later call has a larger id.
pub type Slots = Int where 0 <= it <= 1000
pub type FirstSlots = Slots where it >= 1
pub type Service = Text where 1 <= it.size <= 64 and it.bytes.all(byte => is_name_byte(byte))

fn is_name_byte(byte: u8) -> Bool { byte is 'a'..='z' | '0'..='9' | '_' | '-' | '.' }

// A call's timeout is at most 30 days.
type TimeoutMs = Int where 1 <= it <= 30 * 24 * 60 * 60 * 1000

pub data Request { service: Service, parent: CallId?, timeout: Duration, body: Text }

pub type Question = services(after: Service?) | calls(parent: CallId?, after: CallId?) | why(CallId)

pub type Command =
  | serve(service: Service, slots: FirstSlots)
  | slots(Slots)
  | call(Request)
  | done(id: CallId, body: Text)
  | failed(id: CallId, body: Text)
  | cancel(CallId)
  | operator(key: Text)
  | kill(CallId)
  | ask(Question)

pub type Refusal =
  | bad_body
  | already_serving
  | not_serving
  | not_running
  | not_open
  | has_open_children
  | full
  | denied

// Why a call was canceled. Its descendants are given the same reason.
pub type Reason =
  | requested
  | deadline
  | deadlock
  | parent_failed
  | worker_lost
  | caller_lost
  | killed

// Each call of a chain waits for the next. A running call waits for its child, and a queued one for
// the slot that the next holds. In a circle, the last also waits for the first.
pub data Link { id: CallId, service: Service, is_queued: Bool }
pub type Chain = List<Link>
pub type Circle = Chain

// A running call is waiting if it has an open child, and otherwise working.
pub type Activity = working | waiting | queued

pub data ServiceRow {
  name: Service,
  workers: Int,
  slots: Int,
  working: Int,
  waiting: Int,
  queued: Int,
}

// A queued call has no worker's address, and has held a slot for no time.
pub data CallRow {
  id: CallId,
  service: Service,
  activity: Activity,
  address: Text?,
  held: Duration,
  time_left: Duration,
  label: Text,
}

pub type Verdict = moving(Chain) | blocked(Chain) | deadlocked

pub type Answer = services(List<ServiceRow>) | calls(List<CallRow>) | why(Verdict)

pub type Message =
  // Each command gets one of these four replies.
  | ok
  | accepted(id: CallId, time_left: Duration)
  | answer(Answer)
  | refused(Refusal)
  // These go to a worker.
  | run(id: CallId, time_left: Duration, body: Frozen<Text>)
  | stop(CallId, Reason)
  // Each call's caller gets one of these.
  | done(id: CallId, body: Text)
  | failed(id: CallId, body: Text)
  | canceled(CallId, Reason)
  | deadlocked(CallId, Circle)

// Why a connection is closing. This is the last line that its peer is sent.
pub type Goodbye = bad_line | idle | too_slow | full | shutdown

// What a peer's line turned out to be.
pub type Input = command(Command) | bad_body | bad_line

// Of a line that is too long, the first `max_line_size + 1` bytes are enough.
pub fn classify(line: [u8]) -> Input {
  if line.size <= max_line_size and take parse(line) is some(command) { return :command(command) }
  if before_body(line) is some(head) and head.size <= max_line_size and parse(head) is not none {
    return :bad_body
  }

  :bad_line
}

// Returns none if the line has no body.
fn before_body(line: [u8]) -> [u8]? {
  word_count = match line.cut(' ').0 {
    "call" => 4
    "done" | "failed" => 2
    else => return none
  }

  var end = -1
  for _ in 0..word_count { end += 1 + (try line[end + 1..].find(' ')) }
  line[..end]
}

// Returns none if the line isn't a command.
pub fn parse(line: [u8]) -> Command? {
  // With a control character, such as CR, a body could pass for a line of the broker's.
  if line.any(byte => byte < ' ') { return none }

  var words = Words { rest: try line.utf8() }
  command: Command = match try words.next() {
    "serve" => :serve(try words.service(), try FirstSlots.of(try words.number()))
    "slots" => :slots(try Slots.of(try words.number()))
    "call" => :call(try words.request())
    "done" => :done(try words.call_id(), words.body())
    "failed" => :failed(try words.call_id(), words.body())
    "cancel" => :cancel(try words.call_id())
    "operator" => :operator(words.body())
    "kill" => :kill(try words.call_id())
    "services" => :ask(:services(if words.rest is none { none } else { try words.service() }))
    "calls" => :ask(
      :calls(
        if words.skip_dash() { none } else { try words.call_id() },
        if words.rest is none { none } else { try words.call_id() },
      )
    )
    "why" => :ask(:why(try words.call_id()))
    else => return none
  }

  if words.rest is none { command } else { none }
}

// What is left of a line whose words have one space between them.
type Words { rest: Str? }

fn Words.next(edit self) -> Str? {
  (word, rest) = (try @rest).cut(' ')
  @rest = rest
  word
}

fn Words.number(edit self) -> Int? { (try @next()).parse_digits(10) }

fn Words.call_id(edit self) -> CallId? { CallId(try @number()) }

// Takes the next word if it's "-", which stands for no call.
fn Words.skip_dash(edit self) -> Bool {
  is_dash = @rest is some(rest) and rest.cut(' ').0 == "-"
  if is_dash { _ = @next() }
  is_dash
}

fn Words.service(edit self) -> Service? { Service.of(try @next()) }

fn Words.body(edit self) -> Text { @rest.take() else "" }

fn Words.request(edit self) -> Request? {
  service = try @service()
  parent: CallId? = if @skip_dash() { none } else { try @call_id() }
  timeout = Duration.from_ms(try TimeoutMs.of(try @number()))
  Request { service, parent, timeout, body: @body() }
}

// Why a call was canceled, if this tells its caller that it was.
pub fn Message.reason(self) -> Reason? {
  match self {
    :canceled(_, reason) => reason
    :deadlocked(..) => :deadlock
    else => none
  }
}

pub fn Message.line(self) -> Line {
  match self {
    :ok => Line("ok")
    :accepted(id, time_left) => Line("accepted {id} {time_left.ms()}")
    :answer(answer) => Line(answer.describe())
    :refused(refusal) => Line("refused {refusal.name}")
    :run(id, time_left, body) if body.value.is_empty() => Line("run {id} {time_left.ms()}")
    :run(id, time_left, body) => Line.sharing("run {id} {time_left.ms()} ", body)
    :stop(id, reason) => Line("stop {id} {reason.name}")
    :done(id, body) => Line(with_body("done {id}", body))
    :failed(id, body) => Line(with_body("failed {id}", body))
    :canceled(id, reason) => Line("canceled {id} {reason.name}")
    :deadlocked(id, circle) => Line("canceled {id} deadlock {describe(circle)}")
  }
}

pub fn Goodbye.line(self) -> Line { Line("bye {@name}") }

// Even a list is kept as one Line, so that nothing comes inside it.
fn Answer.describe(self) -> Text {
  match self {
    :services(rows) => list(rows.map(row => row.describe()))
    :calls(rows) => list(rows.map(row => row.describe()))
    :why(:moving(path)) => "moving {describe_chain(path)}"
    :why(:blocked(path)) => "blocked {describe_chain(path)}"
    :why(:deadlocked) => "deadlocked"
  }
}

fn list(rows: [Text]) -> Text {
  if rows.is_empty() { "list 0" } else { "list {rows.size}\n{rows.join("\n")}" }
}

fn ServiceRow.describe(self) -> Text {
  "service {@name} {@workers} {@slots} {@working} {@waiting} {@queued}"
}

fn CallRow.describe(self) -> Text {
  times = "{@held.ms()} {@time_left.ms()}"
  with_body("open {@id} {@service} {@activity.name} {@address else "-"} {times}", @label)
}

// For example, "frame#1 calls frame#2 waits_behind frame#1".
pub fn describe(circle: [Link]) -> Text { describe_steps(circle, circle[0]) }

fn describe_chain(chain: [Link]) -> Text {
  last = chain.size - 1
  describe_steps(chain[..last], chain[last])
}

fn describe_steps(waiters: [Link], end: Link) -> Text {
  var text = ""
  for link in waiters {
    text.add("{link.service}#{link.id} {if link.is_queued { "waits_behind" } else { "calls" }} ")
  }

  "{text}{end.service}#{end.id}"
}

fn with_body(take head: Text, body: Str) -> Text {
  if body.is_empty() { head } else { "{head} {body}" }
}
