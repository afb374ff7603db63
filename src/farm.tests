// A broker that tests can drive by lines of text, with peers that have names.
import addr
import ./broker { Broker, Delivery }
import ./operators { OperatorKey }
import ./protocol { PeerId }

pub type Farm {
  pub broker: Broker = Broker(key: OperatorKey("sesame")),
  pub now: MonotonicTime,
  names: List<Text> = [],
}

// Each of `services` gets a worker of the same name, with this many slots.
pub fn Farm.new(services: [Str], slots: Int = 1) -> Farm {
  var farm = Farm { now: Clock.monotonic() }
  for name in services { farm.play(["{name}: serve {name} {slots}"]) }
  farm
}

// Takes a line such as "ann: cancel 1", and returns the lines that the broker sends, in that form.
pub fn Farm.send(edit self, line: Str) -> List<Text> {
  (name, text) = line.cut_text(": ")
  command = protocol.parse(text else "") else panic("not a command: {line}")
  @show(@broker.handle(@now, @peer(name), command))
}

// Sends lines that the broker has to accept.
pub fn Farm.play(edit self, lines: [Str]) {
  for line in lines {
    if @send(line).any(reply => reply.contains(": refused")) { panic("refused: {line}") }
  }
}

// Returns the lines of an answer to an operator, if nothing else is sent.
pub fn Farm.look(edit self, question: Str) -> List<Text> {
  @play(["op: operator sesame"])
  [reply] = @send("op: {question}") else panic("more than an answer was sent")
  reply.trim_prefix("op: ").lines().map(line => line.text())
}

pub fn Farm.leave(edit self, name: Str) -> List<Text> { @show(@broker.leave(@now, @peer(name))) }

pub fn Farm.wait(edit self, duration: Duration) -> List<Text> {
  @now += duration
  @show(@broker.expire(@now))
}

pub fn Farm.break_deadlocks(edit self) -> List<Text> {
  var lines = List<Text>()
  while @broker.may_be_deadlocked { lines += @show(@broker.break_deadlock(@now).1) }
  lines
}

// The first peer dials from 10.0.0.1, the second from 10.0.0.2, and so on.
fn Farm.peer(edit self, name: Str) -> PeerId {
  if not @names.has(name) {
    @names.push(name)
    @broker.join(PeerId(@names.size - 1), addr.parse("10.0.0.{@names.size}"))
  }

  PeerId(@names.find(name) else panic("it was just added"))
}

fn Farm.show(self, deliveries: [Delivery]) -> List<Text> {
  deliveries.map(
    delivery => "{@names[Int(delivery.to)]}: {delivery.message.line().text().trim_suffix("\n")}"
  )
}
