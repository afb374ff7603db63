fn State.send(edit self, peer: PeerId, line: Str) {
  var tx = Tx.for_test()
  @handle(edit tx, peer, protocol.parse(line) else panic("not a command: {line}"))
}

test "a peer's unsent lines leave with it" {
  var state = State { broker: Broker() }, tx = Tx.for_test()
  worker = state.join()
  artist = state.join()
  state.send(worker, "serve frame 1")
  state.send(artist, "call frame - 9000")
  state.leave(edit tx, worker)
  expect state.peer_count() == 1
  expect state.take_output(artist).text == "accepted 1 9000\ncanceled 1 worker_lost\n"
  expect state.unsent_memory() == 0
}
