// Lemmas that carry `accounts_for` from each step of an event to the next.
part of broker

proof fn accounts_add_up(
  first: Broker,
  first_sent: [Delivery],
  second: Broker,
  second_sent: [Delivery],
  third: Broker,
  third_sent: [Delivery],
  gone: PeerId?,
) {
  about second.accounts_for(second_sent, first, first_sent, gone),
    third.accounts_for(third_sent, second, second_sent, none)

  require second.accounts_for(second_sent, first, first_sent, gone)
  require third.accounts_for(third_sent, second, second_sent, none)

  claim third.accounts_for(third_sent, first, first_sent, gone)
}

// `ok` and `refused` say nothing of any call.
proof fn reply_is_neutral(broker: Broker, sent: [Delivery], reply: Delivery) {
  require reply.message is :ok | :refused(_)
  claim broker.accounts_for(sent + [reply], broker, sent, none)
}

// Nor does it matter what a peer that's gone would have been sent.
proof fn gone_is_neutral(broker: Broker, sent: [Delivery], gone: PeerId, before: Broker) {
  require broker.accounts_for(sent, before, [], none)
  claim broker.accounts_for(sent.filter(delivery => delivery.to != gone), before, [], gone)
}
