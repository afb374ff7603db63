// The answers to peers' questions. These only read the broker.
part of broker

const max_list_size = 1000
const label_chars = 40

fn Broker.answer(self, now: MonotonicTime, peer: PeerId, question: Question) -> Answer {
  claim if succeeds and question is :why(id) {
    result is :why(verdict) and @is_explained_by(id, verdict)
  }

  match question {
    :services(after) => {
      @check_is_operator(peer)
      :services(@list_services(after))
    }
    :calls(parent, after) => {
      @check_is_operator(peer)
      if parent is some(id) { @check_is_open(id) }
      :calls(@list_calls(now, parent, after))
    }
    :why(id) => {
      @check_is_open(id)
      if @calls.at(id).caller != peer and not @operators.has(peer) { fail Refusal.not_open }
      :why(@why(id))
    }
  }
}

fn Broker.activity(self, id: CallId) -> Activity {
  if @calls.at(id).stage is :queued(_) { return :queued }
  if @forest.at(id).children.is_empty() { :working } else { :waiting }
}

fn Broker.list_services(self, after: Service?) -> List<ServiceRow> {
  // A service with an open call and no worker has a queue.
  var names = @workers.services() + @queues.keys()
  if after is some(last) { names.retain(name => name > last) }
  names.sort()
  names.dedup()
  names.first_items(max_list_size).map(name => @service_row(name))
}

fn Broker.service_row(self, name: Service) -> ServiceRow {
  slots = @workers.slots_of_each(name)
  holders = if @workers.is_served(name) { @workers.holders(name) } else { [] }
  working = holders.count(id => @activity(id) is :working)
  ServiceRow {
    name,
    workers: slots.size,
    slots: slots.sum(),
    working,
    waiting: holders.size - working,
    queued: @queues.get(name)?.size() else 0,
  }
}

fn Broker.list_calls(self, now: MonotonicTime, parent: CallId?, after: CallId?) -> List<CallRow> {
  var ids = if parent is some(id) { copy @forest.at(id).children } else { @forest.roots() }
  if after is some(last) { ids.retain(id => id > last) }
  ids.sort()
  ids.first_items(max_list_size).map(id => @call_row(now, id))
}

fn Broker.call_row(self, now: MonotonicTime, id: CallId) -> CallRow {
  call = @calls.at(id)
  CallRow {
    id,
    service: call.service,
    activity: @activity(id),
    address: if call.stage is :running(worker, _, _) { @address_of(worker) } else { none },
    held: if call.stage is :running(_, since, _) { now - since } else { 0s },
    time_left: @forest.at(id).deadline - now,
    label: call.label(),
  }
}

// This is all that a running call keeps of its body.
fn Call.label(self) -> Text {
  match @stage {
    :queued(body) => body.first_chars(label_chars)
    :running(_, _, label) => label
  }
}
