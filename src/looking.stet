// The answers to peers' questions. These only read the broker.
part of broker

const max_list_size = 1000

fn Broker.answer(self, peer: PeerId, question: Question) -> Answer {
  @check_is_operator(peer)
  match question {
    :services(after) => :services(@list_services(after))
  }
}

fn Broker.activity(self, id: CallId) -> Activity {
  if @calls.at(id).stage is :queued(_) { return :queued }
  if @forest.at(id).children.is_empty() { :working } else { :waiting }
}

fn Broker.list_services(self, after: Service?) -> List<ServiceRow> {
  // A service with an open call and no worker has a queue.
  var names = @workers.services() + @queues.keys()
  if after is some(last) { names.retain(name => name > last) }
  names.sort()
  names.dedup()
  names.first_items(max_list_size).map(name => @service_row(name))
}

fn Broker.service_row(self, name: Service) -> ServiceRow {
  slots = @workers.slots_of_each(name)
  holders = if @workers.is_served(name) { @workers.holders(name) } else { [] }
  working = holders.count(id => @activity(id) is :working)
  ServiceRow {
    name,
    workers: slots.size,
    slots: slots.sum(),
    working,
    waiting: holders.size - working,
    queued: @queues.get(name)?.size() else 0,
  }
}
