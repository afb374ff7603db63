// The broker's rules. They never wait and use no port.
import shared_state { Table, Visitor }
import ./protocol { Command, Message, PeerId, Refusal, Service, Slots }

data Worker { service: Service, slots: Slots }

pub type Broker { workers: Table<PeerId, Worker> = Table(), peers_seen: Int = 0 }

pub fn Broker.new() -> Broker { Broker {} }

pub fn Broker.visit_tables(edit self, edit visitor: Visitor) { @workers.visit(edit visitor) }

pub fn Broker.join(edit self) -> PeerId {
  @peers_seen += 1
  PeerId(@peers_seen)
}

pub fn Broker.leave(edit self, peer: PeerId) { @workers.remove(peer) }

pub fn Broker.handle(edit self, peer: PeerId, command: Command) -> Message {
  match command {
    :serve(service, slots) => {
      if @workers.has(peer) { return :refused(:already_serving) }
      @workers.put(peer, Worker { service, slots })
      :ok
    }
  }
}
