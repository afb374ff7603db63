// The broker's rules. They never wait and use no port.
import shared_state { Visitor }
import ./protocol { Command, Message, PeerId }
import ./workers { Workers }

pub type Broker { workers: Workers = Workers(), peers_seen: Int = 0 }

pub fn Broker.new() -> Broker { Broker {} }

pub fn Broker.visit_tables(edit self, edit visitor: Visitor) { @workers.visit_tables(edit visitor) }

pub fn Broker.join(edit self) -> PeerId {
  @peers_seen += 1
  PeerId(@peers_seen)
}

pub fn Broker.leave(edit self, peer: PeerId) {
  if @workers.get(peer) is not none { @workers.remove(peer) }
}

pub fn Broker.handle(edit self, peer: PeerId, command: Command) -> Message {
  match command {
    :serve(service, slots) => {
      if @workers.get(peer) is not none { return :refused(:already_serving) }
      @workers.add(peer, service, slots)
      :ok
    }
  }
}
