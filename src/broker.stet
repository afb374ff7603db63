// The broker's rules. They never wait and use no port: each takes an event, and returns the
// messages that it causes.
import shared_state { Visitor }
import ./protocol { Command, Message, PeerId }
import ./workers { Workers }

pub data Delivery { to: PeerId, message: Message }

pub type Broker { workers: Workers = Workers() }

pub fn Broker.new() -> Broker { Broker {} }

pub fn Broker.visit_tables(edit self, edit visitor: Visitor) { @workers.visit_tables(edit visitor) }

pub fn Broker.leave(edit self, peer: PeerId) {
  if @workers.get(peer) is not none { @workers.remove(peer) }
}

pub fn Broker.handle(edit self, peer: PeerId, command: Command) -> List<Delivery> {
  match command {
    :serve(service, slots) => {
      if @workers.get(peer) is not none {
        return [Delivery { to: peer, message: :refused(:already_serving) }]
      }

      @workers.add(peer, service, slots)
      [Delivery { to: peer, message: :ok }]
    }
  }
}
