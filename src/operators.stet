// Which peers have given the operator's key.
import sha256
import shared_state { Table, Visitor }
import ./protocol { PeerId }

// Only the key's hash is kept, so the time that a guess takes says nothing about the key.
pub type OperatorKey { hash: [u8; 32] }

pub fn OperatorKey.new(text: Str) -> OperatorKey { OperatorKey { hash: sha256.sha256(text) } }

fn OperatorKey.matches(self, guess: Str) -> Bool {
  sha256.constant_time_eq(@hash, sha256.sha256(guess))
}

// With no key, nobody can be an operator.
pub type Operators { key: OperatorKey?, peers: Table<PeerId, ()> = Table() }

pub fn Operators.new(key: OperatorKey?) -> Operators { Operators { key } }

pub fn Operators.visit_tables(edit self, edit visitor: Visitor) { @peers.visit(edit visitor) }

pub fn Operators.has(self, peer: PeerId) -> Bool { @peers.has(peer) }

pub fn Operators.is_key(self, guess: Str) -> Bool { @key is some(key) and key.matches(guess) }

// Returns false if the guess isn't the key.
pub fn Operators.admit(edit self, peer: PeerId, guess: Str) -> Bool {
  if not @is_key(guess) { return false }
  @peers.put(peer, ())
  true
}

pub fn Operators.remove(edit self, peer: PeerId) { @peers.remove(peer) }
