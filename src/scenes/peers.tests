// How a scene plays the broker's peers, and the farms that several scenes start from.
import net
import tasks
import server/scenarios { write_bytes }

// Sends text on the named connection, which stays open, and returns what arrives within a second.
pub fn send(connection: Str, text: Str) -> Text {
  write_bytes(connection, text, 1s).bytes().utf8_lossy()
}

pub fn receive(connection: Str) -> Text { send(connection, "") }

// A connection that reads only when it's told to, unlike those that `send` opens.
pub fn dial() -> net.Conn { net.connect("127.0.0.1", 8090) }

// Reads until the connection closes, or nothing has arrived for 100 ms.
pub fn read_all(peer: net.Conn) -> Text {
  var bytes = List<u8>()
  while tasks.limit_waits(100ms, () => Net.read(peer, edit bytes, 1 << 16)) is :ok(1..) {}
  bytes.utf8_lossy()
}

// Puts H and M for the times in these lines, but leaves a time of 0.
pub fn without_times(text: Str) -> List<Text> {
  text.lines().map(line => {
    var words = line.split(' ').map(word => word.text())
    if words[0] == "run" { words[2] = "M" }
    if words[0] == "open" {
      if words[5] != "0" { words[5] = "H" }
      words[6] = "M"
    }

    words.join(" ")
  })
}

// `f` serves frames, and `a` has called for one with each body. `o` is an operator.
pub fn order_frames(slots: Int, bodies: [Str]) {
  _ = send("o", "operator sesame\n")
  _ = send("f", "serve frame {slots}\n")
  for body in bodies { _ = send("a", "call frame - 600000 {body}\n") }
}

// Every slot is waiting, because of one misspelled service. `o` is an operator.
pub fn misspell_a_service() {
  _ = send("o", "operator sesame\n")
  _ = send("f", "serve frame 2\n")
  for shot in 12..=14 { _ = send("a", "call frame - 600000 shot {shot}\n") }
  _ = receive("f")
  _ = send("f", "call textrue 1 600000 wood\ncall frame 2 600000\n")
}
