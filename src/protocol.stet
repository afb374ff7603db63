// The lines that pass between the broker and its peers. A peer is one connection, which may make
// calls, serve them, or do both.

pub const max_line_size = 4096

pub type PeerId = distinct Int
pub type CallId = distinct Int  // A later call has a larger id.
pub type Slots = Int where 1 <= it <= 1000
pub type Service = Text where 1 <= it.size <= 64 and it.bytes.all(byte => is_name_byte(byte))

fn is_name_byte(byte: u8) -> Bool { byte is 'a'..='z' | '0'..='9' | '_' | '-' | '.' }

pub type Command = serve(service: Service, slots: Slots)

pub type Refusal = already_serving

pub type Message = ok | refused(Refusal)

// Returns none if the line isn't a command.
pub fn parse(line: [u8]) -> Command? {
  var words = Words { rest: try line.utf8() }
  match try words.next() {
    "serve" => {
      service = try Service.of(try words.next())
      slots = try Slots.of(try words.number())
      if words.rest is none { :serve(service, slots) } else { none }
    }
    else => none
  }
}

// What is left of a line whose words have one space between them.
type Words { rest: Str? }

fn Words.next(edit self) -> Str? {
  (word, rest) = (try @rest).cut(' ')
  @rest = rest
  word
}

fn Words.number(edit self) -> Int? { (try @next()).parse_digits(10) }

pub fn Message.line(self) -> Text {
  match self {
    :ok => "ok\n"
    :refused(refusal) => "refused {refusal.name}\n"
  }
}
