// The text of the protocol. README.md describes it for those who write clients.
import ./units { Concentration, Oxygen }

pub const max_line_size = 512
pub const max_name_size = 64

pub type SignIn = probe(token: Text)
pub type ProbeCommand = oxygen(Oxygen)

// Why a line was refused. The client is told the case's name.
pub type Refusal = bad_command | bad_oxygen

// A pond's name has to be one word, since it appears in commands and notices.
pub fn is_pond_name(name: Str) -> Bool {
  1 <= name.size <= max_name_size and name.bytes.all(byte => byte is '!'..='~')
}

pub fn parse_sign_in(line: [u8]) -> SignIn? {
  match (try line.utf8()).words().list() {
    ["probe", token] => :probe(token)
    else => none
  }
}

pub fn parse_probe_command(line: [u8]) -> ProbeCommand {
  match words_of(line) {
    ["oxygen", value] => :oxygen(parse_oxygen(value) else fail Refusal.bad_oxygen)
    else => fail Refusal.bad_command
  }
}

fn words_of(line: [u8]) -> List<Str> { (line.utf8() else fail Refusal.bad_command).words().list() }

// Places after the second are dropped and not rounded, so that 2.999 is still below a level of 3.
fn parse_oxygen(text: Str) -> Oxygen? {
  (whole, rest) = text.cut('.')
  fraction = rest else ""
  if text.ends_with(".") or not fraction.bytes.all(byte => byte.is_digit()) { return none }
  Oxygen.of(try Concentration.read("{whole}.{fraction.first_bytes(2)}"))
}
