// Parses a line into a command.
import ./access { Role }
import ./figure { Figure }
import ./rejection { Rejection }

pub type MemberCommand = request(Figure)

// Returns the role and the token in a connection's first line.
pub fn parse_sign_in(line: [u8]) -> (Role, Text) fails Rejection {
  match (line.utf8() else fail Rejection.denied).words().list() {
    ["MEMBER", token] => (:member, token)
    ["RENDERER", token] => (:renderer, token)
    else => fail Rejection.denied
  }
}

pub fn parse_member_command(line: [u8]) -> MemberCommand fails Rejection {
  words = (line.utf8() else fail Rejection.unknown).words().list()
  match words {
    ["REQUEST", ..] => :request(figure.parse(words[1..]))
    else => fail Rejection.unknown
  }
}
