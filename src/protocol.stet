// Parses a line into a command.
import ./figure { Figure }
import ./rejection { Rejection }

pub type MemberCommand = request(Figure)

pub fn parse_member_command(line: [u8]) -> MemberCommand fails Rejection {
  words = (line.utf8() else fail Rejection.unknown).words().list()
  match words {
    ["REQUEST", ..] => :request(figure.parse(words[1..]))
    else => fail Rejection.unknown
  }
}
