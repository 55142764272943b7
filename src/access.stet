// Who may connect. Members ask for pictures, and renderers make them.
import net
import server/auth_throttle
import server/config
import ./rejection { Rejection }

pub type Role = member | renderer

pub type Roster { members: config.Tokens, renderers: config.Tokens }

pub fn Roster.from_env() -> Roster {
  Roster {
    members: config.tokens_from_env("MEMBERS"),
    renderers: config.tokens_from_env("RENDERERS"),
  }
}

// Returns the name of whoever has this token for this role.
pub fn Roster.identify(self, socket: net.Conn, role: Role, token: Str) -> Text fails Rejection {
  outcome = match role {
    :member => auth_throttle.verify_token_text(socket, token, @members)
    :renderer => auth_throttle.verify_token_text(socket, token, @renderers)
  }

  match outcome {
    :valid(name) => name
    :invalid => fail Rejection.denied
    :try_later => fail Rejection.busy
  }
}
