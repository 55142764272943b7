// Lets a client wait for news, so that it doesn't have to poll.
import server/listener
import ./state { database, State }

// Returns true if `is_ready` may have become true, and false if the time ran out or the client sent
// more input. It ends the connection if the client hangs up or the server shuts down.
pub fn until(
  edit connection: listener.Connection,
  deadline: MonotonicTime,
  is_ready: pure fn(State) -> Bool,
) -> Bool {
  time_left = deadline - Clock.monotonic()
  if time_left <= 0s { return false }

  news = database.watch(state => is_ready(state))
  connection.mark_idle()
  connection.wait_for_input_or(news.key, time_left, () => news.is_due()) is :condition_met
}
