// What the scenes share. Each runs the real main on a simulated network, disk and clock.
import server/scenarios { close, power_loss, start, wait, write_bytes }
import ../main

// ## The server

pub const members: List<Text> = ["ann", "bob", "cy"]
pub const renderers: List<Text> = ["gpu1", "gpu2"]

pub fn token_of(name: Str) -> Text { "secret-token-of-{name}" }

fn tokens_of(names: [Text]) -> Text { names.map(name => "{name}:{token_of(name)}").join(",") }

// Starts the server, with a connection for each member and renderer that has their name.
pub fn with_server(lease: Str = "60", scenario: fn()) {
  settings: List<Text> = [
    "--listen",
    "127.0.0.1:8090",
    "--lease",
    lease,
    "MEMBERS={tokens_of(members)}",
    "RENDERERS={tokens_of(renderers)}",
  ]
  scenarios.run(main.main, settings: settings.map(setting => setting[..]), () => {
    for name in members + renderers { sign_in(name, name) }
    scenario()
  })
}

pub fn cut_power_and_restart() {
  power_loss()
  start([])
  reconnect_everyone()
}

// With `set_disk_fault(:full)` no write at all succeeds. This leaves the store the space that it
// has kept in reserve.
pub fn use_up_disk_space() {
  scenarios.main_host().edit_disk(disk => { disk.free_bytes = 0 })
}

// ## Connections

// Opens the named connection, for this member or renderer.
pub fn sign_in(connection: Str, name: Str) {
  role = if members.has(name) { "MEMBER" } else { "RENDERER" }
  expect send(connection, "{role} {token_of(name)}") == "OK {name}"
}

pub fn reconnect_everyone() {
  for name in members + renderers { close(name) }
  for name in members + renderers { sign_in(name, name) }
}

// Sends a line on the named connection, which stays open. Returns the reply, or "" if there's none.
pub fn send(connection: Str, line: Str) -> Text { exchange(connection, "{line}\n", 5s) }

// Returns a reply that was held back by a wait, or "" if there's still none.
pub fn receive(connection: Str) -> Text { exchange(connection, "", 1s) }

fn exchange(connection: Str, message: [u8], timeout: Duration) -> Text {
  write_bytes(connection, message, timeout).bytes().utf8_lossy().trim_end()
}

// ## Commands

// Returns the job's id.
pub fn request(member: Str, arguments: Str) -> Text { id_from(member, "REQUEST {arguments}") }

// Returns the request's id afterward.
pub fn resize(member: Str, id: Str, size: Str) -> Text { id_from(member, "RESIZE {id} {size}") }

fn id_from(member: Str, line: Str) -> Text {
  reply = send(member, line)
  expect reply.starts_with("OK ")
  reply.trim_prefix("OK ")
}

pub fn deliver(renderer: Str, id: Str, picture: [u8]) -> Text {
  exchange(renderer, concat(["DELIVER {id} {picture.size}\n", picture]), 5s)
}

// Returns the id of a job that Ann and Bob share, and that gpu1 is rendering.
pub fn start_shared_job() -> Text {
  id = request("ann", "5 m front 8x6")
  _ = request("bob", "5 m front 8x6")
  expect send("gpu1", "TAKE").starts_with("OK {id} ")
  id
}

// Takes every queued job, and expects these figures in this order.
pub fn expect_queue(figures: [Str]) {
  for figure in figures { expect send("gpu1", "TAKE").ends_with(" 1 60 {figure}") }
  expect send("gpu1", "TAKE") == "NONE"
}

// ## Pictures

pub fn has_picture(member: Str, id: Str, picture: [u8]) -> Bool {
  write_bytes(member, "FETCH {id}\n", 5s).bytes() == concat(["OK {picture.size}\n", picture])
}

// No two of its pieces are alike, so one that's out of place shows.
pub fn picture_of_size(size: Size) -> List<u8> { List.filled_by(size, i => u8(i % 251)) }

const marker = "the last piece"

// Returns the picture with an ending that can be found in the store's files.
pub fn marked(picture: [u8]) -> List<u8> { concat([picture, marker]) }

pub fn is_marked_picture_on_disk() -> Bool { scenarios.count_files_containing(marker) > 0 }

pub fn expect_marked_picture_to_leave_disk() {
  wait(48h)  // The store erases removed rows from its files within a day.
  expect not is_marked_picture_on_disk()
}
