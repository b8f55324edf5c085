// How a scene acts as a client, and reads what the server says. A connection is named by any text,
// and opens when it's first used.
import net
import tasks
import server/scenarios { wait, write_bytes, write_bytes_until }

pub const no_such_key = "error: no seat has that key\n"
pub const not_seated = "error: you aren't in a game (try: games, join or new)\n"
pub const taken_over = "Your seat was taken over by another connection.\n"
pub const too_many_games = "error: the server has too many games\n"

// Sends text on the named connection, which stays open, and returns what arrives within a second.
pub fn send(connection: Str, text: Str) -> Text {
  write_bytes(connection, text, 1s).bytes().utf8_lossy()
}

pub fn receive(connection: Str) -> Text { send(connection, "") }

// Sends text, and returns all that arrives until `marker` does, or the time limit has passed.
pub fn send_until(connection: Str, text: Str, marker: Str, limit: Duration) -> Text {
  write_bytes_until(connection, text, limit, reply => reply.contains(marker)).bytes().utf8_lossy()
}

// Sends text, and returns all that arrives until the end of the game.
pub fn watch(connection: Str, text: Str = "") -> Text {
  send_until(connection, text, "Game over", 5m)
}

// Returns all that arrives until somebody's time is up.
pub fn await_time_up(connection: Str) -> Text { send_until(connection, "", "Time is up", 10m) }

// Returns all that's waiting for a client, who has to be still connected.
pub fn catch_up(connection: Str) -> Text {
  reply = write_bytes_until(connection, "", 2s, _ => false)
  expect not reply.is_closed()
  reply.bytes().utf8_lossy()
}

// Returns the reply, without the greeting that a new connection gets.
pub fn rejoin(connection: Str, key: Str, game: Str = "1") -> Text {
  reply = send(connection, "rejoin {game} {key}\n")
  copy reply.cut_text("games or new 2\n").1 else reply
}

// The two words that `rejoin` needs.
pub data SeatPass { game: Text, key: Text }

// Finds them in a reply to `new` or `join`.
pub fn seat_pass_in(reply: Str) -> SeatPass {
  rest = reply.cut_text("come back with: rejoin ").1 else panic("no seat was given")
  [game, key, ..] = rest.words().list() else panic("no key")
  SeatPass { game, key }
}

pub fn key_in(reply: Str) -> Text { seat_pass_in(reply).key }

// Keys are random, so two runs can only be compared without them.
pub fn lines_without_key(heard: Str) -> List<Text> {
  heard.replace(key_in(heard), "KEY").lines().map(line => copy line)
}

pub fn ticks_in(ending: Str) -> List<Text> {
  ending.lines().filter(line => line.starts_with("tick ")).map(line => copy line)
}

// Unlike a named connection, this one can send without reading.
pub fn connect_and_send(text: Str) -> net.Conn {
  socket = net.connect("127.0.0.1", scenarios.port)
  socket.add(text)
  wait(1s)
  socket
}

// Returns all that's waiting on a socket, or none if the server has ended the connection.
pub fn read_all(socket: net.Conn) -> Text? {
  var bytes = List<u8>()
  loop {
    match tasks.limit_waits(1s, () => Net.read(socket, edit bytes, 1 << 16)) {
      :ok(_) => {}
      :timed_out => return bytes.utf8_lossy()
      else => return none
    }
  }
}
