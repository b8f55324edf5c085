// Tries what a simulated network can't show, on the built server and over real sockets: the largest
// games, floods of news, resets, and the default limit on games.
//
// Each part opens its own games, reads their numbers from the server, and leaves none waiting for
// players. So the parts that share a server can run in any order.
//
// PROGRAM is the server's path, and PORT is a free port.
import exec
import net
import random
import settings
import tasks
import unix
import server/listener
import /src/collapse { Push }
import /src/desert { Seed }
import /src/field { Field, Spot }
import /src/grid { Sides }

const game_count = 25
const player_count = 4
const turn_count = 50

fn main() {
  port = settings.port("PORT") else panic("PORT isn't set")
  with_server(port, () => {
    pester_a_host(port)
    pester_a_player(port)
    for round in 0..30 {
      close_at_once(port, map_count: 10 * round, has_news_unread: round % 2 == 0)
    }

    _ = tasks.map_index(game_count, seed => play_game(port, seed))
  })

  // This counts every game on its server, so it has one to itself.
  with_server(port, () => fill_with_empty_games(port))
}

fn with_server<E>(port: net.Port, act: fn() fails E) {
  program = Env.get("PROGRAM") else panic("PROGRAM isn't set")
  command = exec.any_program(program, ["--listen", "127.0.0.1:{port}", "--tick", "1ms"])
  :started(server) = exec.start(command, exec.Start { output: :pipe, error: :inherit })
    else panic("the server didn't start")
  if Exec.stream(server, :output)?.next() is none { panic("the server didn't start") }

  act()

  // On Windows, :term is a kill.
  stopped = exec.stop(server, :term, 10s)
  if stopped is not :exited(0) and Process.system() is not :windows {
    panic("the server didn't stop cleanly")
  }
}

unique type Client { socket: net.Conn, connection: listener.Connection }

fn Client.new(port: net.Port) -> Client {
  socket = net.connect("127.0.0.1", port)
  connection = listener.wrap_outgoing(socket.id(), 60s)
  Client { socket, connection }
}

fn Client.close(self) { Net.close(@socket) }

fn Client.send(edit self, line: Str) {
  @connection.send("{line}\n")
  @connection.flush()
}

fn Client.read_line(edit self) -> Text { @connection.read_line(1 << 16).utf8_lossy() }

// Returns the lines up to and including the first that starts with either prefix.
fn Client.read_through(edit self, prefix: Str, or_prefix: Str? = none) -> Text {
  var text = ""
  loop {
    line = @read_line()
    if line.starts_with("error") { panic("the server refused a move") }
    text.add("{line}\n")
    if line.starts_with(prefix) or line.starts_with(or_prefix else prefix) { return text }
  }
}

// `rejoin` is the command that gets the host's seat back.
data Hosted { id: Int, rejoin: Text }

// Opens a game with these operands of `new`, and reads the whole reply.
fn Client.open_game(edit self, operands: Str) -> Hosted {
  @send("new {operands}")
  reply = @read_through("Waiting for ")
  rejoin = reply.cut_text("come back with: ").1?.lines().first() else panic("no key")
  id = reply.cut_text("red joins game ").1?.cut(':').0.to_int() else panic("no game number")
  Hosted { id, rejoin }
}

// Begins a game with these players, in this order.
fn seat_all(edit players: List<Client>, turns_and_seed: Str) -> Hosted {
  operands = "{players.size} {turns_and_seed}"
  hosted = players[0].open_game(operands)
  for edit guest in players[1..] {
    guest.send("join {hosted.id}")
    _ = guest.read_through("You are ")
  }

  hosted
}

// Sends one line on a connection of its own, and reads the reply through the line with `prefix`.
fn visit(port: net.Port, line: Str, prefix: Str) -> Text {
  var visitor = Client(port)
  visitor.send(line)
  visitor.read_through(prefix)
}

// The host reads nothing while the stranger joins and leaves 50,000 times, nor until it has left.
fn pester_a_host(port: net.Port) {
  var host = Client(port)
  var stranger = Client(port)
  id = host.open_game("3").id
  for _ in 0..500 {
    stranger.send("join {id}\nleave\n".repeat(100))
    for _ in 0..100 { _ = stranger.read_through("You left the game.") }
  }

  host.send("leave")
  sent_at = Clock.monotonic()
  while not visit(port, "games\nhelp", "  quit").contains("No game needs players.") {
    if Clock.monotonic() - sent_at > 5s { panic("the host's line was held back") }
    _ = tasks.sleep(100ms)
  }

  news = host.read_through("You left the game.")
  if not news.ends_with("\nWaiting for 2 more players.\nYou left the game.\n") {
    panic("the host wasn't told the true count")
  }
}

// Blue reads nothing while Red returns and drops 10,000 times.
fn pester_a_player(port: net.Port) {
  var red = Client(port)
  var blue = Client(port)
  Hosted { id, rejoin } = red.open_game("2 1 3")
  blue.send("join {id}")
  _ = blue.read_through("Turn 1 ")
  for _ in 0..10_000 { _ = visit(port, rejoin, "You have ") }

  red.send("{rejoin}\ndomino I6 WE")
  news = blue.read_through("Turn 1 of 1: red may stand 2 pieces.")
  if not news.contains("red is back.\n") or not news.contains("red stands a domino at I6 EW.\n") {
    panic("blue missed the news")
  }
}

// In a game for three, Red sends a whole turn and `quit`, and closes without reading the replies.
fn close_at_once(port: net.Port, map_count: Int, has_news_unread: Bool) {
  var players = List.filled_by(3, _ => Client(port))
  _ = seat_all(edit players, "1 3")

  // A close with news unread is a reset.
  if not has_news_unread { _ = players[0].read_through("Turn 1 ") }
  players[0].send("{"map\n".repeat(map_count)}domino I6 WE\ndomino J6 WN\ndomino J5 SE\nquit")
  players[0].close()

  news = players[1].read_through("red is cut off.", or_prefix: "red leaves.")
  if news.count("red stands") != 3 or not news.ends_with("red leaves.\n") {
    panic("red's last lines were lost")
  }
}

// Red is cut off while a stranger makes all the games that the default limit allows.
fn fill_with_empty_games(port: net.Port) {
  var red = Client(port)
  var blue = Client(port)
  var stranger = Client(port)
  Hosted { id, rejoin } = red.open_game("2 1 3")
  blue.send("join {id}")
  _ = blue.read_through("Turn 1 ")
  red.close()

  for count in 1..10_000 {
    empty = stranger.open_game("2 50 1")
    if empty.id != id + count { panic("the games weren't numbered in order") }
    _ = visit(port, "join {empty.id}", "Turn 1 ")
    stranger.send("leave")
    _ = stranger.read_through("You left the game.")
  }

  stranger.send("new 2 50 1")
  if stranger.read_line() != "error: the server has too many games" {
    panic("the server took too many games")
  }

  var returned = Client(port)
  returned.send("{rejoin}\ndomino I6 WE")
  _ = returned.read_through("Welcome back.")
  _ = blue.read_through("red stands a domino at I6 EW.")
}

// One of the largest games: four players and fifty turns. It goes on until no piece fits on the
// map, with three undos in each full turn.
fn play_game(port: net.Port, seed: Seed) {
  map = desert.generate(seed)
  var standing = Field()
  var moves = fill(edit standing, map, seed).reversed()
  if moves.size < 250 { panic("the map isn't full") }

  var players = List.filled_by(player_count, _ => Client(port))
  rejoin = seat_all(edit players, "{turn_count} {seed}").rejoin

  for turn in 1..=turn_count {
    for seat in 0..player_count {
      prompt = "Turn {turn} of {turn_count}: {field.Color.all[seat].name} may stand 3"
      for edit player in players { _ = player.read_through(prompt) }
      for undo_count in [1, 2, 0] {
        move = moves.pop() else "pass"
        players[seat].send(move)
        if move == "pass" { break }
        for _ in 0..undo_count { players[seat].send("undo\n{move}") }
      }
    }
  }

  for edit player in players { _ = player.read_through("Time to push") }
  for edit player in players { player.send("push H6 N") }

  var endings = List<Text>()
  for edit player in players { endings.push(player.read_through("Game over: ")) }
  if endings.any(ending => ending != endings[0]) { panic("the players saw different endings") }
  if visit(port, rejoin, "Game over: ").cut_text("red pushes").1
      != endings[0].cut_text("red pushes").1 {
    panic("the key didn't give the whole ending")
  }

  hits = collapse.play(map, standing, [Push { spot: Spot { cell: grid.middle }, toward: :north }])
  shown_count = endings[0].count(" falls ") + endings[0].count(" jams")
  if shown_count != hits.size { panic("the players didn't see the whole collapse") }
}

// Returns the moves that it made. To make as many as it can, it only turns to a fork when nothing
// else fits.
fn fill(edit standing: Field, map: desert.Desert, seed: Seed) -> List<Text> {
  var rng = random.new(seed), moves = List<Text>()
  loop {
    shapes = ["X"]
      + rng.sample(["WE", "NS", "NE", "NW", "SE", "SW"], 6)
      + rng.sample(["NES", "NEW", "NSW", "ESW"], 4)
    move = stand_any(edit standing, map, shapes) else return moves
    moves.push(move)
  }
}

fn stand_any(edit standing: Field, map: desert.Desert, shapes: [Str]) -> Text? {
  cells = grid.all_cells()
  for shape in shapes {
    for cell in cells {
      (piece, move) = piece_and_move(shape, cell)
      standing.stand(map, :red, cell, piece) catch _ { continue }
      return move
    }
  }

  none
}

fn piece_and_move(shape: Str, cell: grid.Cell) -> (field.Piece, Text) {
  ends = Sides.parse(shape) else return (:crossing, "crossing {cell.name()}")
  if ends.count() == 2 { return (:domino(ends), "domino {cell.name()} {shape}") }
  (:fork(ends), "fork {cell.name()} {shape}")
}
