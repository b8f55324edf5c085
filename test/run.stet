// Plays the largest games through the built server, many at once and over real sockets. Each has
// four players and fifty turns, and goes on until no piece fits on the map, with three undos in
// each full turn. Before them, a stranger sends a waiting host more news than a socket holds, and
// so does a player who keeps returning. Others close as they send their last lines. A second server
// is filled with empty games.
//
// PROGRAM is the server's path, and PORT is a free port.
import exec
import net
import random
import settings
import tasks
import unix
import server/listener
import /src/collapse { Push }
import /src/desert { Seed }
import /src/field { Field, Spot }
import /src/grid { Sides }

const game_count = 25
const player_count = 4
const turn_count = 50

fn main() {
  port = settings.port("PORT") else panic("PORT isn't set")
  with_server(port, () => {
    pester_a_host(port)
    pester_a_player(port)
    for round in 0..30 { close_at_once(port, 3 + round, map_count: 10 * round) }
    _ = tasks.map_index(game_count, seed => play_game(port, seed))
  })

  with_server(port, () => fill_with_empty_games(port))
}

fn with_server<E>(port: net.Port, act: fn() fails E) {
  program = Env.get("PROGRAM") else panic("PROGRAM isn't set")
  command = exec.any_program(program, ["--listen", "127.0.0.1:{port}", "--tick", "1ms"])
  :started(server) = exec.start(command, exec.Start { output: :pipe, error: :inherit })
    else panic("the server didn't start")
  if Exec.stream(server, :output)?.next() is none { panic("the server didn't start") }

  act()

  // On Windows, :term is a kill.
  stopped = exec.stop(server, :term, 10s)
  if stopped is not :exited(0) and Process.system() is not :windows {
    panic("the server didn't stop cleanly")
  }
}

// The host reads nothing while the stranger joins and leaves 50,000 times, nor until it has left.
fn pester_a_host(port: net.Port) {
  sockets = List.filled_by(2, _ => net.connect("127.0.0.1", port))
  var host = listener.wrap_outgoing(sockets[0].id(), 60s)
  var stranger = listener.wrap_outgoing(sockets[1].id(), 60s)
  send(edit host, "new 3")
  _ = read_through(edit host, "Waiting for ")
  for _ in 0..500 {
    send(edit stranger, "join 1\nleave\n".repeat(100))
    for _ in 0..100 { _ = read_through(edit stranger, "You left the game.") }
  }

  send(edit host, "leave")
  sent_at = Clock.monotonic()
  while not visit(port, "games\nhelp", "  quit").contains("No game needs players.") {
    if Clock.monotonic() - sent_at > 5s { panic("the host's line was held back") }
    _ = tasks.sleep(100ms)
  }

  news = read_through(edit host, "You left the game.")
  if not news.ends_with("\nWaiting for 2 more players.\nYou left the game.\n") {
    panic("the host wasn't told the true count")
  }
}

// Blue reads nothing while Red returns and drops 10,000 times.
fn pester_a_player(port: net.Port) {
  sockets = List.filled_by(2, _ => net.connect("127.0.0.1", port))
  var red = listener.wrap_outgoing(sockets[0].id(), 60s)
  var blue = listener.wrap_outgoing(sockets[1].id(), 60s)
  send(edit red, "new 2 1 3")
  rejoin = read_rejoin_command(edit red)
  send(edit blue, "join 2")
  _ = read_through(edit blue, "Turn 1 ")
  for _ in 0..10_000 { _ = visit(port, rejoin, "You have ") }

  send(edit red, "{rejoin}\ndomino I6 WE")
  news = read_through(edit blue, "Turn 1 of 1: red may stand 2 pieces.")
  if not news.contains("red is back.\n") or not news.contains("red stands a domino at I6 EW.\n") {
    panic("blue missed the news")
  }
}

// In a game for three, Red sends a whole turn and `quit`, and closes without reading the replies.
fn close_at_once(port: net.Port, id: Int, map_count: Int) {
  sockets = List.filled_by(3, _ => net.connect("127.0.0.1", port))
  var players = sockets.map(socket => listener.wrap_outgoing(socket.id(), 60s))
  for seat, line in ["new 3 1 3", "join {id}", "join {id}"] {
    send(edit players[seat], line)
    _ = read_through(edit players[seat], "You are ")
  }

  // A close with news unread is a reset.
  if id % 2 == 0 { _ = read_through(edit players[0], "Turn 1 ") }
  send(edit players[0], "{"map\n".repeat(map_count)}domino I6 WE\ndomino J6 WN\ndomino J5 SE\nquit")
  Net.close(sockets[0])

  news = read_through(edit players[1], "red is cut off.", or_prefix: "red leaves.")
  if news.count("red stands") != 3 or not news.ends_with("red leaves.\n") {
    panic("red's last lines were lost")
  }
}

// Red is cut off while a stranger makes all the games that the default limit allows.
fn fill_with_empty_games(port: net.Port) {
  sockets = List.filled_by(3, _ => net.connect("127.0.0.1", port))
  var red = listener.wrap_outgoing(sockets[0].id(), 60s)
  var blue = listener.wrap_outgoing(sockets[1].id(), 60s)
  var stranger = listener.wrap_outgoing(sockets[2].id(), 60s)
  send(edit red, "new 2 1 3")
  rejoin = read_rejoin_command(edit red)
  send(edit blue, "join 1")
  _ = read_through(edit blue, "Turn 1 ")
  Net.close(sockets[0])

  for id in 2..=10_000 {
    send(edit stranger, "new 2 50 1")
    _ = read_through(edit stranger, "red joins game {id}: ")
    _ = visit(port, "join {id}", "Turn 1 ")
    send(edit stranger, "leave")
    _ = read_through(edit stranger, "You left the game.")
  }

  send(edit stranger, "new 2 50 1")
  if stranger.read_line(256) != "error: the server has too many games".bytes {
    panic("the server took too many games")
  }

  socket = net.connect("127.0.0.1", port)
  var returned = listener.wrap_outgoing(socket.id(), 60s)
  send(edit returned, "{rejoin}\ndomino I6 WE")
  _ = read_through(edit returned, "Welcome back.")
  _ = read_through(edit blue, "red stands a domino at I6 EW.")
}

fn read_rejoin_command(edit player: listener.Connection) -> Text {
  reply = read_through(edit player, "If you're cut off")
  copy reply.cut_text("come back with: ").1?.trim_end() else panic("no key")
}

// Sends one line on a connection of its own, and reads the reply through the line with `prefix`.
fn visit(port: net.Port, line: Str, prefix: Str) -> Text {
  socket = net.connect("127.0.0.1", port)
  var visitor = listener.wrap_outgoing(socket.id(), 60s)
  send(edit visitor, line)
  read_through(edit visitor, prefix)
}

fn play_game(port: net.Port, seed: Seed) {
  map = desert.generate(seed)
  var standing = Field()
  var moves = fill(edit standing, map, seed).reversed()
  if moves.size < 250 { panic("the map isn't full") }

  sockets = List.filled_by(player_count, _ => net.connect("127.0.0.1", port))
  var players = sockets.map(socket => listener.wrap_outgoing(socket.id(), 60s))
  send(edit players[0], "new {player_count} {turn_count} {seed}")
  rejoin = read_rejoin_command(edit players[0])
  joined = read_through(edit players[0], "red joins game ")
  id = joined.lines().last()?.words().get(3)?.trim_suffix(":") else panic("no game number")
  for seat in 1..player_count {
    send(edit players[seat], "join {id}")
    _ = read_through(edit players[seat], "You are ")
  }

  for turn in 1..=turn_count {
    for seat in 0..player_count {
      prompt = "Turn {turn} of {turn_count}: {field.Color.all[seat].name} may stand 3"
      for edit player in players { _ = read_through(edit player, prompt) }
      for undo_count in [1, 2, 0] {
        move = moves.pop() else "pass"
        send(edit players[seat], move)
        if move == "pass" { break }
        for _ in 0..undo_count { send(edit players[seat], "undo\n{move}") }
      }
    }
  }

  for edit player in players { _ = read_through(edit player, "Time to push") }
  for edit player in players { send(edit player, "push H6 N") }

  var endings = List<Text>()
  for edit player in players { endings.push(read_through(edit player, "Game over: ")) }
  if endings.any(ending => ending != endings[0]) { panic("the players saw different endings") }
  if visit(port, rejoin, "Game over: ").cut_text("red pushes").1
      != endings[0].cut_text("red pushes").1 {
    panic("the key didn't give the whole ending")
  }

  hits = collapse.play(map, standing, [Push { spot: Spot { cell: grid.middle }, toward: :north }])
  shown_count = endings[0].count(" falls ") + endings[0].count(" jams")
  if shown_count != hits.size { panic("the players didn't see the whole collapse") }
}

// Returns the moves that it made. To make as many as it can, it only turns to a fork when nothing
// else fits.
fn fill(edit standing: Field, map: desert.Desert, seed: Seed) -> List<Text> {
  var rng = random.new(seed), moves = List<Text>()
  loop {
    shapes = ["X"]
      + rng.sample(["WE", "NS", "NE", "NW", "SE", "SW"], 6)
      + rng.sample(["NES", "NEW", "NSW", "ESW"], 4)
    move = stand_any(edit standing, map, shapes) else return moves
    moves.push(move)
  }
}

fn stand_any(edit standing: Field, map: desert.Desert, shapes: [Str]) -> Text? {
  cells = grid.all_cells()
  for shape in shapes {
    for cell in cells {
      (piece, move) = piece_and_move(shape, cell)
      standing.stand(map, :red, cell, piece) catch _ { continue }
      return move
    }
  }

  none
}

fn piece_and_move(shape: Str, cell: grid.Cell) -> (field.Piece, Text) {
  ends = Sides.parse(shape) else return (:crossing, "crossing {cell.name()}")
  if ends.count() == 2 { return (:domino(ends), "domino {cell.name()} {shape}") }
  (:fork(ends), "fork {cell.name()} {shape}")
}

fn send(edit player: listener.Connection, line: Str) {
  player.send("{line}\n")
  player.flush()
}

// Returns the lines up to and including the first that starts with either prefix.
fn read_through(edit player: listener.Connection, prefix: Str, or_prefix: Str? = none) -> Text {
  var text = ""
  loop {
    line = player.read_line(1 << 16).utf8_lossy()
    if line.starts_with("error") { panic("the server refused a move") }
    text.add("{line}\n")
    if line.starts_with(prefix) or line.starts_with(or_prefix else prefix) { return text }
  }
}
