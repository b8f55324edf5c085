// The lines that a client sends just before it closes.
import net
import random
import server/scenarios { close, wait }
import ../main { with_server }
import ./clients {
  catch_up, connect_and_send, key_in, lines_without_key, read_all, receive, rejoin, send,
}
import ./setups { four_players }

// Red is the socket that this returns, and has read all that has come.
fn host_a_game(others: [Text]) -> net.Conn {
  red = connect_and_send("new {others.size + 1} 1 3\n")
  keys = others.map(name => key_in(send(name, "join 1\n")))

  // In a game for two, that's how Red hears of someone coming and going.
  if others is [blue] {
    close(blue)
    _ = rejoin(blue, keys[0])
  }

  for name in others { _ = receive(name) }
  _ = read_all(red)
  red
}

fn send_and_close(socket: net.Conn, text: Str) {
  socket.add(text)
  Net.close(socket)
  wait(1s)
}

// Red's lines in game 1, while game 2 waits for players. The last is sent with no newline.
fn draw_lines(edit rng: random.Rng) -> List<Text> {
  moves = ["domino I6 WE", "undo", "domino I6 WE", "domino J6 WN", "pass", "push H6 E", "leave"]
  var lines = List<Text>()
  for move in moves[..] + ["join 2", "leave", "new 2", "quit"] {
    match rng.below(12) {
      0 => lines.append(List.filled(rng.below(60), "rules"))
      1 => lines.push("x".repeat(rng.below(5000)))
      2 => lines.append(["", "dance", "map"])
      3 if rng.chance(0.3) => lines.push("quit")
      else => {}
    }

    lines.push(move)
  }

  copy lines[..rng.between(2, lines.size)]
}

// Returns all that the others hear of Red's lines, and the number of the next game. Red either
// reads each reply before the next line, or sends them all and closes.
fn heard_of_last_lines(seed: Int, is_hasty: Bool) -> List<Text> {
  var rng = random.new(seed), heard = List<Text>()
  lines = draw_lines(edit rng)
  with_server(() => {
    // Only in a game for three has Red heard of someone coming and going.
    red = connect_and_send("new {2 + seed % 2} 1 3\n")
    _ = send("onlooker", "new 3 1 3\n")
    _ = send("bo", "join 1\n")
    _ = send("cy", "join 1\nleave\n")
    _ = receive("bo")

    // Red's push may be the last, and then the lines after it wait for the collapse.
    if rng.chance(0.5) {
      red.add("pass\n")
      _ = read_all(red)
      _ = send("bo", "pass\npush H6 E\n")
    }

    // A close with news unread is a reset, and this network then discards Red's lines before the
    // server can see them. Linux keeps them, so test/run.stet tries that.
    _ = read_all(red)
    if is_hasty {
      send_and_close(red, lines.join("\n"))
    } else {
      for line in lines[..lines.size - 1] {
        _ = Net.write(red, "{line}\n")
        _ = read_all(red)
      }

      Net.close(red)
    }

    wait(5s)
    next_game = send("ed", "new 2 1 3\n").cut_text("red joins").1 else panic("no game")
    heard = [catch_up("bo"), catch_up("onlooker"), copy next_game]
  })

  heard
}

test "the pieces and the quit that a player sends as they close all run, and no more"
    with scenarios {
  others = four_players[1..each(2, 3, 4)]
  with_server(() => {
    send_and_close(host_a_game(others), "domino I6 WE\ndomino J6 WN\ndomino J5 SE\nquit\nnew 2\n")
    for name in others {
      news = receive(name)
      expect news.count("red stands a domino") == 3 and not news.contains("cut off")
      expect news.ends_with("\nred leaves.\nTurn 1 of 1: blue may stand 3 pieces.\n")
    }

    expect send("ed", "new 2\n").contains("red joins game 2: ")
  })
}

test "a push that's sent as a player closes counts, and an unfinished line doesn't" with scenarios {
  with_server(() => {
    red = host_a_game(["bo", "cy"])
    red.add("pass\n")
    _ = read_all(red)
    for name in ["bo", "cy"] { _ = send(name, "pass\n") }
    _ = receive("bo")
    _ = read_all(red)

    send_and_close(red, "map\nmap\nmap\npush H6 E\nleave")
    status = "Time to push, in secret. Waiting for blue, green.\n"
    for name in ["bo", "cy"] {
      expect receive(name) == "red has chosen a push.\n{status}red is cut off.\n{status}"
    }
  })
}

test "whatever a player sends as they close, it's as if they had read each reply" with scenarios {
  set_time_limit(120s)
  seed = each(0..30)
  expect heard_of_last_lines(seed, is_hasty: true) == heard_of_last_lines(seed, is_hasty: false)
}

test "a client that closes only its sending side gets every reply, but none to an unfinished line"
    with scenarios {
  with_server(() => {
    client = net.connect("127.0.0.1", scenarios.port)
    client.add("new 2 1 3\ngames\nleave\ngames\nnew 2")
    Net.shutdown(client)
    var heard = List<u8>()
    while client.next() is some(bytes) { heard.append(bytes) }

    expect lines_without_key(heard.utf8_lossy()) == [
      "Welcome to Dominoes Across the Dunes. Try: rules, help, games or new 2",
      "You are red.",
      "If you're cut off, come back with: rejoin 1 KEY",
      "red joins game 1: 1 of 2 players, 1 turn each, seed 3",
      "Waiting for 1 more player.",
      "game 1: 1 of 2 players, 1 turn each, seed 3",
      "You left the game.",
      "No game needs players. Start one with: new 2",
    ]
    expect send("bo", "new 2\n").contains("\nred joins game 2: ")
  })
}
